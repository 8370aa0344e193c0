import test_tabs { css }
import server/scenarios
import ./fixtures {
  accepting, add_lines, at_once, bookkeeper, entered, february, lines_of, march, matching_by_hand,
  proposals_for, rejecting, viewer,
}
import ./main { play }
import ./months

test "an undone match is offered again, and can't be undone twice" with scenarios {
  play(() => {
    bea = entered(bookkeeper(), ["02-03 AWS -1254"], ["02-02 AWS -1245"])
    swap = copy proposals_for(bea)[0]
    bea.send(accepting(swap))
    bea.send(Server.matching.undo(february, swap))
    expect proposals_for(bea) == [swap]
    expect bea.send(Server.matching.undo(february, swap)) fails e
      and e.message == "That match has just been undone."
  })
}

test "the guide's Undo puts the amount back" with scenarios, test_tabs {
  play(() => {
    tab = entered(bookkeeper(), ["02-03 AWS -54"], ["02-02 Hosting -45"])
      .open_tab("/months/2027-02/guide")
    tab.click("Accept")
    expect tab.texts(css(".recent small")) == ["2027-02-03 · Swapped digits · bea bea@example.com"]
    tab.click("Undo Hosting")
    expect tab.is_visible("$99.00 unexplained") and tab.is_visible("Swapped digits?")
  })
}

test "an obvious pair that's undone is listed as rejected, and stays apart"
    with scenarios, test_tabs {
  play(() => {
    bea = entered(bookkeeper(), ["02-03 FIGMA -45", "02-28 FEE -5"], ["02-02 Notion -45"])
    bea.send(accepting(proposals_for(bea)[0]))
    onlooker = viewer().open_tab("/months/2027-02/matches")
    expect onlooker.texts(css("tbody tr")) == [
      "FEE Add −$5.00 to the books. 2027-02-28 Missing from the books bea bea@example.com −$5.00 $0.00 −$5.00",
      "Notion 2027-02-03 Same amount The app −$45.00 −$45.00 $0.00",
    ]
    onlooker.click("Notion")
    expect not onlooker.is_visible("Undo this match")

    tab = bea.open_tab("/months/2027-02/matches")
    tab.click("Notion")
    tab.click("Undo this match")
    add_lines(bea, :bank, ["02-28 INTEREST 2"])
    tab.reload()
    expect tab.is_visible("Matched (1)")
    tab.click("Rejected (1)")
    expect tab.texts(css("tbody tr"))
      == ["Notion 2027-02-03 Same amount bea bea@example.com −$45.00 −$45.00 $0.00"]
  })
}

// ## By hand

test "a match by hand needs a reason for its correction" with scenarios, test_tabs {
  play(() => {
    bea = entered(
      bookkeeper(),
      ["02-10 PAYOUT 800"],
      ["02-08 Ash 600", "02-09 Birch 350", "02-09 Cedar 7"],
    )
    tab = bea.open_tab("/months/2027-02/guide")
    tab.click("Match by hand")
    for name in ["PAYOUT", "Ash", "Birch"] { tab.click("Select {name}") }
    expect tab.texts(css(".equation dd")) == ["$800.00", "$950.00", "−$150.00"]
    expect tab.is_visible("Adjust these entries by −$150.00.")
    tab.click("Make this match")
    expect tab.is_visible("Say why the books need this correction.")
    tab.type("Reason, for the founder", "A chargeback")
    tab.click("Make this match")
    expect tab.is_visible("$7.00 unexplained")

    tab.click("Lines")
    expect tab.texts(css("td:has(.tick)")) == ["PAYOUT", "Ash", "Birch"]
  })
}

test "an entry can be carried by hand after that was rejected by mistake"
    with scenarios, test_tabs {
  play(() => {
    bea = entered(bookkeeper(), [], ["02-26 Check -700"])
    bea.send(rejecting(proposals_for(bea)[0]))
    tab = bea.open_tab("/months/2027-02/guide/by-hand")
    tab.click("Select Check")
    tab.click("The books are right, and this will clear later")
    tab.click("Make this match")
    expect tab.is_visible("That was the last cent") and lines_of(bea, march).size == 1
  })
}

test "a match by hand can't pass for the guide's, or carry a statement line" with scenarios {
  play(() => {
    bea = entered(bookkeeper(), ["02-03 ATM -900"], ["02-02 Stamps -5"])
    disguised = Explanation(each(:swapped_digits, :outstanding), lines_of(bea))
    expect bea.send(matching_by_hand(disguised, "Trust me")) fails e
      and e.message == "That kind of match can't be made by hand."
  })
}

test "of two people who give one entry to different lines at once, one succeeds" with scenarios {
  play(() => {
    bea = entered(bookkeeper(), ["02-03 RENT -900", "02-04 RENT -900"], ["02-05 Rent -900"])
    (people, seen) = ([copy bea, bookkeeper("cal")], lines_of(bea))
    replies = at_once(List.filled_by(2, i => {
      chosen = Explanation(:by_hand, [seen[i], seen[2]])
      (copy people[i], matching_by_hand(chosen, ""))
    }))

    expect replies.count(reply => reply.contains("has just been matched")) == 1
    expect bea.send(Server.months.sheet(february)).matches.size == 1
  })
}

test "a match by hand is stopped if someone has taken one of its lines" with scenarios, test_tabs {
  play(() => {
    bea = entered(bookkeeper(), ["02-10 PAYOUT 800"], ["02-08 Ash 600"])
    tab = bookkeeper("cal").open_tab("/months/2027-02/guide/by-hand")
    for name in ["PAYOUT", "Ash"] { tab.click("Select {name}") }
    tab.type("Reason, for the founder", "A tip")
    bea.send(accepting(proposals_for(bea)[0]))
    expect scenarios.becomes_true(15s, () => tab.is_visible("$600.00 unexplained"))
    tab.click("Make this match")
    expect tab.has_text(css("body"), "has changed since") and proposals_for(bea).size == 1
  })
}
