import calls { Edit, ExportCall }
import csv
import test_tabs { css }
import server/scenarios { TestClient, becomes_true, kill, start }
import ../share/balances { Balances }
import ./fixtures {
  accept_all, accepting, add_lines, april, at_once, bookkeeper, closing, editing, entered, february,
  founder, january, lines_of, march, matching_by_hand, proposals_for, rejecting, sending_back,
  started, viewer,
}
import ./lines
import ./main { play }
import ./matching
import ./months
import ./account

test "only a founder closes a month, and not while a cent is left" with scenarios {
  play(() => {
    (bea, boss) = (started(bookkeeper()), founder())
    expect boss.send(closing(boss)) fails e and e.message == "Nothing has been entered yet."
    add_lines(bea, :bank, ["02-28 INTEREST 0.01"])
    expect boss.send(closing(boss)) fails e and e.message == "$0.01 is still unexplained."
    interest = copy proposals_for(bea)[0]
    accept_all(bea)
    expect bea.send(closing(bea)) fails e and e.kind is :forbidden
    expect bea.send(sending_back(interest, "No")) fails e and e.kind is :forbidden
    boss.send(closing(boss))
  })
}

test "two mistakes that cancel out don't let a month close" with scenarios {
  play(() => {
    boss = entered(founder(), ["02-03 FEE -40", "02-20 REFUND 40"], [])
    expect boss.send(closing(boss)) fails e and e.message == "$80.00 is still unexplained."
  })
}

test "every change to a closed month is refused, even after a restart" with scenarios {
  play(() => {
    boss = entered(founder(), ["02-03 RENT -900", "02-28 FEE -5"], ["02-03 Rent -900"])
    (fee, rent) = (copy proposals_for(boss)[0], copy lines_of(boss)[0])
    accept_all(boss)
    boss.send(closing(boss))
    as_closed = boss.send(Server.months.sheet(february))
    kill()
    start([])

    changes: List<ExportCall<()>> = [
      Server.lines.add(february, :bank, [rent.details()]),
      Server.lines.remove(february, [rent]),
      accepting(fee),
      rejecting(fee),
      matching_by_hand(Explanation(:by_hand, [rent]), "Why not"),
      Server.matching.undo(february, fee),
      sending_back(fee, "No"),
      closing(boss),
    ]
    refusal = "February 2027 is closed, so it can't be changed."
    for change in changes { expect boss.send(change) fails e and e.message == refusal }
    expect boss.send(editing(rent, "02-03 RENT -1")) fails e and e.message == refusal
    printed = Edit<Balances?>.of(none, Balances { opening: 905, closing: 0 })
    expect boss.send(Server.lines.set_balances(february, printed)) fails e and e.message == refusal
    expect boss.send(Server.months.start(february)) fails e and e.kind is :invalid

    boss.send(Server.months.start(january))
    add_lines(boss, :books, ["01-30 Check -70"], january)
    expect accept_all(boss, january) fails e and e.message == refusal
    _ = boss.send(Server.account.rename(Edit.of("Founder", "Someone else")))
    expect boss.send(Server.months.sheet(february)) == as_closed
  })
}

test "a founder can't close a month that has changed since they reviewed it" with scenarios {
  play(() => {
    (bea, boss) = (entered(bookkeeper(), ["02-03 RENT -900"], ["02-03 Rent -900"]), founder())
    as_reviewed = closing(boss)
    add_lines(bea, :bank, ["02-14 ATM -8000"])
    accept_all(bea)
    expect boss.send(as_reviewed) fails e and e.message.contains("changed since you reviewed it")
  })
}

test "of a close and an undo at the same moment, just one happens" with scenarios {
  play(() => {
    (bea, boss) = (entered(bookkeeper(), ["02-28 FEE -5"], []), founder())
    undoing = Server.matching.undo(february, proposals_for(bea)[0])
    accept_all(bea)
    both = [(copy boss, closing(boss)), (copy bea, undoing)]
    replies = at_once(both)
    expect replies.count(reply => reply.status() == 200) == 1
    summary = bea.send(Server.months.sheet(february)).summary
    expect summary.is_closed == (summary.unexplained == 0)
  })
}

test "months close in order, and not before they've begun" with scenarios {
  play(() => {
    boss = entered(founder(), [], ["02-26 Check -700"])
    for period in [february, march, april] { accept_all(boss, period) }
    expect boss.send(closing(boss, march)) fails e
      and e.message == "February 2027 has to be closed first."
    for period in [february, march] { boss.send(closing(boss, period)) }
    expect boss.send(closing(boss, april)) fails e and e.message == "April 2027 hasn't begun yet."
  })
}

test "a carry that's sent back leaves the next month, and isn't offered again" with scenarios {
  play(() => {
    boss = entered(founder(), [], ["02-26 Check -700"])
    carry = copy proposals_for(boss)[0]
    accept_all(boss)
    expect boss.send(sending_back(carry, " ")) fails e and e.field == "note"
    boss.send(sending_back(carry, "We voided that."))
    expect proposals_for(boss).is_empty() and lines_of(boss, march).is_empty()
  })
}

// ## Through the page

const address = "/months/2027-02/review"

fn typical_month() -> TestClient {
  entered(
    bookkeeper(),
    ["02-01 RENT -900", "02-03 AWS -1254", "02-10 DEPOSIT 350", "02-28 INTEREST 2.50"],
    ["02-01 Rent -900", "02-02 AWS -1245", "02-09 Ash 100", "02-09 Birch 250", "02-26 Check -700"],
  )
}

test "the review leads from the books to the bank, before and after the work"
    with scenarios, test_tabs {
  play(() => {
    bea = typical_month()
    tab = bea.open_tab(address)
    expect tab.texts(css(".bridge dd"))
      == ["−$2,495.00", "$0.00", "$0.00", "+$693.50", "−$1,801.50"]
    expect tab.texts(css(".closing li")) == ["$3,901.50 is still unexplained."]

    accept_all(bea)
    tab.reload()
    expect tab.texts(css(".bridge dd")) == ["−$2,495.00", "−$6.50", "+$700.00", "−$1,801.50"]
    expect tab.is_visible("2 corrections")
    expect tab.texts(css(".corrections tbody tr")) == [
      "AWS Change the entry from −$1,245.00 to −$1,254.00. 2027-02-03 Swapped digits bea bea@example.com −$1,254.00 −$1,245.00 −$9.00",
      "INTEREST Add $2.50 to the books. 2027-02-28 Missing from the books bea bea@example.com $2.50 $0.00 +$2.50",
    ]
    expect tab.texts(css(".outstanding small")) == ["Carry −$700.00 into next month."]
    expect tab.is_visible("Waiting for a founder") and not tab.is_visible("Close February 2027")
    tab.click("AWS")
    expect tab.is_visible("Done") and not tab.is_visible("Send back")
  })
}

test "the printed review says what each column is" with scenarios, test_tabs {
  play(() => {
    accept_all(typical_month())
    tab = viewer().open_tab(address)
    tab.set_printing(true)
    expect tab.texts(css(".corrections th"))
      == ["What", "Date", "Explanation", "Decided by", "Bank", "Books", "Correction"]
  })
}

test "the bookkeeper is told why a correction was sent back" with scenarios, test_tabs {
  play(() => {
    bea = typical_month()
    accept_all(bea)
    tab = founder().open_tab(address)
    tab.click("AWS")
    tab.type("If this is wrong, say why", "The invoice says 1,245.")
    tab.click("Send back")
    expect tab.is_visible("$2,499.00 is still unexplained.")

    guide_tab = bea.open_tab("/months/2027-02/guide")
    notice = "Founder admin@example.com sent back AWS: “The invoice says 1,245.”"
    expect guide_tab.is_visible(notice)
    accept_all(bea)
    expect becomes_true(15s, () => not guide_tab.is_visible(notice))
  })
}

test "a founder is stopped once by a late correction, and then closes the month"
    with scenarios, test_tabs {
  play(() => {
    bea = typical_month()
    accept_all(bea)
    tab = founder().open_tab(address)
    add_lines(bea, :bank, ["02-14 ATM -8000"])
    accept_all(bea)
    expect becomes_true(15s, () => tab.is_visible("3 corrections"))
    for expected in [
      "has changed since",
      "Founder admin@example.com closed this month on March 1, 2027.",
    ] {
      tab.click("Close February 2027")
      tab.click("Close for good")
      expect tab.has_text(css("body"), expected)
    }

    tab.click("Lines")
    expect not tab.is_visible("Add line")
    tab.click("Months")
    expect tab.texts(css(".standing")) == ["$700.00 unexplained", "Closed"]
  })
}

test "a correction that comes while the founder is confirming stops the close"
    with scenarios, test_tabs {
  play(() => {
    bea = typical_month()
    accept_all(bea)
    tab = founder().open_tab(address)
    tab.click("Close February 2027")
    add_lines(bea, :bank, ["02-14 ATM -8000"])
    accept_all(bea)
    expect becomes_true(15s, () => tab.has_text(css(".bridge"), "3 corrections"))
    tab.click("Close for good")
    expect tab.has_text(css("body"), "has changed since")
    expect not bea.send(Server.months.sheet(february)).summary.is_closed
  })
}

test "a month can't close while its statement is a cent off its balances"
    with scenarios, test_tabs {
  play(() => {
    (bea, boss) = (typical_month(), founder())
    accept_all(bea)
    tab = bea.open_tab("/months/2027-02/lines")
    tab.click("Set balances")
    tab.type("Opening balance", "5,000")
    tab.type("Closing balance", "3198.51")
    tab.click("Save")
    problem = "The statement's lines lead to $3,198.50, which is $0.01 off its closing balance."
    expect tab.is_visible(problem)
    expect boss.send(closing(boss)) fails e and e.message == problem

    tab.click("Set balances")
    tab.type("Closing balance", "3198.50")
    tab.click("Save")
    expect tab.is_visible("The statement adds up, from $5,000.00 to $3,198.50.")
    boss.send(closing(boss))
  })
}

test "the spreadsheet has just what must be posted" with scenarios, test_tabs {
  play(() => {
    accept_all(typical_month())
    tab = viewer().open_tab(address)
    tab.click("Download CSV")
    rows = csv.rows(tab.downloads()[0].text(), ',')
    expect rows[1..].map(cells => cells.join(",")) == [
      "2027-02-03,AWS,Swapped digits,-1254.00,-1245.00,-9.00,bea,,bea@example.com",
      "2027-02-28,INTEREST,Missing from the books,2.50,0.00,2.50,bea,,bea@example.com",
    ]
  })
}

test "a match by hand is reviewed even with no correction, each time it's made"
    with scenarios, test_tabs {
  play(() => {
    bea = entered(bookkeeper(), ["02-03 ATM -40", "02-20 REFUND 40"], [])
    tab = founder().open_tab(address)
    for note in ["Who took this?", "Still unclear."] {
      bea.send(matching_by_hand(Explanation(:by_hand, lines_of(bea)), ""))
      tab.reload()
      tab.click("ATM + REFUND")
      tab.type("If this is wrong, say why", note)
      tab.click("Send back")
    }

    tab.visit("/months/2027-02/matches?show=rejected")
    expect tab.texts(css("tbody small")) == ["“Still unclear.”", "“Who took this?”"]
  })
}
