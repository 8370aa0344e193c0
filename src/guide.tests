import calls { Edit }
import test_tabs { BrowserTab, css }
import server/scenarios { becomes_true, kill, start, wait }
import ./fixtures {
  accepting, add_lines, at_once, bookkeeper, editing, entered, february, line_named, lines_of,
  proposals_for, rejecting, unexplained_on, viewer,
}
import ./main { play }
import ./matching
import ./months
import ./lines

test "of three people who accept at once, one makes the match" with scenarios {
  play(() => {
    bea = entered(bookkeeper(), ["02-03 AWS -1254"], ["02-02 AWS -1245"])
    people = [copy bea, bookkeeper("cal"), bookkeeper("dee")]
    call = accepting(proposals_for(bea)[0])
    replies = at_once(people.map(person => (copy person, copy call)))
    expect replies.count(reply => reply.contains("has just been matched")) == 2
    expect bea.send(Server.months.sheet(february)).matches.size == 1
  })
}

test "two people who were shown different matches for an entry can't both have it" with scenarios {
  play(() => {
    bea = entered(bookkeeper(), ["02-03 AWS -1254"], ["02-02 AWS -1245"])
    older = accepting(proposals_for(bea)[0])
    add_lines(bea, :bank, ["02-20 AWS -1245"])
    both = [(bookkeeper("cal"), older), (copy bea, accepting(proposals_for(bea)[0]))]
    _ = at_once(both)
    matches = bea.send(Server.months.sheet(february)).matches
    expect matches.map(made => made.explanation.kind) == [:same_amount]
  })
}

test "a rejected explanation isn't offered or accepted, even after a restart" with scenarios {
  play(() => {
    (bea, cal) =
      (entered(bookkeeper(), ["02-03 AWS -1254"], ["02-02 AWS -1245"]), bookkeeper("cal"))
    swap = copy proposals_for(cal)[0]
    bea.send(rejecting(swap))
    kill()
    start([])
    expect proposals_for(cal).map(proposal => proposal.kind) == [:unrecorded, :outstanding]
    expect cal.send(accepting(swap)) fails e
      and e.message == "Someone has just rejected that explanation."
  })
}

test "a rejection outlasts pasting the books again and mending the same typo again" with scenarios {
  play(() => {
    (pasted, mended) = ("02-02 AWS hsting -1245", "02-02 AWS hosting -1245")
    bea = entered(bookkeeper(), ["02-03 AWS -1254"], [pasted])
    bea.send(rejecting(proposals_for(bea)[0]))
    _ = bea.send(editing(line_named(bea, "AWS hsting"), mended))
    bea.send(Server.lines.remove(february, lines_of(bea).filter(line => line.id == 2)))
    add_lines(bea, :books, [pasted])
    _ = bea.send(editing(line_named(bea, "AWS hsting"), mended))
    expect proposals_for(bea).map(proposal => proposal.kind) == [:unrecorded, :outstanding]
  })
}

test "a rejected pair isn't remade from what's left of a line that was pasted twice"
    with scenarios {
  play(() => {
    (pasted, mended) = ("02-03 FIGMA -45", "02-04 FIGMA -45")
    bea = entered(bookkeeper(), [pasted], ["02-02 Notion -45"])
    bea.send(Server.matching.undo(february, Explanation(:same_amount, lines_of(bea))))
    add_lines(bea, :bank, [pasted])
    bea.send(Server.lines.remove(february, lines_of(bea).filter(line => line.id == 1)))
    _ = bea.send(editing(line_named(bea, "FIGMA"), mended))
    expect proposals_for(bea).map(proposal => proposal.kind) == [:unrecorded, :outstanding]
  })
}

test "an explanation that's made up, or doesn't balance, is refused" with scenarios {
  play(() => {
    bea = entered(bookkeeper(), ["02-03 AWS -1254"], ["02-02 AWS -1245"])
    real = copy proposals_for(bea)[0]
    expect bea.send(accepting(Explanation(:same_amount, real.lines))) fails e
      and e.message.contains("no longer proposes that")

    var unbalanced = accepting(real)
    unbalanced.body = unbalanced.body.replace("-9.00", "-9.01")
    expect bea.send(unbalanced) fails e and e.kind is :invalid
    expect bea.send(Server.months.sheet(february)).matches.is_empty()
  })
}

test "a match is saved once, even if the server crashes or its disk fails" with scenarios {
  play(() => {
    bea = entered(bookkeeper(), ["02-03 AWS -1254"], ["02-02 AWS -1245"])
    (same_call, call) =
      (bea.with_header("idempotency-key", "aws"), accepting(proposals_for(bea)[0]))
    _ = simulate(() => same_call.post_call(call))
    same_call.send(call)
    expect bea.send(Server.months.sheet(february)).matches.size == 1
  })
}

// ## Through the page

const address = "/months/2027-02/guide"

test "the unexplained amount shrinks with each acceptance, to nothing" with scenarios, test_tabs {
  play(() => {
    bea = entered(
      bookkeeper(),
      ["02-03 AWS -1254", "02-08 DELTA 60", "02-10 DEPOSIT 700"],
      ["02-02 AWS -1245", "02-08 Delta -60", "02-09 Ash 100", "02-09 Birch 250", "02-10 Cedar 350"],
    )
    tab = bea.open_tab(address)
    expect unexplained_on(tab) == "$4,019.00" and tab.is_visible("Swapped digits?")
    expect tab.texts(css("mark")) == ["5", "4", "4", "5"]
    expect tab.texts(css(".equation dd")) == ["−$1,254.00", "−$1,245.00", "−$9.00"]
    expect tab.texts(css(".outcome"))
      == ["Change the entry from −$1,245.00 to −$1,254.00. Accepting leaves $1,520.00 unexplained."]

    tab.click("Accept")
    expect unexplained_on(tab) == "$1,520.00"
    expect tab.is_visible("The bank has $60.00 coming in, but the books have it going out.")
    tab.click("Accept")
    expect unexplained_on(tab) == "$1,400.00"
    expect tab.texts(css(".half .amount")) == ["$700.00", "$100.00", "$250.00", "$350.00"]
    tab.click("Accept")
    expect unexplained_on(tab) == "$0.00" and tab.is_visible("That was the last cent")
  })
}

test "what's put off comes back, and what's rejected doesn't" with scenarios, test_tabs {
  play(() => {
    tab = entered(bookkeeper(), ["02-28 FEE -5"], ["02-26 Check -700"]).open_tab(address)
    expect tab.is_visible("Add −$5.00 to the books.")
    tab.click("Decide later")
    expect tab.is_visible("Carry −$700.00 into next month.")
    tab.click("Reject")
    expect tab.is_visible("Add −$5.00 to the books.")
    tab.click("Reject")
    tab.reload()
    expect tab.is_visible("The guide is out of ideas") and unexplained_on(tab) == "$705.00"
  })
}

test "a press isn't taken for a proposal that has just replaced another" with scenarios, test_tabs {
  play(() => {
    bea = entered(bookkeeper(), ["02-27 FEE -5", "02-28 INTEREST 2"], [])
    tab = bookkeeper("cal").open_tab(address)
    bea.send(accepting(proposals_for(bea)[0]))
    expect becomes_true(15s, () => unexplained_on(tab) == "$2.00")
    tab.click("Reject")
    expect tab.has_text(css("body"), "has changed since") and proposals_for(bea).size == 1
  })
}

test "the slower of two people is told that the lines are taken" with scenarios, test_tabs {
  play(() => {
    fast = entered(bookkeeper(), ["02-27 FEE -5"], []).open_tab(address)
    slow = bookkeeper("cal").open_tab(address)
    slow.set_network(:late_request(2s))
    slow.click("Accept")
    fast.click("Accept")
    expect becomes_true(
      5s,
      () => slow.is_visible("“FEE” has just been matched, so this wasn't saved."),
    )
  })
}

test "one press accepts one proposal, whatever the network does" with scenarios, test_tabs {
  play(() => {
    tab = entered(bookkeeper(), ["02-26 FEE -5", "02-27 FEE -3", "02-28 INTEREST 2"], [])
      .open_tab(address)
    tab.set_network(each(:lost_request(1), :lost_reply(1), :repeat(5s)))
    tab.click("Accept")
    wait(45s)
    expect unexplained_on(tab) == "$5.00"
    tab.double_click("Accept")
    wait(45s)
    expect unexplained_on(tab) == "$2.00"
  })
}

test "a viewer sees a proposal and its lookalikes, but can't decide it" with scenarios, test_tabs {
  play(() => {
    _ = entered(bookkeeper(), [], ["02-25 Slack -87", "02-26 Slack plan -87"])
    tab = viewer().open_tab(address)
    expect tab.is_visible("Take −$87.00 out of the books.")
    expect tab.texts(css(".lookalikes li")) == ["Also −$87.00 in the books: Slack, Feb 25"]
    expect not tab.is_visible("Accept") and not tab.is_visible("Reject")
  })
}
