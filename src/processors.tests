import calls { ExportCall }
import test_tabs { BrowserTab, css }
import server/scenarios { TestClient }
import ../share/processor { ProcessorName }
import ./account { joined }
import ./fixtures { at_once, bookkeeper, founder, removing_processor, square, stripe, viewer }
import ./main { play }

fn saved(person: TestClient) -> List<Processor> {
  person.send(Server.processors.list()).map(listed => listed.processor)
}

fn adding(name: Str) -> ExportCall<()> {
  checked = ProcessorName.of(name) else panic("a test's name is wrong")
  Server.processors.add(Processor { ..square, name: checked })
}

test "a processor may keep its own name, but not take another's" with scenarios {
  play(() => {
    bea = bookkeeper()
    for processor in [stripe, square] { bea.send(Server.processors.add(processor)) }
    id = copy bea.send(Server.processors.list())[0].id
    (taken, own) = (Processor { ..square, name: "STRIPE" }, Processor { ..square, name: "SQUARE" })
    expect bea.send(Server.processors.change(id, Edit.of(square, taken))) fails e
      and e.message == "There's already a processor named Stripe."
    _ = bea.send(Server.processors.change(id, Edit.of(square, own)))
    expect saved(bea) == [own, stripe]
  })
}

test "a processor isn't changed or removed from a screen that's out of date" with scenarios {
  play(() => {
    bea = bookkeeper()
    bea.send(Server.processors.add(stripe))
    (id, removal) = (copy bea.send(Server.processors.list())[0].id, removing_processor(bea))
    dearer = Processor { ..stripe, percent: 3.4 }
    _ = founder().send(Server.processors.change(id, Edit.of(stripe, dearer)))
    expect bea.send(Server.processors.change(id, Edit.of(stripe, square))) fails _
    expect bea.send(removal) fails _
    expect saved(bea) == [dearer]

    bea.send(removing_processor(bea))
    expect bea.send(Server.processors.change(id, Edit.of(dearer, stripe))) fails e
      and e.message == "Someone has just removed that processor."
    expect saved(bea).is_empty()
  })
}

test "the server refuses a name or terms that the form would" with scenarios {
  play(() => {
    bea = bookkeeper()
    var call = Server.processors.add(Processor { ..square, fixed: 0 })
    (good, bad) = each(
      ("Square", "Pay Pal"),
      ("2.60", "30.01"),
      ("2.60", "2.605"),
      ("2.60", "-1"),
      ("2.60", "0"),
      ("0.00", "50.01"),
      ("0.00", "-0.01"),
    )
    call.body = call.body.replace(good, bad)
    expect bea.send(call) fails e and e.kind is :invalid
  })
}

test "of two people who add the same name at once, one does" with scenarios {
  play(() => {
    bea = bookkeeper()
    replies = at_once([(copy bea, adding("Café")), (founder(), adding("CAFÉ"))])
    expect replies.count(reply => reply.contains("already a processor")) == 1
    expect saved(bea).size == 1
  })
}

test "of two people who add a twentieth processor at once, one does" with scenarios {
  play(() => {
    bea = bookkeeper()
    for number in 1..20 { bea.send(adding("Pay{number}")) }
    replies = at_once([(copy bea, adding("Stripe")), (founder(), adding("Square"))])
    expect replies.count(reply => reply.contains("more than 20 processors")) == 1
    expect saved(bea).size == 20
  })
}

// ## Through the page

fn listed(tab: BrowserTab) -> List<Text> { tab.texts(css("tbody tr")) }

fn fill_in(tab: BrowserTab, name: Str, percent: Str, fixed: Str) {
  tab.type("Name", name)
  tab.type("Percentage", percent)
  tab.type("Plus, in dollars", fixed)
}

test "each processor that's refused gets its reason" with scenarios, test_tabs {
  play(() => {
    bea = bookkeeper()
    bea.send(Server.processors.add(stripe))
    tab = bea.open_tab("/")
    tab.click("Processors")
    for (name, percent, fixed, reason) in [
      ("stripe", "2.9", "0.30", "There's already a processor named Stripe."),
      ("Pay Pal", "2.9", "0.30", "Enter one word of 2 to 30 letters or digits."),
      ("Square", "30.01", "0.15", "Enter a percentage from 0 to 30, with up to two decimals."),
      ("Square", "2.6", "50.01", "Enter an amount from 0.00 to 50.00."),
      ("Square", "0", "0.00", "The percentage and the fixed amount can't both be zero."),
    ] {
      fill_in(tab, name, percent, fixed)
      tab.click("Add")
      expect tab.is_visible(reason) and saved(bea) == [stripe]
    }

    fill_in(tab, "Square", "2.6", "0.15")
    tab.click("Add")
    expect listed(tab) == ["Square 2.6% plus $0.15", "Stripe 2.9% plus $0.30"]
  })
}

test "a bookkeeper changes a processor, and removes it" with scenarios, test_tabs {
  play(() => {
    bea = bookkeeper()
    bea.send(Server.processors.add(stripe))
    tab = bea.open_tab("/processors")
    tab.click("Edit Stripe")
    fill_in(tab, "Stripe", "0", "0")
    tab.click("Save")
    expect tab.is_visible("The percentage and the fixed amount can't both be zero.")
    fill_in(tab, "Stripe", "3.4", "0")
    tab.click("Save")
    expect listed(tab) == ["Stripe 3.4% plus $0.00"]
    tab.click("Remove Stripe")
    tab.click("Remove")
    expect tab.is_visible("No processors yet.") and saved(bea).is_empty()
  })
}

test "a viewer only reads the processors, and someone who is waiting sees none"
    with scenarios, test_tabs {
  play(() => {
    (bea, vic) = (bookkeeper(), viewer())
    for processor in [stripe, square] { bea.send(Server.processors.add(processor)) }
    tab = vic.open_tab("/processors")
    expect listed(tab) == ["Square 2.6% plus $0.15", "Stripe 2.9% plus $0.30"]
    for control in ["Add", "Edit Stripe", "Remove Stripe"] { expect not tab.is_visible(control) }
    expect vic.send(removing_processor(vic)) fails e and e.kind is :forbidden

    outside = joined("mal").open_tab("/processors")
    expect outside.is_visible("A founder has to let you in before you can see the books.")
    expect not outside.screen().contains("Stripe") and not outside.screen().contains("Square")
  })
}
