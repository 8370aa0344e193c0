import calls { ExportCall }
import server/scenarios { TestClient }
import ../share/processor { ProcessorName }
import ./fixtures { at_once, bookkeeper, founder, removing_processor, square, stripe }
import ./main { play }

fn saved(person: TestClient) -> List<Processor> {
  person.send(Server.processors.list()).map(listed => listed.processor)
}

fn adding(name: Str) -> ExportCall<()> {
  checked = ProcessorName.of(name) else panic("a test's name is wrong")
  Server.processors.add(Processor { ..square, name: checked })
}

test "a processor may keep its own name, but not take another's" with scenarios {
  play(() => {
    bea = bookkeeper()
    for processor in [stripe, square] { bea.send(Server.processors.add(processor)) }
    id = copy bea.send(Server.processors.list())[0].id
    (taken, own) = (Processor { ..square, name: "STRIPE" }, Processor { ..square, name: "SQUARE" })
    expect bea.send(Server.processors.change(id, Edit.of(square, taken))) fails e
      and e.message == "There's already a processor named Stripe."
    _ = bea.send(Server.processors.change(id, Edit.of(square, own)))
    expect saved(bea) == [own, stripe]
  })
}

test "a processor isn't changed or removed from a screen that's out of date" with scenarios {
  play(() => {
    bea = bookkeeper()
    bea.send(Server.processors.add(stripe))
    (id, removal) = (copy bea.send(Server.processors.list())[0].id, removing_processor(bea))
    dearer = Processor { ..stripe, percent: 3.4 }
    _ = founder().send(Server.processors.change(id, Edit.of(stripe, dearer)))
    expect bea.send(Server.processors.change(id, Edit.of(stripe, square))) fails _
    expect bea.send(removal) fails _
    expect saved(bea) == [dearer]

    bea.send(removing_processor(bea))
    expect bea.send(Server.processors.change(id, Edit.of(dearer, stripe))) fails e
      and e.message == "Someone has just removed that processor."
    expect saved(bea).is_empty()
  })
}

test "the server refuses a name or terms that the form would" with scenarios {
  play(() => {
    bea = bookkeeper()
    var call = Server.processors.add(Processor { ..square, fixed: 0 })
    (good, bad) = each(
      ("Square", "Pay Pal"),
      ("2.60", "30.01"),
      ("2.60", "2.605"),
      ("2.60", "-1"),
      ("2.60", "0"),
      ("0.00", "50.01"),
      ("0.00", "-0.01"),
    )
    call.body = call.body.replace(good, bad)
    expect bea.send(call) fails e and e.kind is :invalid
  })
}

test "of two people who add the same name at once, one does" with scenarios {
  play(() => {
    bea = bookkeeper()
    replies = at_once([(copy bea, adding("Café")), (founder(), adding("CAFÉ"))])
    expect replies.count(reply => reply.contains("already a processor")) == 1
    expect saved(bea).size == 1
  })
}

test "of two people who add a twentieth processor at once, one does" with scenarios {
  play(() => {
    bea = bookkeeper()
    for number in 1..20 { bea.send(adding("Pay{number}")) }
    replies = at_once([(copy bea, adding("Stripe")), (founder(), adding("Square"))])
    expect replies.count(reply => reply.contains("more than 20 processors")) == 1
    expect saved(bea).size == 20
  })
}
