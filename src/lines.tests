import server/scenarios { kill, start }
import ./fixtures { bookkeeper, details, february, lines_of, started }
import ./main { play }

test "a statement line has to be in its month, and an entry may be earlier" with scenarios {
  play(() => {
    bea = started(bookkeeper())
    bea.send(Server.lines.add(february, :books, [details("01-31 Rent -900")]))
    bea.send(Server.lines.add(february, :bank, [details("02-01 Fee -1"), details("02-28 Fee -2")]))
    expect bea.send(Server.lines.add(february, :bank, [details("01-31 Rent -900")])) fails e
      and e.message == "A statement line has to be dated in February 2027."
    expect bea.send(Server.lines.add(february, :books, [details("03-01 Rent -900")])) fails e
      and e.message == "An entry can't be dated after February 2027."
    expect lines_of(bea).size == 3
  })
}

test "if one line of several is refused, none is added" with scenarios {
  play(() => {
    bea = started(bookkeeper())
    typed: List<Details> = [details("02-03 Rent -900"), details("03-03 Rent -900")]
    expect bea.send(Server.lines.add(february, :bank, typed)) fails _
    expect lines_of(bea).is_empty()
  })
}

test "a screen that's out of date can't overwrite or delete a line" with scenarios {
  play(() => {
    (bea, cal) = (started(bookkeeper()), bookkeeper("cal"))
    bea.send(Server.lines.add(february, :books, [details("02-03 Rent -900")]))
    seen = copy lines_of(cal)[0]
    _ = bea.send(
      Server.lines.change(february, seen.id, Edit.of(seen.details(), details("02-03 Rent -950")))
    )

    late_edit = Edit.of(seen.details(), details("02-03 Lease -900"))
    expect cal.send(Server.lines.change(february, seen.id, late_edit)) fails e
      and e.code == "changed_elsewhere"
    expect cal.send(Server.lines.remove(february, [seen])) fails e
      and e.message == "Someone has just changed or deleted “Rent”. Have another look."
    expect lines_of(cal).map(line => line.details()) == [details("02-03 Rent -950")]
  })
}

test "a line is added once, even if it's sent again after a restart" with scenarios {
  play(() => {
    bea = started(bookkeeper())
    same_call = bea.with_header("idempotency-key", "rent")
    adding = Server.lines.add(february, :books, [details("02-03 Rent -900")])
    same_call.send(adding)
    kill()
    start([])
    same_call.send(adding)
    expect lines_of(bea).size == 1
  })
}
