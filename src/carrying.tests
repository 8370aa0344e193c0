import server/scenarios
import ./fixtures {
  accepting, bookkeeper, details, entered, february, lines_of, march, proposals_for,
}
import ./main { play }
import ./lines
import ./months
import ./matching

test "an outstanding entry waits in the next month, and is matched when it clears" with scenarios {
  play(() => {
    bea = entered(bookkeeper(), ["02-28 FEE -5"], ["02-26 Check 1042 -700"])
    for proposal in proposals_for(bea) { bea.send(accepting(proposal)) }
    expect lines_of(bea, march).map(line => line.details()) == [details("02-26 Check 1042 -700")]

    bea.send(Server.lines.add(march, :bank, [details("03-02 CHECK 1042 -700")]))
    expect bea.send(Server.months.sheet(march)).summary.unexplained == 0
  })
}

test "a carried entry can't be changed or deleted in its new month" with scenarios {
  play(() => {
    bea = entered(bookkeeper(), [], ["02-26 Check 1042 -700"])
    bea.send(accepting(proposals_for(bea)[0]))
    carried = copy lines_of(bea, march)[0]
    change = calls.Edit.of(carried.details(), details("02-26 Check 1042 -70"))
    expect bea.send(Server.lines.change(march, carried.id, change)) fails e
      and e.message.contains("was carried")
    expect bea.send(Server.lines.remove(march, [carried])) fails e
      and e.message.contains("was carried")
  })
}

test "undoing a carry takes the copy back, unless someone has matched it" with scenarios {
  play(() => {
    bea = entered(bookkeeper(), [], ["02-25 Check 1041 -30", "02-26 Check 1042 -700"])
    carries = proposals_for(bea)
    for carry in carries { bea.send(accepting(carry)) }
    bea.send(Server.lines.add(march, :bank, [details("03-20 CHECK 1042 -700")]))
    cleared = copy proposals_for(bea, march)[0]
    bea.send(accepting(cleared, march))
    expect bea.send(Server.matching.undo(february, carries[1])) fails e
      and e.message == "“Check 1042” is in a match in March 2027. Undo that first."
    expect proposals_for(bea).is_empty()

    bea.send(Server.matching.undo(march, cleared))
    bea.send(Server.matching.undo(february, carries[1]))
    expect lines_of(bea, march).map(line => line.description) == ["Check 1041", "CHECK 1042"]
  })
}
