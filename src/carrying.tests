import server/scenarios
import ./fixtures { accepting, bookkeeper, details, entered, lines_of, march, proposals_for }
import ./main { play }
import ./lines
import ./months

test "an outstanding entry waits in the next month, and is matched when it clears" with scenarios {
  play(() => {
    bea = entered(bookkeeper(), ["02-28 FEE -5"], ["02-26 Check 1042 -700"])
    for proposal in proposals_for(bea) { bea.send(accepting(proposal)) }
    expect lines_of(bea, march).map(line => line.details()) == [details("02-26 Check 1042 -700")]

    bea.send(Server.lines.add(march, :bank, [details("03-02 CHECK 1042 -700")]))
    expect bea.send(Server.months.sheet(march)).summary.unexplained == 0
  })
}

test "a carried entry can't be changed or deleted in its new month" with scenarios {
  play(() => {
    bea = entered(bookkeeper(), [], ["02-26 Check 1042 -700"])
    bea.send(accepting(proposals_for(bea)[0]))
    carried = copy lines_of(bea, march)[0]
    change = calls.Edit.of(carried.details(), details("02-26 Check 1042 -70"))
    expect bea.send(Server.lines.change(march, carried.id, change)) fails e
      and e.message.contains("was carried")
    expect bea.send(Server.lines.remove(march, [carried])) fails e
      and e.message.contains("was carried")
  })
}
