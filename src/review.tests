import calls { Edit, ExportCall }
import tasks
import server/scenarios { TestClient, kill, start }
import ./fixtures {
  accepting, april, bookkeeper, closing, details, entered, february, founder, january, lines_of,
  march, proposals_for, rejecting, started,
}
import ./lines
import ./main { play }
import ./matching
import ./months

fn accept_all(person: TestClient, period: Period = february) {
  for proposal in proposals_for(person, period) { person.send(accepting(proposal, period)) }
}

test "only a founder closes a month, and not while a cent is left" with scenarios {
  play(() => {
    (bea, boss) = (started(bookkeeper()), founder())
    expect boss.send(closing(boss)) fails e and e.message == "Nothing has been entered yet."
    bea.send(Server.lines.add(february, :bank, [details("02-28 INTEREST 0.01")]))
    expect boss.send(closing(boss)) fails e and e.message == "$0.01 is still unexplained."
    interest = copy proposals_for(bea)[0]
    accept_all(bea)
    expect bea.send(closing(bea)) fails e and e.kind is :forbidden
    expect bea.send(Server.review.send_back(february, interest, "No")) fails e
      and e.kind is :forbidden
    boss.send(closing(boss))
  })
}

test "two mistakes that cancel out don't let a month close" with scenarios {
  play(() => {
    boss = entered(founder(), ["02-03 FEE -40", "02-20 REFUND 40"], [])
    expect boss.send(closing(boss)) fails e and e.message == "$80.00 is still unexplained."
  })
}

test "every change to a closed month is refused, even after a restart" with scenarios {
  play(() => {
    boss = entered(founder(), ["02-03 RENT -900", "02-28 FEE -5"], ["02-03 Rent -900"])
    (fee, rent) = (copy proposals_for(boss)[0], copy lines_of(boss)[0])
    accept_all(boss)
    boss.send(closing(boss))
    as_closed = boss.send(Server.months.sheet(february))
    kill()
    start([])

    changes: List<ExportCall<()>> = [
      Server.lines.add(february, :bank, [rent.details()]),
      Server.lines.remove(february, [rent]),
      accepting(fee),
      rejecting(fee),
      Server.matching.by_hand(february, Explanation(:by_hand, [rent]), "Why not"),
      Server.matching.undo(february, fee),
      Server.review.send_back(february, fee, "No"),
      closing(boss),
    ]
    refusal = "February 2027 is closed, so it can't be changed."
    for change in changes { expect boss.send(change) fails e and e.message == refusal }
    retyping = Edit.of(rent.details(), details("02-03 RENT -1"))
    expect boss.send(Server.lines.change(february, rent.id, retyping)) fails e
      and e.message == refusal
    expect boss.send(Server.months.start(february)) fails e and e.kind is :invalid

    boss.send(Server.months.start(january))
    boss.send(Server.lines.add(january, :books, [details("01-30 Check -70")]))
    expect accept_all(boss, january) fails e and e.message == refusal
    expect boss.send(Server.months.sheet(february)) == as_closed
  })
}

test "a founder can't close a month that has changed since they reviewed it" with scenarios {
  play(() => {
    (bea, boss) = (entered(bookkeeper(), ["02-03 RENT -900"], ["02-03 Rent -900"]), founder())
    as_reviewed = closing(boss)
    bea.send(Server.lines.add(february, :bank, [details("02-14 ATM -8000")]))
    accept_all(bea)
    expect boss.send(as_reviewed) fails e and e.message.contains("changed since you reviewed it")
  })
}

test "of a close and an undo at the same moment, just one happens" with scenarios {
  play(() => {
    simulate(only: [], () => {
      (bea, boss) = (entered(bookkeeper(), ["02-28 FEE -5"], []), founder())
      undoing = Server.matching.undo(february, proposals_for(bea)[0])
      accept_all(bea)
      both = [(copy boss, closing(boss)), (copy bea, undoing)]
      replies = tasks.map_index(2, i => both[i].0.post_call(both[i].1))
      expect replies.count(reply => reply.status() == 200) == 1
      summary = bea.send(Server.months.sheet(february)).summary
      expect summary.is_closed == (summary.unexplained == 0)
    })
  })
}

test "months close in order, and not before they've begun" with scenarios {
  play(() => {
    boss = entered(founder(), [], ["02-26 Check -700"])
    for period in [february, march, april] { accept_all(boss, period) }
    expect boss.send(closing(boss, march)) fails e
      and e.message == "February 2027 has to be closed first."
    for period in [february, march] { boss.send(closing(boss, period)) }
    expect boss.send(closing(boss, april)) fails e and e.message == "April 2027 hasn't begun yet."
  })
}

test "a carry that's sent back leaves the next month, and isn't offered again" with scenarios {
  play(() => {
    boss = entered(founder(), [], ["02-26 Check -700"])
    carry = copy proposals_for(boss)[0]
    accept_all(boss)
    expect boss.send(Server.review.send_back(february, carry, " ")) fails e and e.field == "note"
    boss.send(Server.review.send_back(february, carry, "We voided that."))
    expect proposals_for(boss).is_empty() and lines_of(boss, march).is_empty()
  })
}
