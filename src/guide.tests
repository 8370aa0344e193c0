import tasks
import server/scenarios { kill, start }
import ./fixtures { accepting, bookkeeper, details, entered, february, proposals_for, rejecting }
import ./main { play }
import ./months
import ./lines

test "of three people who accept at once, one makes the match" with scenarios {
  play(() => {
    simulate(only: [], () => {
      bea = entered(bookkeeper(), ["02-03 AWS -1254"], ["02-02 AWS -1245"])
      people = [copy bea, bookkeeper("cal"), bookkeeper("dee")]
      call = accepting(proposals_for(bea)[0])
      replies = tasks.map_index(people.size, i => people[i].post_call(call))
      expect replies.count(reply => reply.contains("has just been matched")) == 2
      expect bea.send(Server.months.sheet(february)).matches.size == 1
    })
  })
}

test "two people who were shown different matches for an entry can't both have it" with scenarios {
  play(() => {
    simulate(only: [], () => {
      bea = entered(bookkeeper(), ["02-03 AWS -1254"], ["02-02 AWS -1245"])
      older = accepting(proposals_for(bea)[0])
      bea.send(Server.lines.add(february, :bank, [details("02-20 AWS -1245")]))
      both = [(bookkeeper("cal"), older), (copy bea, accepting(proposals_for(bea)[0]))]
      _ = tasks.map_index(2, i => both[i].0.post_call(both[i].1))
      matches = bea.send(Server.months.sheet(february)).matches
      expect matches.map(made => made.explanation.kind) == [:same_amount]
    })
  })
}

test "a rejected explanation isn't offered or accepted, even after a restart" with scenarios {
  play(() => {
    (bea, cal) =
      (entered(bookkeeper(), ["02-03 AWS -1254"], ["02-02 AWS -1245"]), bookkeeper("cal"))
    swap = copy proposals_for(cal)[0]
    bea.send(rejecting(swap))
    kill()
    start([])
    expect proposals_for(cal).map(proposal => proposal.kind) == [:unrecorded, :outstanding]
    expect cal.send(accepting(swap)) fails e
      and e.message == "Someone has just rejected that explanation."
  })
}

test "an explanation that's made up, or doesn't balance, is refused" with scenarios {
  play(() => {
    bea = entered(bookkeeper(), ["02-03 AWS -1254"], ["02-02 AWS -1245"])
    real = copy proposals_for(bea)[0]
    expect bea.send(accepting(Explanation(:same_amount, real.lines))) fails e
      and e.message.contains("no longer proposes that")

    var unbalanced = accepting(real)
    unbalanced.body = unbalanced.body.replace("-9.00", "-9.01")
    expect bea.send(unbalanced) fails e and e.kind is :invalid
    expect bea.send(Server.months.sheet(february)).matches.is_empty()
  })
}

test "a match is saved once, even if the server crashes or its disk fails" with scenarios {
  play(() => {
    bea = entered(bookkeeper(), ["02-03 AWS -1254"], ["02-02 AWS -1245"])
    (same_call, call) =
      (bea.with_header("idempotency-key", "aws"), accepting(proposals_for(bea)[0]))
    _ = simulate(() => same_call.post_call(call))
    same_call.send(call)
    expect bea.send(Server.months.sheet(february)).matches.size == 1
  })
}
