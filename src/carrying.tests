import server/scenarios
import ./fixtures {
  accept_all, accepting, add_lines, all_sheets, at_once, bookkeeper, by_description, december,
  details, editing, entered, february, founder, lines_of, march, matching_by_hand, november,
  proposals_for, unexplained_in,
}
import ./main { play }
import ./lines
import ./months
import ./matching

test "an outstanding entry waits in the next month, and is matched when it clears" with scenarios {
  play(() => {
    bea = entered(bookkeeper(), ["02-28 FEE -5"], ["02-26 Check 1042 -700"])
    accept_all(bea)
    expect lines_of(bea, march).map(line => line.details()) == [details("02-26 Check 1042 -700")]

    add_lines(bea, :bank, ["03-02 CHECK 1042 -700"], march)
    expect unexplained_in(bea, march) == 0
  })
}

test "a carried entry can't be changed or deleted in its new month" with scenarios {
  play(() => {
    bea = entered(bookkeeper(), [], ["02-26 Check 1042 -700"])
    bea.send(accepting(proposals_for(bea)[0]))
    carried = copy lines_of(bea, march)[0]
    expect bea.send(editing(carried, "02-26 Check 1042 -70", march)) fails e
      and e.message.contains("was carried")
    expect bea.send(Server.lines.remove(march, [carried])) fails e
      and e.message.contains("was carried")
  })
}

test "undoing a carry takes the copy back, unless someone has matched it" with scenarios {
  play(() => {
    bea = entered(bookkeeper(), [], ["02-25 Check 1041 -30", "02-26 Check 1042 -700"])
    carries = proposals_for(bea)
    for carry in carries { bea.send(accepting(carry)) }
    add_lines(bea, :bank, ["03-20 CHECK 1042 -700"], march)
    cleared = copy proposals_for(bea, march)[0]
    bea.send(accepting(cleared, march))
    expect bea.send(Server.matching.undo(february, carries[1])) fails e
      and e.message == "“Check 1042” is in a match in March 2027. Undo that first."
    expect proposals_for(bea).is_empty()

    bea.send(Server.matching.undo(march, cleared))
    bea.send(Server.matching.undo(february, carries[1]))
    expect lines_of(bea, march).map(line => line.description) == ["Check 1041", "CHECK 1042"]
  })
}

test "a carry of two entries isn't undone at all while one's copy is matched" with scenarios {
  play(() => {
    bea = entered(bookkeeper(), [], ["11-29 Alder 100", "11-30 Birch 250"], november)
    both = Explanation(:outstanding, lines_of(bea, november))
    bea.send(matching_by_hand(both, "", november))
    add_lines(bea, :bank, ["12-20 BIRCH 250"], december)
    cleared = copy proposals_for(bea, december)[0]
    expect by_description(cleared) == "Same amount: BIRCH + Birch"
    bea.send(accepting(cleared, december))

    before = all_sheets(bea)
    expect bea.send(Server.matching.undo(november, both)) fails e
      and e.message == "“Birch” is in a match in December 2026. Undo that first."
    expect all_sheets(bea) == before

    bea.send(Server.matching.undo(december, cleared))
    bea.send(Server.matching.undo(november, both))
    expect lines_of(bea, december).map(line => line.description) == ["BIRCH"]
    expect unexplained_in(bea, november) == 350
  })
}

test "of undoing a carry and matching its copy at the same moment, just one happens"
    with scenarios {
  play(() => {
    (bea, boss) = (entered(bookkeeper(), [], ["02-26 Check 1042 -700"]), founder())
    carry = copy proposals_for(bea)[0]
    bea.send(accepting(carry))
    add_lines(bea, :bank, ["03-20 CHECK 1042 -700"], march)
    clearing = accepting(proposals_for(bea, march)[0], march)
    replies = at_once([(copy bea, clearing), (boss, Server.matching.undo(february, carry))])
    expect replies.map(reply => reply.status()).sorted() == [200, 400]

    // These are March's lines and unmatched lines, and then February's.
    counts = bea.send(Server.months.list()).map(it => (it.line_count, it.unmatched_count))
    expect counts == if replies[0].status() == 200 { [(2, 0), (1, 0)] } else { [(1, 1), (1, 1)] }
  })
}

test "of three people who carry two entries at once, each entry gets one copy" with scenarios {
  play(() => {
    bea = entered(bookkeeper(), [], ["02-25 Check 1041 -30", "02-26 Check 1042 -700"])
    carries = proposals_for(bea).map(proposal => accepting(proposal))
    replies =
      at_once([(copy bea, carries[0]), (founder(), carries[1]), (bookkeeper("cal"), carries[0])])
    expect replies.map(reply => reply.status()).sorted() == [200, 200, 400]
    expect lines_of(bea, march).map(line => line.description) == ["Check 1041", "Check 1042"]
  })
}
