// A rejection holds between a payout and every other kind, whatever happens to the processors.
import calls { Edit, Seen }
import server/scenarios { TestClient }
import ../share/explanations { Explanation, Kind }
import ../share/processor { Processor }
import ./fixtures {
  accepting, add_lines, at_once, bookkeeper, editing, entered, founder, lines_of, matching_by_hand,
  november, october, proposals_for, rejecting, removing_processor, sending_back, stripe,
  with_stripe,
}
import ./lines
import ./main { play }
import ./matching
import ./months
import ./processors

const deposit = "11-05 STRIPE PAYOUT 96.80"
const sale = "11-03 Alder, Stripe 100"
const each_alone: List<Kind> = [:unrecorded, :outstanding]

fn kinds(person: TestClient) -> List<Kind> { proposals_for(person, november).map(it => it.kind) }

fn reject_first(person: TestClient, kind: Kind) {
  expect kinds(person)[0] == kind
  person.send(rejecting(proposals_for(person, november)[0], november))
}

test "a rejected payout doesn't come back as Stripe goes and comes, but can be made by hand"
    with scenarios {
  play(() => {
    bea = with_stripe(bookkeeper(), [deposit], [sale])
    reject_first(bea, :payout)
    expect kinds(bea) == each_alone
    bea.send(removing_processor(bea))
    expect kinds(bea) == each_alone
    bea.send(Server.processors.add(each(stripe, Processor {
      name: "STRIPE",
      percent: 3.2,
      fixed: 0,
    })))

    expect kinds(bea) == each_alone

    both = Explanation(:by_hand, lines_of(bea, november))
    bea.send(matching_by_hand(both, "Stripe's fee", november))
    expect kinds(bea).is_empty()
  })
}

test "a rejected fee doesn't come back as a payout" with scenarios {
  play(() => {
    bea = entered(bookkeeper(), [deposit], [sale], november)
    reject_first(bea, :small_difference)
    bea.send(Server.processors.add(stripe))
    expect kinds(bea) == each_alone
  })
}

test "a payout or a match by hand that's sent back isn't offered as a payout or a fee"
    with scenarios {
  play(() => {
    (bea, boss) = (with_stripe(bookkeeper(), [deposit], [sale]), founder())
    payout = copy proposals_for(bea, november)[0]
    made = each(payout, Explanation(:by_hand, payout.lines))
    bea.send(
      if made.kind == :payout {
        accepting(made, november)
      } else {
        matching_by_hand(made, "Stripe's fee", november)
      }
    )

    boss.send(sending_back(made, "That's another sale.", november))
    expect kinds(bea) == each_alone
  })
}

test "an undone payout is offered again, and rejecting its lines alone doesn't stop it"
    with scenarios {
  play(() => {
    bea = entered(
      bookkeeper(),
      ["11-05 STRIPE PAYOUT 339.25"],
      [sale, "11-03 Elm, Stripe 250"],
      november,
    )
    for kind in [Kind.unrecorded, :outstanding, :outstanding] { reject_first(bea, kind) }
    bea.send(Server.processors.add(stripe))
    payout = copy proposals_for(bea, november)[0]
    bea.send(accepting(payout, november))
    bea.send(Server.matching.undo(november, payout))
    expect kinds(bea) == [:payout]
  })
}

test "a rejected payout follows its lines when they're edited and typed again" with scenarios {
  play(() => {
    bea = with_stripe(bookkeeper(), [deposit], [sale])
    reject_first(bea, :payout)
    bea.send(Server.lines.remove(november, lines_of(bea, november)))
    add_lines(bea, :books, [sale], november)
    add_lines(bea, :bank, [deposit], november)
    expect kinds(bea) == each_alone

    // The two would now be an obvious pair.
    entry = copy lines_of(bea, november)[0]
    _ = bea.send(editing(entry, "11-04 Alder, net of Stripe 96.80", november))
    expect kinds(bea) == each_alone
  })
}

test "a rejected payout follows an entry whose carry is undone and made again" with scenarios {
  play(() => {
    bea = with_stripe(bookkeeper(), [deposit], [])
    _ = entered(bea, [], ["10-30 Alder, Stripe 100"], october)
    carry = copy proposals_for(bea, october)[0]
    bea.send(accepting(carry, october))
    reject_first(bea, :payout)
    bea.send(Server.matching.undo(october, carry))
    bea.send(accepting(carry, october))
    bea.send(removing_processor(bea))
    expect kinds(bea) == each_alone
  })
}

test "of an acceptance and a rejection of a payout at once, just one happens" with scenarios {
  play(() => {
    bea = with_stripe(bookkeeper(), [deposit], [sale])
    payout = copy proposals_for(bea, november)[0]
    _ = at_once([(copy bea, accepting(payout, november)), (founder(), rejecting(payout, november))])
    sheet = bea.send(Server.months.sheet(november))
    expect sheet.matches.size + sheet.rejections.size == 1
  })
}
