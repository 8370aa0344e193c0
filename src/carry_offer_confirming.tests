// What the server does when someone confirms an offer to carry several entries in one go.
import calls { Edit, ExportCall, Seen }
import server/scenarios { TestClient }
import ../share/balances { Balances }
import ../share/carry_offer
import ../share/explanations { Explanation }
import ../share/ledger { Line, total }
import ./fixtures {
  accepting, add_lines, all_sheets, at_once, bookkeeper, closing, confirming, december, details,
  editing, founder, line_named, lines_of, matching_by_hand, november, proposals_for, rejecting,
  sending_back, viewer, with_stripe,
}
import ./main { play }
import ./lines
import ./matching
import ./months

pub const okafor = "Check 1040 Okafor"
pub const alder = "Alder, Stripe"
pub const birchwood = "Birchwood, Stripe"
pub const pinyon = "Check 1051 Pinyon"

// Has a bookkeeper enter a November that ends with four entries which haven't cleared.
pub fn at_month_end() -> TestClient {
  with_stripe(
    bookkeeper(),
    ["11-30 SERVICE FEE -15"],
    ["11-12 {okafor} -2750", "11-29 {alder} 100", "11-30 {birchwood} 250", "11-30 {pinyon} -600"],
  )
}

// The entry's own "Not cleared yet".
pub fn single(person: TestClient, description: Str) -> Explanation {
  Explanation(:outstanding, [line_named(person, description, november)])
}

fn offer_beside(person: TestClient, description: Str) -> List<Line> {
  carry_offer.beside(single(person, description), proposals_for(person, november))?.entries else []
}

fn confirming_offer(person: TestClient, description: Str) -> ExportCall<()> {
  confirming(offer_beside(person, description), november)
}

pub fn copies(person: TestClient) -> List<Text> {
  lines_of(person, december).filter(line => line.carried_from is not none).map(it => it.description)
}

// The descriptions in each of November's carries.
pub fn carries(person: TestClient) -> List<List<Text>> {
  person.send(Server.months.sheet(november)).matches
    .filter(made => made.explanation.kind == :outstanding)
    .map(made => made.explanation.lines.map(line => line.description))
}

pub fn look_again(description: Str) -> Text {
  "“{description}” has changed, or no longer belongs in the offer, so nothing was carried. Have another look."
}

// Gives the message, once it has checked that no month was changed or started.
fn refusal(person: TestClient, call: ExportCall<()>) -> Text {
  before = all_sheets(person)
  person.send(call) catch e {
    expect all_sheets(person) == before
    return e.message
  }

  panic("the call should have been refused")
}

test "each entry gets its own match and copy, and is undone or sent back by itself" with scenarios {
  play(() => {
    (bea, boss) = (at_month_end(), founder())
    bea.send(confirming_offer(bea, alder))
    expect carries(bea) == [[alder], [birchwood], [pinyon]]
    expect copies(bea) == [alder, birchwood, pinyon]

    bea.send(Server.matching.undo(november, single(bea, birchwood)))
    boss.send(sending_back(single(bea, pinyon), "That check is void", november))
    expect carries(bea) == [[alder]] and copies(bea) == [alder]
    expect offer_beside(bea, okafor).map(line => line.description) == [okafor, birchwood]
  })
}

test "a payout's entry and a second copy aren't offered, or carried" with scenarios {
  play(() => {
    bea = at_month_end()
    add_lines(bea, :books, ["11-30 {pinyon} -600"], november)
    add_lines(bea, :bank, ["11-30 STRIPE PAYOUT 96.80"], november)
    explained = proposals_for(bea, november)[..2].map(it => copy it)
    expect explained.map(it => (it.kind, it.id())) == [(:payout, 2), (:duplicate, 6)]

    entries = offer_beside(bea, okafor)
    expect entries.map(line => line.id) == [1, 3, 4] and total(entries, :books) == -3100
    for other in explained.map(it => it.lines[0]) {
      expect refusal(bea, confirming(entries + [other], november)) == look_again(other.description)
    }

    bea.send(confirming(entries, november))
    expect copies(bea) == [okafor, birchwood, pinyon]
    expect proposals_for(bea, november)[..2] == explained
  })
}

type Meddling = edited | deleted | retyped | carried | rejected | paired | paid_out | doubled

test "nothing is carried if a listed entry has changed, or no longer belongs" with scenarios {
  play(() => {
    (bea, boss) = (at_month_end(), founder())
    (call, listed) = (confirming_offer(bea, alder), line_named(bea, birchwood, november))
    meddling: Meddling =
      each(:edited, :deleted, :retyped, :carried, :rejected, :paired, :paid_out, :doubled)
    match meddling {
      :edited => _ = boss.send(editing(listed, "11-30 {birchwood} 260", november))
      :deleted | :retyped => boss.send(Server.lines.remove(november, [listed]))
      :carried => boss.send(accepting(single(boss, birchwood), november))
      :rejected => boss.send(rejecting(single(boss, birchwood), november))
      :paired => add_lines(boss, :bank, ["11-30 DEPOSIT 250"], november)
      :paid_out => add_lines(boss, :bank, ["11-30 STRIPE PAYOUT 242.45"], november)
      :doubled => add_lines(boss, :books, ["11-28 {birchwood} 250"], november)
    }

    if meddling == :retyped {
      boss.send(Server.lines.add(november, :books, [listed.details()]))
    }

    expect refusal(bea, call) == look_again(birchwood)
  })
}

test "an entry that has been added since, or has come to belong, is left alone" with scenarios {
  play(() => {
    (bea, boss) = (at_month_end(), founder())
    boss.send(accepting(single(boss, pinyon), november))
    call = confirming_offer(bea, alder)
    boss.send(Server.matching.undo(november, single(boss, pinyon)))
    add_lines(boss, :books, ["11-30 Corvid, Stripe 80"], november)
    bea.send(call)
    expect carries(bea) == [[alder], [birchwood]] and copies(bea) == [alder, birchwood]
  })
}

test "entries that were carried as one and sent back are still offered singly" with scenarios {
  play(() => {
    bea = at_month_end()
    lump = Explanation(:outstanding, offer_beside(bea, birchwood))
    bea.send(matching_by_hand(lump, "", november))
    founder().send(sending_back(lump, "One each, please", november))
    bea.send(confirming_offer(bea, birchwood))
    expect carries(bea) == [[birchwood], [pinyon]]
  })
}

test "a viewer's confirmation is refused, and so is one that's made up" with scenarios {
  play(() => {
    bea = at_month_end()
    expect refusal(viewer(), confirming_offer(bea, alder))
      == "Only a bookkeeper or a founder can change the books."

    (sale, fee) = (line_named(bea, alder, november), line_named(bea, "SERVICE FEE", november))
    expect refusal(bea, confirming([sale, fee], november)) == look_again("SERVICE FEE")
    expect refusal(bea, confirming([sale, sale], november)).contains("has just been matched")

    var empty = confirming_offer(bea, alder)
    empty.body = `{"period":"2026-11","seen":{"entries":[]}}`
    expect bea.send(empty) fails e and e.kind is :invalid
  })
}

test "nothing is carried into a month that hasn't room for them all" with scenarios {
  play(() => {
    bea = at_month_end()
    bea.send(Server.months.start(december))
    filler = List.filled_by(1998, i => details("2026-12-01 Sale {i + 1000}"))
    bea.send(Server.lines.add(december, :books, filler))
    expect refusal(bea, confirming_offer(bea, alder))
      == "December 2026 can't hold more than 2,000 lines."

    bea.send(confirming_offer(bea, birchwood))
    expect copies(bea) == [birchwood, pinyon]
  })
}

test "nothing is carried into a closed month" with scenarios {
  play(() => {
    boss = founder()
    boss.send(Server.months.start(december))
    idle = Balances { opening: 7, closing: 7 }
    _ = boss.send(Server.lines.set_balances(december, Edit<Balances?>.of(none, idle)))
    boss.send(closing(boss, december))
    bea = at_month_end()
    expect refusal(bea, confirming_offer(bea, alder))
      == "December 2026 is closed, so it can't be changed."
  })
}

test "of two people who confirm offers at once, just one does" with scenarios {
  play(() => {
    (bea, boss) = (at_month_end(), founder())
    replies = at_once([
      (copy bea, confirming_offer(bea, alder)),
      (copy boss, confirming_offer(boss, birchwood)),
    ])
    expect replies.map(reply => reply.status()).sorted() == [200, 400]

    carried: List<Text> = if replies[0].status() == 200 {
      [alder, birchwood, pinyon]
    } else {
      [birchwood, pinyon]
    }

    expect copies(bea) == carried and carries(bea).map(it => it.join(" + ")) == carried
  })
}

test "all are carried or none, even if the server crashes or its disk fails" with scenarios {
  play(() => {
    bea = at_month_end()
    (same_call, call) = (bea.with_header("idempotency-key", "rest"), confirming_offer(bea, alder))
    _ = simulate(() => same_call.post_call(call))

    // These are each month's lines and unmatched lines, with the newest first.
    counts = bea.send(Server.months.list()).map(it => (it.line_count, it.unmatched_count))
    expect counts == [(5, 5)] or counts == [(3, 3), (5, 2)]

    same_call.send(call)
    expect copies(bea) == [alder, birchwood, pinyon]
  })
}
