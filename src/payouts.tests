import calls { Edit }
import csv
import test_tabs { BrowserTab, css }
import server/scenarios { TestClient, becomes_true }
import ../share/money { Money }
import ./fixtures {
  accepting, at_once, bookkeeper, closing, entered, founder, matching_by_hand, month_of, november,
  october, proposals_for, removing_processor, square, stripe, with_stripe,
}
import ./main { play }
import ./months
import ./processors
import ./proposals { offered_by_id }

fn payouts(bank: [Str], books: [Str], processors: [Processor] = [stripe]) -> List<Text> {
  offered_by_id(month_of(bank, books), processors)
    .filter(proposal => proposal.starts_with("payout"))
}

const sales: List<Str> = [
  "02-03 Alder, Stripe 100", "02-03 Birchwood, Stripe 250", "02-04 Corvid, Stripe 5",
  "02-04 Dunmore, Stripe 1200", "02-04 Elkhart refund, Stripe -40",
]

test "a payout's entries are from its own day or the 14 before" {
  for day in ["04", "06", "17"] {
    month = month_of(["02-{day} STRIPE PAYOUT 1468.70"], sales)
    expect offered_by_id(month, [stripe]) == ["payout 1+2+3+4+5+6 -46.30"]
  }

  for day in ["03", "18"] {
    expect payouts(["02-{day} STRIPE PAYOUT 1468.70"], sales).is_empty()
  }
}

test "a payout is exact, and each of its lines names the processor" {
  expect payouts(["02-06 STRIPE PAYOUT 1468.71"], sales).is_empty()
  expect payouts(["02-06 CARD PAYOUT 1468.70"], sales).is_empty()
  pinstripe: List<Str> = ["02-03 Alder Pinstripe 100"]
  expect payouts(["02-06 STRIPE PAYOUT 1468.70"], pinstripe + sales[1..]).is_empty()
  expect payouts(["02-06 STRIPE PAYOUT 1468.70"], sales, [square]).is_empty()
}

test "a withdrawal isn't a payout" {
  expect payouts(["02-06 STRIPE -50"], ["02-04 Ash, Stripe -40", "02-04 Elm, Stripe -10"]) == []
}

test "a payout may leave some of a day's sales for later" {
  month = month_of(
    ["02-12 STRIPE PAYOUT 339.25"],
    ["02-10 Alder, Stripe 100", "02-10 Birchwood, Stripe 250", "02-10 Corvid, Stripe 80"],
  )
  expect offered_by_id(month, [stripe]) == ["payout 1+2+3 -10.75", "outstanding 4 -80.00"]
}

test "a payout comes after an equal amount that shares a name, and before a split or any other" {
  (deposit, sale) = ("02-05 STRIPE PAYOUT 96.80", "02-03 Alder, Stripe 100")
  expect offered_by_id(month_of([deposit], [sale, "02-20 Stripe 96.80"]), [stripe])[0]
    == "same_amount 1+3 0.00"
  expect offered_by_id(month_of([deposit], [sale, "02-20 Check 96.80"]), [stripe])[0]
    == "payout 1+2 -3.20"
  expect offered_by_id(month_of([deposit, "02-04 STRIPE 3.20"], [sale]), [stripe])[0]
    == "payout 1+3 -3.20"
}

test "a deposit that names two processors is tried with each, and never mixes them" {
  books: [Str] = ["02-03 Alder, Stripe 100", "02-03 Birchwood, Square 100"]
  expect payouts(["02-05 SQUARE STRIPE 96.80"], books, [square, stripe]) == ["payout 1+2 -3.20"]
  expect payouts(["02-05 SQUARE STRIPE 97.25"], books, [square, stripe]) == ["payout 1+3 -2.75"]
  expect payouts(["02-05 SQUARE STRIPE 194.05"], books, [square, stripe]).is_empty()
}

test "only the 40 nearest entries are picked from, but a run has no limit" {
  nearer = each(39, 40)
  var books: List<Str> = ["02-02 Alder, Stripe 100", "02-02 Birchwood, Stripe 250"]
  for _ in 0..nearer { books.push("02-04 Dunmore, Stripe 1200") }
  expect payouts(["02-05 STRIPE 96.80"], books).size == if nearer == 39 { 1 } else { 0 }
  everything = Money.units(33925 + 116490 * nearer)
  expect offered_by_id(month_of(["02-05 STRIPE {everything}"], books), [stripe]).size == 1
}

test "older entries go by their dates before the order in which they were typed" {
  books: [Str] = [
    "02-01 Ash, Stripe 100",
    "02-01 Birch, Stripe 200",
    "02-02 Cedar, Stripe 300",
    "02-03 Elm, Stripe 400",
  ]
  expect payouts(["02-05 STRIPE 484.90"], books) == ["payout 1+3+4 -15.10"]
}

// ## Through the server

test "two like sales are both carried, and paid out in order" with scenarios {
  play(() => {
    bea = with_stripe(bookkeeper(), ["11-03 STRIPE PAYOUT 47.28", "11-02 STRIPE PAYOUT 47.28"], [])
    _ = entered(bea, [], ["10-31 Birchwood, Stripe 49", "10-30 Alder, Stripe 49"], october)
    carries = proposals_for(bea, october)
    expect carries.map(carry => carry.kind) == [:outstanding, :outstanding]
    for carry in carries { bea.send(accepting(carry, october)) }

    read = proposals_for(bea, november).map(it => {
      "{it.kind.name} {it.lines[0].date} {it.lines[1].description} {it.correction}"
    })

    expect read
      == ["payout 2026-11-02 Alder, Stripe -1.72", "payout 2026-11-03 Birchwood, Stripe -1.72"]
  })
}

// The call that would put this in Stripe's place.
pub fn changing_stripe(person: TestClient, to: Processor) -> calls.ExportCall<Processor> {
  listed = copy person.send(Server.processors.list())[0]
  Server.processors.change(listed.id, Edit.of(listed.processor, to))
}

test "a payout is only accepted with the name and terms that were shown" with scenarios {
  play(() => {
    bea = with_stripe(bookkeeper(), ["11-05 STRIPE PAYOUT 96.80"], ["11-03 Alder, Stripe 100"])
    shown = copy proposals_for(bea, november)[0]
    same_fee = Processor { name: "Stripe", percent: 3.2, fixed: 0 }
    refusal = "Someone has just changed or removed Stripe. Have another look."
    made_up = Explanation(:payout, shown.lines, same_fee)
    expect bea.send(accepting(made_up, november)) fails e and e.message == refusal
    expect bea.send(matching_by_hand(made_up, "Fees", november)) fails e
      and e.message == "That kind of match can't be made by hand."

    _ = bea.send(changing_stripe(bea, same_fee))
    expect bea.send(accepting(shown, november)) fails e and e.message == refusal
    expect proposals_for(bea, november) == [made_up]
  })
}

test "a payout is refused if its terms don't give its correction, and no other kind has terms"
    with scenarios {
  play(() => {
    bea = with_stripe(bookkeeper(), ["11-05 STRIPE PAYOUT 96.80"], ["11-03 Alder, Stripe 100"])
    var call = matching_by_hand(proposals_for(bea, november)[0], "Fees", november)
    (good, bad) = each(("2.90", "2.91"), (`"payout"`, `"by_hand"`))
    expect call.body.contains(good)
    call.body = call.body.replace(good, bad)
    expect bea.send(call) fails e and e.kind is :invalid and not e.message.contains("by hand")
  })
}

test "if Stripe is removed as its payout is accepted, that keeps its terms or is refused"
    with scenarios {
  play(() => {
    (bea, boss) = (
      with_stripe(bookkeeper(), ["11-05 STRIPE PAYOUT 96.80"], ["11-03 Alder, Stripe 100"]),
      founder(),
    )
    shown = copy proposals_for(bea, november)[0]
    replies =
      at_once([(copy bea, accepting(shown, november)), (copy boss, removing_processor(boss))])
    expect replies[1].status() == 200
    expect bea.send(Server.months.sheet(november)).matches.map(made => made.explanation)
      == if replies[0].status() == 200 { [shown] } else { [] }
  })
}

// ## Through the page

const guide = "/months/2026-11/guide"
const review = "/months/2026-11/review"
const dearer = Processor { name: "Stripe", percent: 3.4, fixed: 0.30 }

fn five_sales() -> TestClient {
  in_november = sales.map(sale => sale.replace("02-0", "11-0"))
  with_stripe(bookkeeper(), ["11-06 STRIPE PAYOUT 1468.70"], in_november.map(sale => sale[..]))
}

fn expect_five_fees(tab: BrowserTab) {
  expect tab.texts(css(".fee")) == ["Fee $3.20", "Fee $7.55", "Fee $0.45", "Fee $35.10", "No fee"]
  expect tab.texts(css(".terms")) == ["Stripe takes 2.9% plus $0.30 of each sale."]
  expect tab.texts(css(".equation dd")) == ["$1,468.70", "$1,515.00", "−$46.30"]
}

fn downloaded(tab: BrowserTab) -> List<Text> {
  tab.click("Download CSV")
  file = tab.downloads().last() else panic("that downloads a file")
  csv.rows(file.text(), ',')[1..].map(cells => cells.join(","))
}

test "a payout shows its fees, and is one row in the review and the download"
    with scenarios, test_tabs {
  play(() => {
    tab = five_sales().open_tab(guide)
    expect tab.is_visible("Payout less fees?") and tab.is_visible("$3,063.70 unexplained")
    expect tab.has_text(css(".place"), "1 of 1")
    expect tab.texts(css(".reasoning")) == [
      "The books have $1,515.00 in 5 entries. Less the fees, that's exactly the $1,468.70 that came in.",
    ]
    expect_five_fees(tab)
    expect tab.is_visible("Record $46.30 of Stripe fees, and leave the sales as they are.")
    tab.click("Accept")
    expect tab.is_visible("$0.00 unexplained") and tab.is_visible("Undo Stripe payout of 5 entries")

    tab.click("Review")
    expect tab.texts(css(".fees div")) == ["Stripe fees $46.30"]
    expect tab.texts(css(".corrections tbody tr")) == [
      "Stripe payout of 5 entries Record $46.30 of Stripe fees, and leave the sales as they are. 2026-11-06 Payout less fees bea bea@example.com $1,468.70 $1,515.00 −$46.30",
    ]
    expect downloaded(tab) == [
      "2026-11-06,Stripe payout of 5 entries at 2.9% plus $0.30,Payout less fees,1468.70,1515.00,-46.30,bea,,bea@example.com",
    ]
  })
}

test "changed terms stop a payout that's on the screen, but not one that's accepted"
    with scenarios, test_tabs {
  play(() => {
    (bea, boss) = (five_sales(), founder())
    tab = bea.open_tab(guide)
    tab.set_network(:late_request(2s))
    tab.click("Accept")
    _ = boss.send(changing_stripe(boss, dearer))
    refusal = "Someone has just changed or removed Stripe. Have another look."
    expect becomes_true(5s, () => tab.is_visible(refusal))
    expect bea.send(Server.months.sheet(november)).matches.is_empty()

    tab.set_network(:ok)
    _ = boss.send(changing_stripe(boss, stripe))
    tab.reload()
    tab.click("Accept")
    _ = boss.send(changing_stripe(boss, dearer))
    tab.visit("/months/2026-11/matches")
    tab.click("Stripe payout of 5 entries")
    expect_five_fees(tab)

    boss.send(closing(boss, november))
    tab.visit(review)
    before = (tab.screen(), downloaded(tab), bea.send(Server.months.sheet(november)))
    boss.send(removing_processor(boss))
    tab.reload()
    expect (tab.screen(), downloaded(tab), bea.send(Server.months.sheet(november))) == before
  })
}

test "the review totals each processor's accepted fees, whatever their terms and case"
    with scenarios, test_tabs {
  play(() => {
    bea = with_stripe(
      bookkeeper(),
      ["11-05 STRIPE 96.80", "11-06 SQUARE 97.25", "11-07 STRIPE 192.90", "11-08 STRIPE 289.50"],
      [
        "11-01 Ash, Stripe 100",
        "11-02 Birch, Square 100",
        "11-03 Cedar, Stripe 200",
        "11-04 Elm, Stripe 300",
      ],
    )
    bea.send(accepting(proposals_for(bea, november)[0], november))
    _ = bea.send(changing_stripe(bea, Processor { ..dearer, name: "STRIPE" }))
    bea.send(Server.processors.add(square))
    for payout in proposals_for(bea, november)[..2] { bea.send(accepting(payout, november)) }
    expect bea.open_tab(review).texts(css(".fees div"))
      == ["Square fees $2.75", "Stripe fees $10.30"]
  })
}

test "a payout whose fees come to nothing is still downloaded, and can be sent back"
    with scenarios, test_tabs {
  play(() => {
    boss = founder()
    boss.send(Server.processors.add(Processor { ..stripe, fixed: 0 }))
    _ = entered(
      boss,
      ["11-05 STRIPE 0.22"],
      ["11-03 Ash, Stripe 0.10", "11-03 Elm, Stripe 0.12"],
      november,
    )
    boss.send(accepting(proposals_for(boss, november)[0], november))
    tab = boss.open_tab(review)
    expect downloaded(tab).size == 1
    tab.click("Stripe payout of 2 entries")
    tab.type("If this is wrong, say why", "Those were tests.")
    tab.click("Send back")
    expect tab.count(css(".fees")) == 0
    expect proposals_for(boss, november).map(it => it.kind) == [:small_difference, :outstanding]
  })
}
