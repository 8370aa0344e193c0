import ./fixtures { month_of, square, stripe }
import ./proposals { offered }

fn payouts(bank: [Str], books: [Str], processors: [Processor] = [stripe]) -> List<Text> {
  offered(month_of(bank, books), processors).filter(proposal => proposal.starts_with("payout"))
}

const sales: List<Str> = [
  "02-03 Alder, Stripe 100", "02-03 Birchwood, Stripe 250", "02-04 Corvid, Stripe 5",
  "02-04 Dunmore, Stripe 1200", "02-04 Elkhart refund, Stripe -40",
]

test "a payout's entries are from its own day or the 14 before" {
  for day in ["04", "06", "17"] {
    month = month_of(["02-{day} STRIPE PAYOUT 1468.70"], sales)
    expect offered(month, [stripe]) == ["payout 1+2+3+4+5+6 -46.30"]
  }

  for day in ["03", "18"] {
    expect payouts(["02-{day} STRIPE PAYOUT 1468.70"], sales).is_empty()
  }
}

test "a payout is exact, and each of its lines names the processor" {
  expect payouts(["02-06 STRIPE PAYOUT 1468.71"], sales).is_empty()
  expect payouts(["02-06 CARD PAYOUT 1468.70"], sales).is_empty()
  pinstripe: List<Str> = ["02-03 Alder Pinstripe 100"]
  expect payouts(["02-06 STRIPE PAYOUT 1468.70"], pinstripe + sales[1..]).is_empty()
  expect payouts(["02-06 STRIPE PAYOUT 1468.70"], sales, [square]).is_empty()
}

test "a withdrawal isn't a payout" {
  expect payouts(["02-06 STRIPE -50"], ["02-04 Ash, Stripe -40", "02-04 Elm, Stripe -10"]) == []
}

test "a payout may leave some of a day's sales for later" {
  month = month_of(
    ["02-12 STRIPE PAYOUT 339.25"],
    ["02-10 Alder, Stripe 100", "02-10 Birchwood, Stripe 250", "02-10 Corvid, Stripe 80"],
  )
  expect offered(month, [stripe]) == ["payout 1+2+3 -10.75", "outstanding 4 -80.00"]
}

test "a payout comes after an equal amount that shares a name, and before a split or any other" {
  (deposit, sale) = ("02-05 STRIPE PAYOUT 96.80", "02-03 Alder, Stripe 100")
  expect offered(month_of([deposit], [sale, "02-20 Stripe 96.80"]), [stripe])[0]
    == "same_amount 1+3 0.00"
  expect offered(month_of([deposit], [sale, "02-20 Check 96.80"]), [stripe])[0]
    == "payout 1+2 -3.20"
  expect offered(month_of([deposit, "02-04 STRIPE 3.20"], [sale]), [stripe])[0]
    == "payout 1+3 -3.20"
}

test "a deposit that names two processors is tried with each, and never mixes them" {
  books: [Str] = ["02-03 Alder, Stripe 100", "02-03 Birchwood, Square 100"]
  expect payouts(["02-05 SQUARE STRIPE 96.80"], books, [square, stripe]) == ["payout 1+2 -3.20"]
  expect payouts(["02-05 SQUARE STRIPE 97.25"], books, [square, stripe]) == ["payout 1+3 -2.75"]
  expect payouts(["02-05 SQUARE STRIPE 194.05"], books, [square, stripe]).is_empty()
}

test "only the 40 nearest entries are picked from, but a run has no limit" {
  nearer = each(39, 40)
  var books: List<Str> = ["02-02 Alder, Stripe 100", "02-02 Birchwood, Stripe 250"]
  for _ in 0..nearer { books.push("02-04 Dunmore, Stripe 1200") }
  expect payouts(["02-05 STRIPE 96.80"], books).size == if nearer == 39 { 1 } else { 0 }
  everything = Money.units(33925 + 116490 * nearer)
  expect offered(month_of(["02-05 STRIPE {everything}"], books), [stripe]).size == 1
}

test "older entries go by their dates before the order in which they were typed" {
  books: [Str] = [
    "02-01 Ash, Stripe 100",
    "02-01 Birch, Stripe 200",
    "02-02 Cedar, Stripe 300",
    "02-03 Elm, Stripe 400",
  ]
  expect payouts(["02-05 STRIPE 484.90"], books) == ["payout 1+3+4 -15.10"]
}
