test "a name is one word of 2 to 30 letters or digits" {
  expect ProcessorName.of(each("Stripe", "2Checkout", "GO", "Счёт", "é".repeat(30))) is not none
  expect ProcessorName.of(each("", "S", "Pay Pal", " Stripe", "Pay_Pal", "A—B", "a".repeat(31)))
    is none
}

fn charging(percent: Percent, fixed: FixedFee) -> Processor {
  Processor { name: "Stripe", percent, fixed }
}

test "terms are written with no spare zeros in the percentage" {
  expect charging(2.9, 0.3).terms() == "2.9% plus $0.30"
  expect charging(30, 0).terms() == "30% plus $0.00"
  expect charging(0, 50).terms() == "0% plus $50.00"
  expect charging(0.05, 1).terms() == "0.05% plus $1.00"
}

test "a fee is rounded to the cent with halves up, and a refund has none" {
  stripe = charging(2.9, 0.3)
  expect stripe.fee(100) == 3.2 and stripe.fee(49) == 1.72 and stripe.fee(-40) == 0
  expect stripe.fee(5) == 0.45 and stripe.fee(4.99) == 0.44 and stripe.fee(0.01) == 0.3
  expect charging(30, 50).fee(9_999_999_999.99) == 3_000_000_050
}

test "a description has a name only as a whole word, in any case" {
  for naming in [
    "STRIPE PAYOUT",
    "Alder, Stripe",
    "ACH*stripe_88",
    "Alder—Stripe",
    "“Stripe’s”",
    "Pin\u{200c}stripe",
  ] {
    expect keys_in(naming).has("stripe")
  }

  for other in ["Alder Pinstripe", "Stripes", "STRIPE88", "Stripeé", "Stri pe", "Stri\u{200d}pe"] {
    expect not keys_in(other).has("stripe")
  }

  expect keys_in("CAFE\u{301} PAYOUT").has(Processor { ..charging(1, 0), name: "Café" }.key())
}
