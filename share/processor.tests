test "a name is one word of 2 to 30 letters or digits" {
  expect ProcessorName.of(each("Stripe", "2Checkout", "GO", "Счёт", "é".repeat(30))) is not none
  expect ProcessorName.of(each("", "S", "Pay Pal", " Stripe", "Pay_Pal", "A—B", "a".repeat(31)))
    is none
}

fn charging(percent: Percent, fixed: FixedFee) -> Processor {
  Processor { name: "Stripe", percent, fixed }
}

test "terms are written with no spare zeros in the percentage" {
  expect charging(2.9, 0.3).terms() == "2.9% plus $0.30"
  expect charging(30, 0).terms() == "30% plus $0.00"
  expect charging(0, 50).terms() == "0% plus $50.00"
  expect charging(0.05, 1).terms() == "0.05% plus $1.00"
}
