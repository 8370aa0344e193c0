import time

fn line(id: Int, side: ledger.Side, amount: money.Amount) -> Line {
  Line { id, side, date: time.date(Moment.epoch()), description: "Rent", amount }
}

test "the correction is what the books need to reach the bank" {
  lines = [line(3, :books, 30), line(1, :bank, 100), line(2, :books, 69.99)]
  explanation = Explanation(:by_hand, lines)
  expect explanation.correction == 0.01 and explanation.explains() == 199.99
}
