import ./fixtures { decided, details, month_of }

fn explain(month: Month, ids: [Int]) -> Explanation {
  Explanation(:by_hand, ids.map(id => month.line(id)))
}

// The month as it would have been saved before it had these two fields.
pub fn as_first_saved(month: Month) -> Month {
  Month { ..month, taken_back: Map(), before_edits: Set() }
}

test "the unexplained amount counts both sides, and ignores signs" {
  var month =
    month_of(["02-03 RENT -950", "02-04 SALE 40"], ["02-01 Rent -590", "02-04 Refund -40"])
  expect month.unexplained() == 1620
  month.accept(explain(month, [1, 3]), decided)
  expect month.unexplained() == 80 and month.matches[0].explanation.correction == -360
}

test "a line that's in a match can't be matched again, changed or deleted" {
  var month = month_of(["02-03 RENT -950", "02-04 RENT -905"], ["02-01 Rent -590"])
  month.accept(explain(month, [1, 3]), decided)
  expect month.accept(explain(month, [2, 3]), decided) fails e
    and e.message == "“Rent” has just been matched, so this wasn't saved."
  expect month.change_line(3, details("02-01 Rent -1")) fails e
    and e.message == "“Rent” is in a match in February 2027. Undo that first."
  expect month.remove_line(month.line(1)) fails _
}

test "an explanation can't be accepted once its line has changed" {
  var month = month_of(["02-03 RENT -950"], ["02-01 Rent -590"])
  seen = explain(month, [1, 2])
  month.change_line(2, details("02-01 Rent -591"))
  expect month.accept(seen, decided) fails e and e.message.contains("changed or deleted “Rent”")
}

test "a rejection outlasts editing a line, or typing it again" {
  var month = month_of(["02-03 RENT -950"], ["02-01 Rent -590", "02-02 Lease -590"])
  month.reject(explain(month, [1, 2]), decided)
  month.change_line(1, details("02-04 LANDLORD -950"))
  month.remove_line(month.line(2))
  month.add_line(:books, details("02-01 Rent -590"))
  history = History(month, [])
  expect history.has_rejected(explain(month, [1, 4]))
  expect not history.has_rejected(explain(month, [1, 3]))
  expect not history.has_rejected(explain(month, [1]))
}
