import ./fixtures { april, decided, details, march, month_of }
import ./month { as_first_saved }

const check = "02-26 Check 1052 -2000"

// February has these entries, and March and April are empty.
fn three_months(books: [Str]) -> List<Month> { [month_of([], books), Month(march), Month(april)] }

// `at` counts months from February, and `id` is the entry's in that month.
fn carry(edit months: List<Month>, at: Int, id: Int) {
  outstanding = Explanation(:outstanding, [months[at].line(id)])
  months[at + 1].add_carried(outstanding)
}

fn undo_carry(edit months: List<Month>, at: Int, id: Int) {
  outstanding = Explanation(:outstanding, [months[at].line(id)])
  months[at + 1].remove_carried(outstanding)
}

fn reject(edit months: List<Month>, at: Int, id: Int) {
  twice = Explanation(:duplicate, [months[at].line(id)])
  months[at].reject(twice, decided)
}

// The ids of the month's entries for which "Entered twice" counts as rejected.
fn covered(months: [Month], at: Int) -> List<Int> {
  others = months.filter(other => other.period != months[at].period)
  history = History(months[at], others)
  months[at].lines.values()
    .filter(line => history.has_rejected(Explanation(:duplicate, [line])))
    .map(line => line.id)
}

test "an entry that reads the same stays covered, but not if it was typed in a later month" {
  var months = three_months([check, check])
  reject(edit months, at: 0, id: 2)
  for id in [2, 1] { carry(edit months, at: 0, id: id) }
  months[1].add_line(:books, details(check))
  expect covered(months, at: 1) == [1, 2]
}

test "an entry that reads the same isn't covered if it never reached the rejection's month" {
  var months = three_months([check, check, check])
  for id in [1, 2] { carry(edit months, at: 0, id: id) }
  reject(edit months, at: 1, id: 2)
  for id in [1, 2] { undo_carry(edit months, at: 0, id: id) }
  expect covered(months, at: 0) == [1, 2]
}

test "a rejection of an entry that was never carried stays in its month" {
  var months = three_months([check])
  months[1].add_line(:books, details(check))
  reject(edit months, at: 1, id: 1)
  deleted = months[1].line(1)
  months[1].remove_line(deleted)
  expect covered(months, at: 0) == []
}

// February's second entry has been rejected in April, and taken all the way back.
fn back_from_april(books: [Str]) -> List<Month> {
  var months = three_months(books)
  carry(edit months, at: 0, id: 2)
  carry(edit months, at: 1, id: 1)
  reject(edit months, at: 2, id: 1)
  undo_carry(edit months, at: 1, id: 1)
  undo_carry(edit months, at: 0, id: 2)
  months
}

test "a rejection comes back through two months, to just its own entry" {
  expect covered(back_from_april([check, check]), at: 0) == [2]
}

test "a later month's rejection outlasts deleting the entry and typing it again" {
  var months = back_from_april(["02-26 Check 1051 -2000", check])
  if each(true, false) { months = months.map(as_first_saved) }
  deleted = months[0].line(2)
  months[0].remove_line(deleted)
  months[0].add_line(:books, details(check))
  expect covered(months, at: 0) == [3]
}

test "a rejection outlasts editing an entry that was typed again where its copy had been" {
  var months = three_months([check])
  carry(edit months, at: 0, id: 1)
  reject(edit months, at: 1, id: 1)
  undo_carry(edit months, at: 0, id: 1)
  deleted = months[0].line(1)
  months[0].remove_line(deleted)
  months[1].add_line(:books, details(check))
  months[1].change_line(2, details("03-01 Check 1052 -2000"))
  expect covered(months, at: 1) == [2]
}

test "a rejection whose trail wasn't saved finds its entry, even once that's edited and carried" {
  var months = back_from_april(["02-26 Check 1051 -2000", check]).map(as_first_saved)
  expect covered(months, at: 0) == [2]
  months[0].change_line(2, details("02-27 Check 1052 support -2000"))
  expect covered(months, at: 0) == [2]
  for id in [1, 2] { carry(edit months, at: 0, id: id) }
  expect covered(months, at: 1) == [3]
}

test "a saved rejection names its entry in the month before, however that reads now" {
  var months = three_months([check, check])
  carry(edit months, at: 0, id: 2)
  reject(edit months, at: 1, id: 1)
  undo_carry(edit months, at: 0, id: 2)
  months[0].change_line(2, details("02-27 Check 1053 -2000"))
  expect covered(months.map(as_first_saved), at: 0) == [2]
}
