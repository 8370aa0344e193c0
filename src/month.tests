import ./fixtures { decided, details, january, month_of }

fn explain(month: Month, ids: [Int]) -> Explanation {
  Explanation(:by_hand, ids.map(id => month.line(id)))
}

// The month as it would have been saved before it had these fields.
pub fn as_first_saved(month: Month) -> Month {
  Month { ..month, taken_back: Map(), before_edits: Set(), deletions: Map(), first_ids: Map() }
}

// No method could make these. In turn, an entry is dated after its month, one that was typed leads
// back to the month before, and so does an id that's still to be given out.
pub fn untraceable_months() -> List<Month> {
  month = month_of([], ["02-01 Rent -590"])
  [
    Month { ..month, period: january },
    Month { ..month, taken_back: Map.of([1], id => (id, 7)) },
    Month { ..month, taken_back: Map.of([2], id => (id, 7)) },
  ]
}

test "the unexplained amount counts both sides, and ignores signs" {
  var month =
    month_of(["02-03 RENT -950", "02-04 SALE 40"], ["02-01 Rent -590", "02-04 Refund -40"])
  expect month.unexplained() == 1620
  month.accept(explain(month, [1, 3]), decided)
  expect month.unexplained() == 80 and month.matches[0].explanation.correction == -360
}

test "a line that's in a match can't be matched again, changed or deleted" {
  var month = month_of(["02-03 RENT -950", "02-04 RENT -905"], ["02-01 Rent -590"])
  month.accept(explain(month, [1, 3]), decided)
  expect month.accept(explain(month, [2, 3]), decided) fails e
    and e.message == "“Rent” has just been matched, so this wasn't saved."
  expect month.change_line(3, details("02-01 Rent -1")) fails e
    and e.message == "“Rent” is in a match in February 2027. Undo that first."
  expect month.remove_line(month.line(1)) fails _
}

test "an explanation can't be accepted once its line has changed" {
  var month = month_of(["02-03 RENT -950"], ["02-01 Rent -590"])
  seen = explain(month, [1, 2])
  month.change_line(2, details("02-01 Rent -591"))
  expect month.accept(seen, decided) fails e and e.message.contains("changed or deleted “Rent”")
}

test "a rejection outlasts editing a line, or typing it again" {
  var month = month_of(["02-03 RENT -950"], ["02-01 Rent -590", "02-02 Lease -590"])
  month.reject(explain(month, [1, 2]), decided)
  month.change_line(1, details("02-04 LANDLORD -950"))
  month.remove_line(month.line(2))
  month.add_line(:books, details("02-01 Rent -590"))
  history = History(month, [])
  expect history.has_rejected(explain(month, [1, 4]))
  expect not history.has_rejected(explain(month, [1, 3]))
  expect not history.has_rejected(explain(month, [1]))
}

// The last two go back to how the line read at first, as pasting the same file does. `paste_twice`
// deletes the old line afterward, and `paste_again` beforehand.
type Mend = reword | retype | paste_again | paste_twice

// Mends the line as a bookkeeper would, and gives the id that it then has.
fn mend(edit month: Month, id: Int, how: Mend, at_first: Details? = none) -> Int {
  line = month.line(id)
  month.count_revision()
  if how == :reword {
    month.change_line(id, details("{line.date} Wording {month.revision} {line.amount}"))
    return id
  }

  typed = if how != :retype and at_first is some(pasted) { pasted } else { line.details() }
  if how != :paste_twice { month.remove_line(line) }
  month.add_line(line.side, typed)
  if how == :paste_twice { month.remove_line(line) }
  month.next_id - 1
}

test "a rejection outlasts editing a line and typing it again, in either order" {
  var month = month_of(["02-03 RENT -950"], ["02-01 Rent -590"]), ids = [1, 2]
  month.reject(explain(month, ids), decided)
  at = each(0, 1)
  for how in each([Mend.reword, :retype], [Mend.retype, :reword]) {
    ids[at] = mend(edit month, ids[at], how)
  }

  expect History(month, []).has_rejected(explain(month, ids))
}

type Pick = Int where 0 <= it < 3

test "however lines are mended, a rejection covers just its own" (steps: List<(Pick, Mend)>) {
  var month = month_of(["02-03 RENT -950"], ["02-01 Rent -590", "02-02 Lease -590"])
  var ids = [1, 2, 3]
  at_first = ids.map(id => month.line(id).details())
  month.reject(explain(month, [1, 2]), decided)
  for (at, how) in steps {
    ids[at] = mend(edit month, ids[at], how, at_first[at])
    history = History(month, [])
    expect history.has_rejected(explain(month, [ids[0], ids[1]]))
    expect not history.has_rejected(explain(month, [ids[0], ids[2]]))
  }
}

// The month has twin entries, and the second has been rejected as a duplicate, and then edited.
fn with_edited_twins() -> Month {
  var month = month_of([], ["02-01 Rent -590", "02-01 Rnet -590"])
  month.reject(explain(month, [2]), decided)
  month.change_line(2, details("02-01 Rent -590"))
  month
}

fn covered_ids(month: Month) -> List<Int> {
  month.lines.keys().filter(id => History(month, []).has_rejected(explain(month, [id]))).sorted()
}

test "twins that are deleted together come back in their old order" {
  var month = with_edited_twins()
  for id in each([1, 2], [2, 1]) { month.remove_line(month.line(id)) }
  for _ in 0..3 { month.add_line(:books, details("02-01 Rent -590")) }
  expect covered_ids(month) == [4]
}

test "a line that's typed again isn't taken for a twin that was deleted long before" {
  var month = with_edited_twins()
  (dropped, kept) = each((1, 2), (2, 1))
  month.remove_line(month.line(dropped))
  id = mend(edit month, kept, :retype)
  expect covered_ids(month) == if kept == 2 { [id] } else { [] }
}

test "a line that was deleted before the month kept track is known by how it read" {
  var month = month_of([], ["02-01 Rent -590"])
  month.reject(explain(month, [1]), decided)
  id = mend(edit month, 1, :retype)
  month = as_first_saved(month)
  expect covered_ids(month) == [id]
  _ = mend(edit month, id, :reword)
  expect covered_ids(month) == [id]
}

test "a twin that's edited isn't covered while the rejected line is there, even if it's retyped" {
  var month = month_of([], ["02-01 Rent -590", "02-01 Rent -590"]), id = 1
  month.reject(explain(month, [id]), decided)
  _ = mend(edit month, 2, :reword)
  if each(true, false) { id = mend(edit month, id, :retype) }
  expect covered_ids(month) == [id]
}

test "a statement line that once read like a deleted entry isn't covered" {
  var month = month_of(["02-01 Rent -590"], ["02-01 Rent -590"])
  month.reject(explain(month, [2]), decided)
  month.remove_line(month.line(2))
  _ = mend(edit month, 1, :reword)
  expect covered_ids(month) == []
}

test "a line that differs in any way from a deleted one is new" {
  var month = with_edited_twins()
  month.remove_line(month.line(2))
  month.add_line(:bank, details("02-01 Rent -590"))
  for written in ["02-02 Rent -590", "02-01 Rents -590", "02-01 Rent 590"] {
    month.add_line(:books, details(written))
  }

  expect covered_ids(month) == []
}
