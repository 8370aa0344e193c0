// These tests break each rule in `State.rules` on purpose. The mutations never do, so nothing else
// would notice if a rule were weakened or removed.
import ../share/explanations { Explanation }
import ./fixtures { decided, details, february, month_of }

// Returns whether the rules let Ann, in this role, make the edit.
fn is_allowed(role: Role, before: State, make_edit: fn(edit State)) -> Bool {
  var after = copy before, tx = saved_state.fake_tx("ann", Moment.epoch(), role.rank())
  make_edit(edit after)
  saved_state.run_rules(before, after, edit tx)
  tx.broken_rule is none
}

test "only a founder can set someone else's name" {
  expect is_allowed(:waiting, State {}, db => db.names.put("ann", "Ann"))
  expect not is_allowed(:bookkeeper, State {}, db => db.names.put("bo", "Bo"))
  expect is_allowed(:founder, State {}, db => db.names.put("bo", "Bo"))
}

test "only a bookkeeper or a founder changes a month" {
  expect is_allowed(each(:bookkeeper, :founder), State {}, db => db.save(Month(february)))
  expect not is_allowed(each(:waiting, :viewer), State {}, db => db.save(Month(february)))
}

fn holding(month: Month) -> State {
  var db = State {}
  db.save(month)
  db
}

test "a rejection is never forgotten" {
  fresh = month_of(["02-03 FEE -5"], [])
  var rejected = copy fresh
  rejected.reject(Explanation(:unrecorded, [fresh.line(1)]), decided)
  expect is_allowed(:bookkeeper, holding(fresh), db => db.save(rejected))
  expect not is_allowed(:founder, holding(rejected), db => db.save(fresh))
  expect not is_allowed(:founder, holding(rejected), db => db.months.remove(february))
}

fn settled_month() -> Month {
  var month = month_of(["02-03 RENT -900"], ["02-03 Rent -900"])
  month.pair_obvious([])
  month
}

fn closed_month() -> Month {
  var month = settled_month()
  month.close(decided)
  month
}

test "a closed month never changes" {
  expect not is_allowed(:founder, holding(closed_month()), db => db.save(settled_month()))
  expect not is_allowed(:founder, holding(closed_month()), db => db.months.remove(february))
}

test "only a founder closes a month, with nothing left over" {
  expect is_allowed(:founder, holding(settled_month()), db => db.save(closed_month()))
  expect not is_allowed(:bookkeeper, holding(settled_month()), db => db.save(closed_month()))

  var unfinished = closed_month()
  unfinished.add_line(:bank, details("02-28 FEE -5"))
  expect not is_allowed(:founder, holding(settled_month()), db => db.save(unfinished))
}
