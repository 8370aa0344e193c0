// An entry that hasn't cleared the bank is carried into the next month, to be matched there. Both
// months change in one transaction, so the entry is never lost between them.
import calls
import server/backend { User }
import ../share/explanations { Explanation }
import ../share/periods { Period }
import ./access
import ./month { Month }
import ./state { State }

// Does nothing for any other kind of explanation.
pub fn carry_forward(edit db: State, user: User, period: Period, accepted: Explanation) {
  if accepted.kind != :outstanding { return }

  following = after(period)
  if not db.months.has(following) { db.save(Month(following)) }
  var next = access.month_to_change(db, user, following, :reconcile)
  next.add_carried(accepted)
  next.pair_obvious(access.months_around(db, user, next))
  db.save(next)
}

// Reverses `carry_forward`. It fails if someone has matched the entry in the next month.
pub fn take_back(edit db: State, user: User, period: Period, undone: Explanation) {
  if undone.kind != :outstanding { return }

  var next = access.month_to_change(db, user, after(period), :reconcile)
  next.remove_carried(undone)
  next.pair_obvious(access.months_around(db, user, next))
  db.save(next)
}

fn after(period: Period) -> Period {
  claim if succeeds { result != period }

  period.plus_months(1) else fail calls.invalid("There's no month after that one.")
}
