// Reading the guide's proposals, and accepting or rejecting one.
import calls { Seen }
import server/backend { Now, User }
import ../share/explanations { Explanation }
import ../share/periods { Period }
import ./access
import ./carrying
import ./decisions { Decision }
import ./history { History }
import ./month { Month }
import ./proposals
import ./state { State }

export query proposed(user: User, db: State, period: Period) -> List<Explanation> {
  month = access.month(db, user, period)
  proposals.for_month(History(month, access.months_around(db, user, month)))
}

// Mutations run one at a time. So if two people accept at once, the second finds the lines taken.
export mutation accept(
  user: User,
  now: Now,
  edit db: State,
  period: Period,
  seen: Seen<Explanation>,
) {
  var month = access.month_to_change(db, user, period, :reconcile)
  check_still_proposed(db, user, month, seen.value)
  month.accept(seen.value, Decision(db, user, now))
  carrying.save_accepted(edit db, user, month, seen.value)
}

export mutation reject(
  user: User,
  now: Now,
  edit db: State,
  period: Period,
  seen: Seen<Explanation>,
) {
  var month = access.month_to_change(db, user, period, :reconcile)
  check_still_proposed(db, user, month, seen.value)
  month.reject(seen.value, Decision(db, user, now))
  db.save(month)
}

// The explanation comes from the browser, so it may be out of date, or made up.
fn check_still_proposed(db: State, user: User, month: Month, explanation: Explanation) {
  month.check_free(explanation.lines)
  others = access.months_around(db, user, month)
  history = History(month, others)
  if history.has_rejected(explanation) {
    fail calls.invalid("Someone has just rejected that explanation.")
  }

  if not proposals.for_month(history).has(explanation) {
    fail calls.invalid("The month has changed, and the guide no longer proposes that.")
  }
}
