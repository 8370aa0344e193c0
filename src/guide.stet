// Reading the guide's proposals, and accepting or rejecting one.
import calls { Seen }
import server/backend { Now, User }
import ../share/explanations { Explanation }
import ../share/periods { Period }
import ./access
import ./carrying
import ./decisions { Decision }
import ./month { Month }
import ./proposals
import ./state { State }

export query proposed(user: User, db: State, period: Period) -> List<Explanation> {
  proposals.for_month(access.month(db, user, period))
}

// Mutations run one at a time. So if two people accept at once, the second finds the lines taken.
export mutation accept(
  user: User,
  now: Now,
  edit db: State,
  period: Period,
  seen: Seen<Explanation>,
) {
  var month = access.month_to_change(db, user, period, :reconcile)
  check_still_proposed(month, seen.value)
  month.accept(seen.value, Decision(db, user, now))
  carrying.carry_forward(edit db, user, period, seen.value)
  db.save(month)
}

export mutation reject(
  user: User,
  now: Now,
  edit db: State,
  period: Period,
  seen: Seen<Explanation>,
) {
  var month = access.month_to_change(db, user, period, :reconcile)
  check_still_proposed(month, seen.value)
  month.reject(seen.value, Decision(db, user, now))
  db.save(month)
}

// The explanation comes from the browser, so it may be out of date, or made up.
fn check_still_proposed(month: Month, explanation: Explanation) {
  month.check_free(explanation.lines)
  if month.has_rejected(explanation) {
    fail calls.invalid("Someone has just rejected that explanation.")
  }

  if not proposals.for_month(month).has(explanation) {
    fail calls.invalid("The month has changed, and the guide no longer proposes that.")
  }
}
