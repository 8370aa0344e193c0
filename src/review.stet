// What a founder does: send a correction back, or close the month.
import calls { Seen }
import time
import server/backend { Now, User }
import ../share/explanations { Explanation }
import ../share/periods { Period, title }
import ./access
import ./carrying
import ./decisions { Decision, Note }
import ./month { Month }
import ./repeating { has_recorded }
import ./roles { Role }
import ./state { State }

// Undoes a match and rejects its explanation, with a note for the bookkeeper.
export mutation send_back(
  user: User,
  now: Now,
  edit db: State,
  period: Period,
  seen: Explanation,
  note: Note,
) {
  claim if succeeds {
    user.role >= Role.founder.rank() and has_recorded(db, period, seen)
  }

  claim if succeeds { db.only_revises(old db) }

  var month = access.month_to_change(db, user, period, :sign_off)
  if note.is_blank() {
    fail calls.invalid("Tell the bookkeeper what's wrong.", field: "note")
  }

  _ = month.undo(seen)
  month.reject(seen, Decision(db, user, now, note))
  month.drop_rejected_pairs(access.months_around(db, user, month))
  carrying.save_undone(edit db, user, month, seen)
}

// Says why the month can't be closed yet. It's empty if it can be.
export query obstacles(user: User, now: Now, db: State, period: Period) -> List<Text> {
  find_obstacles(db, user, access.month(db, user, period), now)
}

// `revision` is the one that the founder was shown, so they can't sign for a correction unread.
export mutation close(user: User, now: Now, edit db: State, period: Period, revision: Seen<Int>) {
  // A close is accepted just when all of this is true.
  claim succeeds
    == (user.role >= Role.founder.rank()
      and (old db).saved(period) is some(reviewed)
      and reviewed.revision == revision.value
      and reviewed.closing is none
      and is_ready(old db, reviewed, now))

  var month = access.month_to_change(db, user, period, :sign_off)
  revision.check_unchanged(
    month.revision,
    "The month has changed since you reviewed it. Have another look.",
  )
  if find_obstacles(db, user, month, now).first() is some(obstacle) { fail calls.invalid(obstacle) }

  month.close(Decision(db, user, now))
  db.save(month)
}

// The month is finished and has begun, and each earlier one is closed or has no lines.
spec fn is_ready(db: State, month: Month, now: Moment) -> Bool {
  month.is_finished() and month.period.first_day() <= time.date(now) and every period: Period {
    if period < month.period and db.saved(period) is some(earlier) {
      earlier.closing is not none or earlier.lines.size == 0
    }
  }
}

fn find_obstacles(db: State, user: User, month: Month, now: Moment) -> List<Text> {
  claim succeeds == access.may(user, :read)
  claim if succeeds { result.is_empty() == is_ready(db, month, now) }

  var found = month.loose_ends()
  if periods.not_begun(month.period, now) is some(problem) { found.push(problem) }

  // An earlier month may yet carry an entry into this one.
  months = access.all_months(db, user)
  spec was_clear = found.is_empty()
  for at, other in months {
    invariant found.is_empty()
      == (was_clear and every done in months[..at] {
        done.period >= month.period or done.is_closed() or done.lines.is_empty()
      })

    if other.period < month.period and not other.is_closed() and not other.lines.is_empty() {
      found.push("{title(other.period)} has to be closed first.")
    }
  }

  found
}
