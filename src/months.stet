// Listing the months, reading one, and starting one.
import calls
import time
import server/backend { Now, User }
import ../share/ledger { Line }
import ../share/periods { Period, title }
import ./access
import ./month { Month }
import ./state { State }

pub data Summary { key period: Period }

// Gives the newest first.
export query list(user: User, db: State) -> List<Summary> {
  access.all_months(db, user).map(month => Summary { period: month.period }).reversed()
}

// Everything that a month's screens show.
pub data Sheet { period: Period, lines: List<Line>, may_reconcile: Bool }

export query sheet(user: User, db: State, period: Period) -> Sheet {
  month = access.month(db, user, period)
  Sheet { period, lines: month.lines_by_date(), may_reconcile: access.may(user, :reconcile) }
}

export query may_start(user: User) -> Bool { access.may(user, :reconcile) }

export mutation start(user: User, now: Now, edit db: State, period: Period) {
  access.permit(user, :reconcile)
  if db.months.has(period) {
    fail calls.invalid("{title(period)} has already been started.")
  }

  check_has_begun(period, now)
  db.save(Month(period))
}

pub fn check_has_begun(period: Period, now: Moment) {
  if period.first_day() > time.date(now) { fail calls.invalid("{title(period)} hasn't begun yet.") }
}
