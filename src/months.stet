// Listing the months, reading one, and starting one.
import calls
import server/backend { Now, User }
import ../share/balances { Balances }
import ../share/explanations { Explanation }
import ../share/ledger { Line }
import ../share/money { Money, dollars }
import ../share/periods { Period, title }
import ./access
import ./decisions { Decision }
import ./month { Month }
import ./state { State }

// Every line's amount, without its sign, is in just one of the three sums.
pub data Summary {
  key period: Period,
  paired: Money,
  explained: Money,
  unexplained: Money,
  line_count: Int,
  unmatched_count: Int,
  is_closed: Bool,
}

fn Summary.new(month: Month) -> Summary {
  Summary {
    period: month.period,
    paired: month.matches.sum(made => if made.decision is none {
      made.explanation.explains()
    } else {
      0
    }),
    explained: month.matches.sum(made => if made.decision is none {
      0
    } else {
      made.explanation.explains()
    }),
    unexplained: month.unexplained(),
    line_count: month.lines.size,
    unmatched_count: month.unmatched().size,
    is_closed: month.is_closed(),
  }
}

// Gives the newest first.
export query list(user: User, db: State) -> List<Summary> {
  access.all_months(db, user).map(month => Summary(month)).reversed()
}

// Who decided something, when and why. They chose the name, so never show it without the address.
pub data Signature { name: Text, address: Text, at: Moment, note: Text }

fn Signature.new(db: State, decision: Decision) -> Signature {
  address =
    db.addresses.get(decision.user_id) else panic("an account that decides is never removed")
  Signature { name: decision.name, address, at: decision.at, note: decision.note }
}

// A match or a rejection. Nobody has signed an obvious pair.
pub data Verdict { explanation: Explanation, signature: Signature? }

// Everything that a month's screens show, but for the proposals.
pub data Sheet {
  period: Period,
  revision: Int,
  summary: Summary,
  balances: Balances?,
  opening_warning: Text?,
  lines: List<Line>,
  unmatched_ids: Set<Int>,
  matches: List<Verdict>,
  rejections: List<Verdict>,
  closed_by: Signature?,
  may_reconcile: Bool,
  may_sign_off: Bool,
}

export query sheet(user: User, db: State, period: Period) -> Sheet {
  claim if succeeds {
    (result.opening_warning is not none) == opens_elsewhere(db, period)
  }

  month = access.month(db, user, period)
  Sheet {
    period,
    revision: month.revision,
    summary: Summary(month),
    balances: month.balances,
    opening_warning: opening_warning(db, user, month),
    lines: month.lines_by_date(),
    unmatched_ids: Set.of(month.unmatched().map(line => line.id)),
    matches: month.matches.map(made => Verdict {
      explanation: made.explanation,
      signature: made.decision.map(decision => Signature(db, decision)),
    }),
    rejections: month.rejections.map(rejection => Verdict {
      explanation: rejection.explanation,
      signature: Signature(db, rejection.decision),
    }),
    closed_by: month.closing.map(decision => Signature(db, decision)),
    may_reconcile: not month.is_closed() and access.may(user, :reconcile),
    may_sign_off: not month.is_closed() and access.may(user, :sign_off),
  }
}

// The month is open, and doesn't begin at the balance that the calendar month before ended at.
spec fn opens_elsewhere(db: State, period: Period) -> Bool {
  db.saved(period) is some(month)
    and month.closing is none
    and month.balances is some(own)
    and period.plus_months(-1) is some(previous)
    and db.saved(previous)?.balances is some(earlier)
    and own.opening != earlier.closing
}

// This doesn't stop a close, since the earlier month may be the wrong one, and closed already.
fn opening_warning(db: State, user: User, month: Month) -> Text? {
  if month.is_closed() { return none }

  opening = (try month.balances).opening
  previous = try month.period.plus_months(-1)
  closing = (try access.find_month(db, user, previous)?.balances).closing
  if opening == closing { return none }

  gap = dollars((opening - closing).abs())
  "This month opens at {dollars(opening)}, but {title(previous)}'s closing balance is {dollars(closing)}. They're {gap} apart."
}

export query may_start(user: User) -> Bool { access.may(user, :reconcile) }

export mutation start(user: User, now: Now, edit db: State, period: Period) {
  access.permit(user, :reconcile)
  if db.months.has(period) {
    fail calls.invalid("{title(period)} has already been started.")
  }

  if periods.not_begun(period, now) is some(problem) { fail calls.invalid(problem) }
  db.save(Month(period))
}
