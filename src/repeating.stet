// What "a rejected explanation is never offered again, in any month" means. This looks at every
// saved month, and never runs. history.stet is proved to refuse all that it does.
import ../share/explanations { Explanation }
import ../share/ledger { Line }
import ../share/periods { Period }
import ./history { is_typed_after_its_date }
import ./origins { Place }
import ./state { State }

// Whether an explanation of lines in `period` repeats a rejection in any month.
pub spec fn was_rejected(db: State, period: Period, explanation: Explanation) -> Bool {
  opaque

  any when: Period {
    db.saved(when) is some(month) and any rejection in month.rejections {
      says_the_same(db, period, explanation, when, rejection.explanation)
    }
  }
}

pub spec fn has_recorded(db: State, period: Period, explanation: Explanation) -> Bool {
  db.saved(period) is some(month)
    and any rejection in month.rejections { rejection.explanation == explanation }
}

// A `was_rejected` that was never true would pass every other claim.
pub proof fn recorded_is_rejected(db: State, period: Period, explanation: Explanation) {
  require db.is_valid() and has_recorded(db, period, explanation)
  require every line in explanation.lines { db.saved(period)?.lines.get(line.id) == line }
  claim was_rejected(db, period, explanation)

  prove every line in explanation.lines { is_same_line(db, period, line, period, line) } by {
    is_typed_after_its_date(db, period, line)
  }
}

// "Not cleared yet" is new in each month, and a statement line never leaves its own. A payout
// says the same as any other kind of the same lines, whatever its processor. A match by hand says
// the same as whatever else settles those lines, which a carry doesn't.
pub spec fn says_the_same(
  db: State,
  period: Period,
  ours: Explanation,
  when: Period,
  theirs: Explanation,
) -> Bool {
  (period == when
      or (ours.kind != :outstanding and every line in ours.lines { line.side == :books }))
    and (ours.kind == theirs.kind
      or ours.kind == :payout
      or theirs.kind == :payout
      or (theirs.kind == :by_hand and ours.kind != :outstanding))
    and ours.lines.size == theirs.lines.size
    and (every a in ours.lines {
      any b in theirs.lines { is_same_line(db, period, a, when, b) }
    })
    and every b in theirs.lines {
      any a in ours.lines { is_same_line(db, period, a, when, b) }
    }
}

// The two were first typed as one line, however it has since been carried, edited or typed again.
// Or the rejected one has been deleted, and the other was typed in its month and reads the same.
// If nothing has taken the rejected one's place, it's enough that the other read so before an edit.
pub spec fn is_same_line(
  db: State,
  period: Period,
  line: Line,
  when: Period,
  rejected: Line,
) -> Bool {
  opaque

  ours = origin(db, Place { period, id: line.id })
  theirs = origin(db, Place { period: when, id: rejected.id })
  if ours.period != theirs.period { return false }

  typed_in = db.saved(ours.period) else return false
  if typed_in.first_id(ours.id) == typed_in.first_id(theirs.id) { return true }
  if line.side != rejected.side or typed_in.lines.has(theirs.id) { return false }

  is_replaced = any id, _ in typed_in.lines {
    typed_in.first_id(id) == typed_in.first_id(theirs.id)
  }

  line.details() == rejected.details()
    or (not is_replaced and typed_in.once_read_like(ours.id, rejected))
}

// Follows a line back through its carries, to where it was typed.
pub spec fn origin(db: State, place: Place) -> Place {
  decreases month_number(place.period)
  claim result.period <= place.period

  id = db.saved(place.period)?.came_from(place.id) else return place
  period = place.period.plus_months(-1) else return place
  origin(db, Place { period, id })
}

pub spec fn month_number(period: Period) -> Int { period.year * 12 + period.month }
