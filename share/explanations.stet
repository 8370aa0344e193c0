// An explanation says why some lines belong together, and what makes them balance.
import time
import ./ledger { Line, total }
import ./money { Money }
import ./processor { Processor }

pub table Kind     | title: Str {
  same_amount      | "Same amount"
  swapped_digits   | "Swapped digits"
  reversed_sign    | "Reversed sign"
  slipped_decimal  | "Slipped decimal point"
  combined         | "Banked together"
  small_difference | "Fee or rounding"
  duplicate        | "Entered twice"
  unrecorded       | "Missing from the books"
  outstanding      | "Not cleared yet"
  by_hand          | "Matched by hand"
  split            | "Split by the bank"
  payout           | "Payout less fees"
}

// Whether rejecting one kind rejects this one too, for the same lines. If a payout were apart from
// the rest, adding or removing a processor would bring a rejection back under another name.
pub fn Kind.repeats(self, rejected: Kind) -> Bool {
  // A match by hand may be anything that the guide has a name for, except a carry.
  if rejected == :by_hand { return self != :outstanding }
  self == rejected or self == :payout or rejected == :payout
}

// One that doesn't balance to the cent can't be made, sent or saved. Its lines are in the order of
// their ids, so none counts twice. Nor can a payout whose correction isn't its fees.
pub data Explanation {
  kind: Kind,
  lines: List<Line>,
  correction: Money,
  processor: Processor? = none,  // A payout has its own copy, which no later change can reach.
}
  where not lines.is_empty()
    and (every i in 1..lines.size { lines[i - 1].id < lines[i].id })
    and total(lines, :bank) - total(lines, :books) == correction
    and match processor {
      some(charging) => kind == :payout and correction == -charging.fees(lines)
      none => kind != :payout
    }

// No line may be chosen twice.
pub fn Explanation.new(kind: Kind, chosen: [Line], processor: Processor? = none) -> Explanation {
  lines = chosen.sorted_by(line => line.id)
  Explanation { kind, correction: total(lines, :bank) - total(lines, :books), lines, processor }
}

pub fn Explanation.has(self, line_id: Int) -> Bool {
  claim result == (any line in @lines { line.id == line_id })

  @lines.any(line => line.id == line_id)
}

// No line is in two matches or two proposals, so this tells either kind apart.
pub fn Explanation.id(self) -> Int { @lines[0].id }

// It takes the bank's date, if it has one.
pub fn Explanation.date(self) -> time.Date {
  @lines.first_where(line => line.side == :bank)?.date else @lines[0].date
}

// How far the unexplained amount falls when this is accepted.
pub fn Explanation.explains(self) -> Money { @lines.sum(line => line.amount.abs()) }

// An outstanding entry is right as it stands, and only has to wait.
pub fn Explanation.corrects_books(self) -> Bool { @correction != 0 and @kind != :outstanding }

pub spec fn Explanation.carries_only_entries(self) -> Bool {
  @kind != :outstanding or every line in @lines { line.side == :books }
}

// A payout counts even if its fees come to nothing.
pub fn Explanation.needs_posting(self) -> Bool { @corrects_books() or @kind == :payout }

// A match by hand could hide something even with no correction, so a founder is shown those too.
pub fn Explanation.needs_review(self) -> Bool { @needs_posting() or @kind == :by_hand }

// Such an explanation belongs to one month. Any other is about entries, wherever they're carried.
pub fn Explanation.speaks_of_statement(self) -> Bool {
  @kind == :outstanding or @lines.any(line => line.side == :bank)
}

// Whether this says what the other, rejected one did, of the same lines. `is_same` is given one of
// this explanation's lines, and then one of the other's.
pub fn Explanation.repeats(self, other: Explanation, is_same: fn(Line, Line) -> Bool) -> Bool {
  @kind.repeats(other.kind)
    and @lines.size == other.lines.size
    and are_among(@lines, other.lines, (ours, theirs) => is_same(ours, theirs))
    and are_among(other.lines, @lines, (theirs, ours) => is_same(ours, theirs))
}

// A payout may have a month's worth of lines. Both lists are usually in much the same order, so
// each search starts where the last one ended.
fn are_among(lines: [Line], others: [Line], is_same: fn(Line, Line) -> Bool) -> Bool {
  claim result == (every line in lines {
    any other in others { is_same(line, other) }
  })

  var start = 0
  for line in lines {
    if others[start..].find_where(other => is_same(line, other)) is some(skipped) {
      start += skipped
    } else {
      start = others[..start].find_where(other => is_same(line, other)) else return false
    }
  }

  true
}
