// The ways in which the guide tries to explain one line.
import ../share/explanations { Explanation, Kind }
import ../share/ledger { Line, Side }
import ../share/processor { Processor }
import ./clues { Names, add_struck, looks_alike }
import ./history { History }
import ./month { Month }
import ./payouts { Payer }
import ./sums { Sum }

// These are in order of likelihood, and `side` is where each starts. A "named" hunch needs the two
// descriptions to share a name.
pub table Hunch    | side: Side {
  named_amount     | :bank
  payout           | :bank
  split            | :books
  named_slip       | :bank
  amount           | :bank
  combined         | :bank
  slip             | :bank
  named_difference | :bank
  duplicate        | :books
  unrecorded       | :bank
  outstanding      | :books
}

// Amounts that differ are only compared within this many days. Equal ones may be any time apart.
const max_days_apart = 14

// What the hunches go by. None of it changes as proposals are made.
pub type Evidence {
  pub readonly history: read History,
  names: Names,
  own_names: Names,  // These leave out the names of processors.
  payers: List<Payer>,
}

pub fn Evidence.new(history: History, processors: [Processor]) -> Evidence {
  claim identical(result.history, history)

  lines = history.month.lines.values()
  names = Names(lines)
  own_names = if processors.is_empty() { copy names } else { Names(lines, leaving_out: processors) }
  Evidence { history, names, own_names, payers: payouts.payers(processors, lines) }
}

// Returns the best explanation of this sort that hasn't been rejected. `free` has the lines that
// are in no match, and in nothing that's been `proposed`.
pub fn Hunch.follow(
  self,
  line: Line,
  free: [Line],
  proposed: [Explanation],
  evidence: Evidence,
) -> Explanation? {
  proved require line.side == @side
  claim if result is some(found) { not evidence.history.has_rejected(found) }
  claim if result is some(found) {
    every part in found.lines {
      part == line or (found.kind != :outstanding and part.side != @side and free.has(part))
    }
  }

  claim if result?.kind == :outstanding { @side == :books }
  claim if @takes_any_line(evidence.history.month) { result is some(found) and found.has(line.id) }

  history = evidence.history
  match self {
    :payout => payouts.find(line, free, history, evidence.payers)
    :combined => {
      parts = nearest_opposites(line, free, entry => {
        could_be_part(entry, line) and entry.amount.abs() < line.amount.abs()
      })

      Sum.combined.find(line, parts, history)
    }
    :split => {
      parts = nearest_opposites(line, free, part => {
        could_be_part(part, line) and evidence.names.are_shared(part, line)
      })

      Sum.split.find(line, parts, history)
    }
    :duplicate => if is_duplicate(line, free, proposed, evidence) {
      history.offer(:duplicate, [line])
    } else {
      none
    }
    :unrecorded => history.offer(:unrecorded, [line])
    :outstanding => history.offer(:outstanding, [line])
    else => @pair(line, free, evidence)
  }
}

// The last hunch for each side explains whatever is left, unless someone has rejected that.
pub spec fn Hunch.takes_any_line(self, month: Month) -> Bool {
  self is :unrecorded | :outstanding and month.rejections.is_empty()
}

fn could_be_part(part: Line, whole: Line) -> Bool {
  (part.amount < 0) == (whole.amount < 0) and whole.days_from(part) <= max_days_apart
}

// The lines on the other side that fit, with the nearest in date first.
fn nearest_opposites(line: Line, free: [Line], fits: fn(Line) -> Bool) -> List<Line> {
  claim every other in result { other.side != line.side and free.has(other) }

  free
    .filter(other => other.side != line.side and fits(other))
    .sorted_by(other => line.days_from(other))
}

// ## One line and one entry

fn Hunch.pair(self, line: Line, free: [Line], evidence: Evidence) -> Explanation? {
  claim if result is some(found) {
    found.kind != :outstanding
      and not evidence.history.has_rejected(found)
      and every part in found.lines { part == line or (part.side != line.side and free.has(part)) }
  }

  needs_name = self is :named_amount | :named_slip | :named_difference
  candidates = nearest_opposites(line, free, entry => {
    @kind_of_pair(line, entry) is not none
      and (not needs_name or evidence.names.are_shared(line, entry))
  })

  for entry in candidates {
    kind = @kind_of_pair(line, entry) else continue
    if evidence.history.offer(kind, [line, entry]) is some(found) { return found }
  }

  none
}

// A pair has one kind at most, so a rejected correction can't come back under another name.
fn Hunch.kind_of_pair(self, line: Line, entry: Line) -> Kind? {
  (bank, books) = (line.amount, entry.amount)
  if self is :named_amount | :amount {
    return if bank == books { :same_amount } else { none }
  }

  if line.days_from(entry) > max_days_apart { return none }
  if self is :named_slip | :slip { return clues.slip(bank, books) }
  if clues.is_small_difference(bank, books) and clues.slip(bank, books) is none {
    :small_difference
  } else {
    none
  }
}

// ## An entry by itself

// An entry is only a duplicate of one that stays in the books, or both might be struck out. Of two
// that are both free, the later is taken for the copy.
fn is_duplicate(entry: Line, free: [Line], proposed: [Explanation], evidence: Evidence) -> Bool {
  month = evidence.history.month

  // Every card sale names its processor, so that's no sign that one was entered twice.
  names = evidence.own_names
  if not month.lines.any((_, other) => looks_alike(entry, other, names)) { return false }

  free_ids = Set.of(free.map(line => line.id))
  var struck = month.struck_ids()
  for proposal in proposed { add_struck(edit struck, proposal) }
  month.lines.any((id, original) => {
    not struck.has(id)
      and ((original.date, id) < (entry.date, entry.id) or not free_ids.has(id))
      and looks_alike(entry, original, names)
  })
}
