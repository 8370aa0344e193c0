// Says whether an explanation has been rejected, in any month. A rejection is saved where it was
// made, and an entry gets a new id each time that it's carried. So the two are compared by where
// the entry was first typed.
part history_proofs

import ../share/explanations { Explanation, Kind }
import ../share/ledger { Line }
import ../share/money { Money }
import ../share/periods { Period }
import ./access
import ./links
import ./month { Month }
import ./origins { Place, are_distinct, are_traced, source, trace_all }
import ./repeating { is_same_line, month_number, origin, says_the_same, was_rejected }
import ./state { State }

// A month, with the others that its entries may have been in.
pub type History {
  pub readonly month: read Month,
  pub readonly others: [Month],
  origins: Map<Place, Place>,    // For each copy that a carry has made, where its entry was typed.
  visits: Set<(Place, Period)>,  // Each of those origins, with each month that it has reached.
}
  claim if are_distinct(@month, @others) { are_traced(@origins, @month, @others) }

pub fn History.new(month: Month, others: [Month]) -> History {
  claim identical(result.month, month) and identical(result.others, others)

  origins = trace_all(month, others)
  var visits = Set<(Place, Period)>()
  for place, typed in origins { visits.add((typed, place.period)) }
  History { month, others, origins, visits }
}

// `explanation` is of the month's own lines.
pub fn History.has_rejected(self, explanation: Explanation) -> Bool {
  claim every rejection in @month.rejections {
    if explanation == rejection.explanation { result }
  }

  claim every other in @others {
    if @strikes_out_kept(other, explanation) { result }
  }

  // With no rejection of a kind that this one repeats, nothing is held back.
  claim if result {
    has_rejected_a(@month, explanation.kind)
      or (not explanation.speaks_of_statement()
        and any other in @others { has_rejected_a(other, explanation.kind) })
  }

  @was_rejected_in(@month, explanation)
    or (not explanation.speaks_of_statement()
      and @others.any(other => @was_rejected_in(other, explanation)))
}

// Of parts that have the same amount, and that no rejection tells apart, this keeps the first
// three. That's all that a sum of up to three can use, and one rejection may rule out thousands of
// sums.
pub fn History.without_spares(self, whole: Line, parts: [Line]) -> List<Line> {
  claim every part in result { parts.has(part) }

  if parts.size <= 3 { return parts }

  var rejected = List<Line>()
  for rejection in @month.rejections {
    lines = rejection.explanation.lines
    if 2 <= lines.size <= 4 and lines.any(line => @covers(@month.period, line, whole)) {
      rejected.extend(lines)
    }
  }

  var kept = List<Line>(), counts = Map<(Money, List<Bool>), Int>()
  for part in parts {
    covered = rejected.map(line => @covers(@month.period, line, part))
    edit count = counts.get_or_insert((part.amount, covered), 0)
    count += 1
    if count <= 3 { kept.push(part) }
  }

  kept
}

spec fn has_rejected_a(month: Month, kind: Kind) -> Bool {
  any rejection in month.rejections { kind.repeats(rejection.explanation.kind) }
}

// Whether this says "Entered twice" of an entry, though `month` rejected taking that entry out.
pub spec fn History.strikes_out_kept(self, month: Month, explanation: Explanation) -> Bool {
  any rejection in month.rejections {
    explanation.kind == :duplicate
      and rejection.explanation.kind is :duplicate | :by_hand
      and explanation.lines is [entry]
      and rejection.explanation.lines is [kept]
      and entry.side == :books
      and @origin(@month.period, entry) == @origin(month.period, kept)
  }
}

fn History.was_rejected_in(self, month: Month, explanation: Explanation) -> Bool {
  claim if @strikes_out_kept(month, explanation) { result }

  month.rejections.any(rejection => {
    explanation.repeats(
      rejection.explanation,
      (line, rejected) => @covers(month.period, rejected, line),
    )
  })
}

// Whether what was said of `rejected` in `period` goes for `line` too. Editing a line doesn't make
// a new one, and nor does deleting the line and typing it again.
fn History.covers(self, period: Period, rejected: Line, line: Line) -> Bool {
  (ours, theirs) = (@origin(@month.period, line), @origin(period, rejected))
  if ours == theirs { return true }

  // A line that has been edited is another line, unless it's all that's left of the rejected one.
  was_alike =
    line.side == rejected.side and @month_of(ours.period)?.once_read_like(ours.id, rejected) == true
  is_alike = line.reads_like(rejected)
    or (was_alike and @month_of(theirs.period)?.still_has(theirs.id) != true)
  if is_alike and (ours.period == period or @visits.has((ours, period))) { return true }
  if ours.period == theirs.period {
    typed_in = @month_of(ours.period) else return false
    return typed_in.first_id(ours.id) == typed_in.first_id(theirs.id)
      or (is_alike and @is_gone(theirs))
  }

  // A month that was saved without `taken_back` breaks the trail, which then ends at a copy that's
  // gone. Its entry was typed in an earlier month, and can only be known by how it read.
  ours.period < theirs.period < period and @is_gone(theirs) and (is_alike or was_alike)
}

fn History.is_gone(self, place: Place) -> Bool {
  @month_of(place.period) is some(month) and not month.lines.has(place.id)
}

fn History.month_of(self, period: Period) -> read Month? {
  if period == @month.period { return @month }
  @others.first_where(other => other.period == period)
}

fn History.origin(self, period: Period, line: Line) -> Place {
  place = Place { period, id: line.id }
  @origins.get(place) else place
}
