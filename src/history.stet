// Says whether an explanation has been rejected, in any month. A rejection is saved where it was
// made, and an entry gets a new id each time that it's carried. So the two are compared by where
// the entry was first typed.
part history_proofs

import ../share/explanations { Explanation, Kind }
import ../share/ledger { Line }
import ../share/periods { Period }
import ../share/processor { Processor }
import ./access
import ./links
import ./month { Month }
import ./origins { Place, are_distinct, are_traced, source, trace_all }
import ./repeating { is_same_line, month_number, origin, says_the_same, was_rejected }
import ./state { State }

// A month, with the others that its entries may have been in.
pub type History {
  pub readonly month: read Month,
  pub readonly others: [Month],
  origins: Map<Place, Place>,    // For each copy that a carry has made, where its entry was typed.
  visits: Set<(Place, Period)>,  // Each of those origins, with each month that it has reached.
}
  claim if are_distinct(@month, @others) { are_traced(@origins, @month, @others) }

pub fn History.new(month: Month, others: [Month]) -> History {
  claim identical(result.month, month) and identical(result.others, others)

  origins = trace_all(month, others)
  var visits = Set<(Place, Period)>()
  for place, typed in origins { visits.add((typed, place.period)) }
  History { month, others, origins, visits }
}

// `explanation` is of the month's own lines.
pub fn History.has_rejected(self, explanation: Explanation) -> Bool {
  claim every rejection in @month.rejections {
    if explanation == rejection.explanation { result }
  }

  claim every other in @others {
    if @strikes_out_kept(other, explanation) { result }
  }

  // With no rejection of a kind that this one repeats, nothing is held back.
  claim if result {
    has_rejected_a(@month, explanation.kind)
      or (not explanation.speaks_of_statement()
        and any other in @others { has_rejected_a(other, explanation.kind) })
  }

  @was_rejected_in(@month, explanation)
    or (not explanation.speaks_of_statement()
      and @others.any(other => @was_rejected_in(other, explanation)))
}

// Explains the lines in this way, unless that has been rejected. Each hunch's answer comes from
// here.
pub fn History.offer(
  self,
  kind: Kind,
  lines: [Line],
  processor: Processor? = none,
) -> Explanation? {
  claim if result is some(found) { @is_offer(found, kind, part => lines.has(part)) }
  claim if @month.rejections.is_empty()
      and lines is [line]
      and (kind == :outstanding or line.side == :bank) {
    result is some(found) and found.has(line.id)
  }

  explanation = Explanation(kind, lines, processor)
  if @has_rejected(explanation) { none } else { explanation }
}

pub spec fn History.is_offer(
  self,
  found: Explanation,
  kind: Kind,
  may_have: fn(Line) -> Bool,
) -> Bool {
  found.kind == kind and not @has_rejected(found) and every part in found.lines { may_have(part) }
}

spec fn has_rejected_a(month: Month, kind: Kind) -> Bool {
  any rejection in month.rejections { kind.repeats(rejection.explanation.kind) }
}

// Whether this says "Entered twice" of an entry, though `month` rejected taking that entry out.
pub spec fn History.strikes_out_kept(self, month: Month, explanation: Explanation) -> Bool {
  any rejection in month.rejections {
    explanation.kind == :duplicate
      and rejection.explanation.kind is :duplicate | :by_hand
      and explanation.lines is [entry]
      and rejection.explanation.lines is [kept]
      and entry.side == :books
      and @origin(@month.period, entry) == @origin(month.period, kept)
  }
}

fn History.was_rejected_in(self, month: Month, explanation: Explanation) -> Bool {
  claim if @strikes_out_kept(month, explanation) { result }

  month.rejections.any(rejection => {
    explanation.repeats(
      rejection.explanation,
      (line, rejected) => @covers(month.period, rejected, line),
    )
  })
}

// ## Which lines a rejection covers

// A line as it stands in one month, and where it was first typed.
data Traced { line: read Line, period: Period, origin: Place }

// Whether what was said of `rejected` in `period` goes for `line` too.
pub fn History.covers(self, period: Period, rejected: Line, line: Line) -> Bool {
  ours = Traced { line, period: @month.period, origin: @origin(@month.period, line) }
  theirs = Traced { line: rejected, period, origin: @origin(period, rejected) }
  @are_one_line(ours.origin, theirs.origin)
    or @is_twin(ours, theirs)
    or @is_earlier_twin(ours, theirs)
}

// Carrying or editing a line doesn't make a new one, and nor does typing it again in its own month.
fn History.are_one_line(self, a: Place, b: Place) -> Bool {
  a == b
    or (a.period == b.period
      and @month_of(a.period) is some(month)
      and month.first_id(a.id) == month.first_id(b.id))
}

// Nobody can tell apart two lines that read the same, if one has been where the other was rejected,
// or is left where the other was deleted. An edit tells them apart, unless the edited line is all
// that's left of the two.
fn History.is_twin(self, ours: Traced, rejected: Traced) -> Bool {
  (ours.line.reads_like(rejected.line)
      or (@read_like_before_edit(ours, rejected) and not @still_has(rejected.origin)))
    and (@has_been_in(ours, rejected.period)
      or (ours.origin.period == rejected.origin.period and @is_gone(rejected.origin)))
}

// If the rejected entry had been carried, and is gone from the month that it's traced to, this
// covers an earlier month's entry that reads the same, or ever did. An early build didn't record
// undone carries, so that may be the very entry. But one that was typed there and then deleted
// looks no different, so the rule holds in new data too.
fn History.is_earlier_twin(self, ours: Traced, rejected: Traced) -> Bool {
  ours.origin.period < rejected.origin.period < rejected.period
    and @is_gone(rejected.origin)
    and (ours.line.reads_like(rejected.line) or @read_like_before_edit(ours, rejected))
}

fn History.read_like_before_edit(self, ours: Traced, rejected: Traced) -> Bool {
  ours.line.side == rejected.line.side
    and @month_of(ours.origin.period) is some(month)
    and month.once_read_like(ours.origin.id, rejected.line)
}

fn History.has_been_in(self, ours: Traced, period: Period) -> Bool {
  ours.origin.period == period or @visits.has((ours.origin, period))
}

// A line that was deleted and typed again is gone from its place, though its month still has it.
fn History.is_gone(self, place: Place) -> Bool {
  @month_of(place.period) is some(month) and not month.lines.has(place.id)
}

fn History.still_has(self, place: Place) -> Bool {
  @month_of(place.period) is some(month) and month.still_has(place.id)
}

fn History.month_of(self, period: Period) -> read Month? {
  if period == @month.period { return @month }
  @others.first_where(other => other.period == period)
}

fn History.origin(self, period: Period, line: Line) -> Place {
  place = Place { period, id: line.id }
  @origins.get(place) else place
}
