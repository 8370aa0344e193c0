// Finds the entries that a payment processor paid out together, less its fees.
import time
import ../share/explanations { Explanation }
import ../share/ledger { Line }
import ../share/processor { Processor, keys_in }
import ./history { History }
import ./sums { Sum, max_candidates }

const max_days_before = 14

// A processor, with the ids of the month's lines that name it.
pub type Payer { pub readonly processor: Processor, named_in: Set<Int> }

pub fn payers(processors: [Processor], lines: [Line]) -> List<Payer> {
  if processors.is_empty() { return [] }

  described = lines.map(line => (line.id, keys_in(line.description)))
  processors.map(processor => {
    key = processor.key()
    naming = described.filter_map(((id, keys)) => if keys.has(key) { some(id) } else { none })
    Payer { processor, named_in: Set.of(naming) }
  })
}

// Returns the best payout that hasn't been rejected. `free` is in the order of dates, and then ids.
pub fn find(deposit: Line, free: [Line], history: History, payers: [Payer]) -> Explanation? {
  claim if result is some(found) { found.kind == :payout and not history.has_rejected(found) }
  claim if result is some(found) {
    every part in found.lines { part == deposit or is_candidate(part, deposit, free) }
  }

  if deposit.amount < 0 { return none }

  for payer in payers {
    if not payer.named_in.has(deposit.id) { continue }
    days = payer.candidates_by_day(deposit, free)
    found = payer.run_of_days(deposit, days, history)
      else Sum.payout.find(deposit, nearest(days), history, payer.processor)
    if found is not none { return found }
  }

  none
}

spec fn is_candidate(entry: Line, deposit: Line, free: [Line]) -> Bool {
  free.has(entry)
    and entry.side == :books
    and 0 <= time.days_between(entry.date, deposit.date) <= 14
}

// Gives the oldest day first, and leaves out those that have no candidate.
fn Payer.candidates_by_day(self, deposit: Line, free: [Line]) -> List<List<read Line>> {
  from free

  claim every day in result {
    every entry in day { is_candidate(entry, deposit, free) }
  }

  var days = List.filled_by(max_days_before + 1, _ => List<read Line>())
  for entry in free {
    if entry.side != :books or not @named_in.has(entry.id) { continue }
    age = time.days_between(entry.date, deposit.date)
    if 0 <= age <= max_days_before { days[max_days_before - age].push(entry) }
  }

  days.retain(day => not day.is_empty())
  days
}

spec fn is_among(entry: Line, days: [List<read Line>]) -> Bool {
  any day in days {
    any other in day { other == entry }
  }
}

// Tries all the candidates in each run of days, from the one that starts earliest, and is shortest.
fn Payer.run_of_days(
  self,
  deposit: Line,
  days: [List<read Line>],
  history: History,
) -> Explanation? {
  claim if result is some(found) {
    history.is_offer(found, :payout, part => part == deposit or is_among(part, days))
  }

  nets = days.map(day => day.sum(entry => @processor.net(entry.amount)))
  for first in 0..days.size {
    for last in first..days.size {
      if nets[first..last + 1].sum() != deposit.amount { continue }
      entries = days[first..last + 1].flat_map(day => day.map(entry => copy entry))
      if history.offer(:payout, [deposit] + entries, @processor) is some(found) { return found }
    }
  }

  none
}

// The entries that a sum may choose from, with the oldest first. If there's only room for some of a
// day, they're the first to be typed.
fn nearest(days: [List<read Line>]) -> List<Line> {
  claim every entry in result { is_among(entry, days) }

  var entries = List<Line>()
  for day in reverse days {
    count = min(day.size, max_candidates - entries.size)
    entries = day[..count].map(entry => copy entry) + entries
  }

  entries
}
