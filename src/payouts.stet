// Finds the entries that a payment processor paid out together, less its fees.
import time
import ../share/explanations { Explanation }
import ../share/ledger { Line }
import ../share/money { Money }
import ../share/processor { Processor, keys_in }
import ./history { History }

const max_days_before = 14

// Among more entries than this, some three would add up to almost anything by chance.
const max_to_choose_from = 40

// A processor, with the ids of the month's lines that name it.
pub type Payer { pub readonly processor: Processor, named_in: Set<Int> }

pub fn payers(processors: [Processor], lines: [Line]) -> List<Payer> {
  if processors.is_empty() { return [] }

  described = lines.map(line => (line.id, keys_in(line.description)))
  processors.map(processor => {
    key = processor.key()
    naming = described.filter_map(((id, keys)) => if keys.has(key) { some(id) } else { none })
    Payer { processor, named_in: Set.of(naming) }
  })
}

// Returns the best payout that hasn't been rejected. `free` is in the order of dates, and then ids.
pub fn find(deposit: Line, free: [Line], history: History, payers: [Payer]) -> Explanation? {
  claim if result is some(found) { found.kind == :payout and not history.has_rejected(found) }
  claim if result is some(found) {
    every part in found.lines { part == deposit or is_candidate(part, deposit, free) }
  }

  if deposit.amount < 0 { return none }

  for payer in payers {
    if not payer.named_in.has(deposit.id) { continue }
    days = payer.candidates_by_day(deposit, free)
    found = payer.run_of_days(deposit, days, history) else payer.few(deposit, days, history)
    if found is not none { return found }
  }

  none
}

spec fn is_candidate(entry: Line, deposit: Line, free: [Line]) -> Bool {
  free.has(entry)
    and entry.side == :books
    and 0 <= time.days_between(entry.date, deposit.date) <= 14
}

// Gives the oldest day first, and leaves out those that have no candidate.
fn Payer.candidates_by_day(self, deposit: Line, free: [Line]) -> List<List<read Line>> {
  from free

  claim every day in result {
    every entry in day { is_candidate(entry, deposit, free) }
  }

  var days = List.filled_by(max_days_before + 1, _ => List<read Line>())
  for entry in free {
    if entry.side != :books or not @named_in.has(entry.id) { continue }
    age = time.days_between(entry.date, deposit.date)
    if 0 <= age <= max_days_before { days[max_days_before - age].push(entry) }
  }

  days.retain(day => not day.is_empty())
  days
}

fn Payer.net(self, entry: Line) -> Money { entry.amount - @processor.fee(entry.amount) }

fn Payer.offer(self, deposit: Line, entries: [Line], history: History) -> Explanation? {
  claim if result is some(found) {
    found.kind == :payout
      and not history.has_rejected(found)
      and every part in found.lines { part == deposit or entries.has(part) }
  }

  payout = Explanation(:payout, [deposit] + entries, @processor)
  if history.has_rejected(payout) { none } else { payout }
}

spec fn is_offer(
  found: Explanation,
  deposit: Line,
  days: [List<read Line>],
  history: History,
) -> Bool {
  found.kind == :payout
    and not history.has_rejected(found)
    and every part in found.lines { part == deposit or is_among(part, days) }
}

spec fn is_among(entry: Line, days: [List<read Line>]) -> Bool {
  any day in days {
    any other in day { other == entry }
  }
}

// ## All the candidates in a run of days

fn Payer.run_of_days(
  self,
  deposit: Line,
  days: [List<read Line>],
  history: History,
) -> Explanation? {
  claim if result is some(found) { is_offer(found, deposit, days, history) }

  nets = days.map(day => day.sum(entry => @net(entry)))
  for first in 0..days.size {
    for last in first..days.size {
      if nets[first..last + 1].sum() != deposit.amount { continue }
      entries = days[first..last + 1].flat_map(day => day.map(entry => copy entry))
      if @offer(deposit, entries, history) is some(found) { return found }
    }
  }

  none
}

// ## One, two or three of the nearest

fn Payer.few(self, deposit: Line, days: [List<read Line>], history: History) -> Explanation? {
  claim if result is some(found) { is_offer(found, deposit, days, history) }

  entries = history.without_spares(deposit, nearest(days))
  var choices = adding_up(entries.map(entry => @net(entry)), deposit.amount)
  choices.sort_by(choice => (choice.size, choice.map(at => entries[at].date), copy choice))
  for choice in choices {
    if @offer(deposit, choice.map(at => entries[at]), history) is some(found) { return found }
  }

  none
}

// Gives the oldest first. If there's only room for some of a day, they're the first to be typed.
fn nearest(days: [List<read Line>]) -> List<Line> {
  claim every entry in result { is_among(entry, days) }

  var entries = List<Line>()
  for day in reverse days {
    count = min(day.size, max_to_choose_from - entries.size)
    entries = day[..count].map(entry => copy entry) + entries
  }

  entries
}

// The positions of each one, two or three of the amounts that add up to the total.
fn adding_up(amounts: [Money], total: Money) -> List<List<Int>> {
  var found = List<List<Int>>()
  for k, c in amounts {
    if c == total { found.push([k]) }
    for j, b in amounts[..k] {
      rest = total - b - c
      if rest == 0 { found.push([j, k]) }
      for i, a in amounts[..j] {
        if a == rest { found.push([i, j, k]) }
      }
    }
  }

  found
}
