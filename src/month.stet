// One month's reconciliation. Other modules can only change it through the methods here, and each
// of those is proved to keep the claims on the type.
part month_closing
part month_matches

import calls
import time
import server/store
import ../share/balances { Balances }
import ../share/explanations { Explanation }
import ../share/ledger { Details, Line, Side }
import ../share/money { Money, dollars }
import ../share/periods { Period, title }
import ./decisions { Decision, Match, Rejection }
import ./history { History }
import ./obvious

// Each change saves the whole month, and the guide searches all of it.
const max_lines = 2_000

// How an entry read at some time.
data Reading { entry_id: Int, date: time.Date, description: Text, amount: Money }

fn Reading.new(entry_id: Int, line: Line) -> Reading {
  Reading { entry_id, date: line.date, description: line.description, amount: line.amount }
}

pub type Month {
  pub readonly period: Period,
  pub readonly lines: Map<Int, Line> = Map(),  // by id
  pub readonly balances: Balances? = none,
  pub readonly matches: List<Match> = [],
  pub readonly rejections: List<Rejection> = [],
  pub readonly closing: Decision? = none,
  pub readonly revision: Int = 0,  // This goes up each time that the month is saved.
  next_id: Int = 1,
  taken_back: Map<Int, Int> = Map(),   // By id, the `carried_from` of each copy that was removed.
  before_edits: Set<Reading> = Set(),  // For a rejection that knows its entry only by how it read.
}
  claim every id, line in @lines { line.id == id and id < @next_id }
  // A match's lines are the month's own, as they are now, so it stays balanced.
  claim every made in @matches {
    every line in made.explanation.lines { @lines.get(line.id) == line }
  }
  // No line is in two matches.
  // allow(slow-guard): a month has at most max_lines, and is only read from the server's own disk.
  claim every id, _ in @lines { @matches.count(made => made.explanation.has(id)) <= 1 }
  // Editing lines, carrying them and making the obvious pairs afresh never add, alter or drop a
  // match that a person made.
  claim every method except [accept, undo] { @made_by_people() == (old self).made_by_people() }

pub Month is store.Row

pub fn Month.new(period: Period) -> Month { Month { period } }

pub fn Month.count_revision(edit self) { @revision += 1 }

pub spec fn Month.is_revision_of(self, earlier: Month) -> Bool {
  identical(self, Month { ..earlier, revision: @revision })
}

pub fn Month.line(self, id: Int) -> Line {
  @lines.get(id) else fail calls.not_found("Someone has just deleted that line.")
}

pub fn Month.lines_by_date(self) -> List<Line> {
  @lines.values().sorted_by(line => (line.date, line.id))
}

pub fn Month.set_balances(edit self, printed: Balances?) { @balances = printed }

pub fn Month.add_line(edit self, side: Side, details: Details, carried_from: Int? = none) {
  claim identical(self, Month { ..old self, lines: @lines, next_id: @next_id })

  if @lines.size >= max_lines {
    fail calls.invalid("{title(@period)} can't hold more than {max_lines.with_commas()} lines.")
  }

  @check_date(side, details)
  @lines[@next_id] = Line(@next_id, side, details, carried_from)
  @next_id += 1
}

pub fn Month.change_line(edit self, id: Int, details: Details) {
  line = @line(id)
  @check_date(line.side, details)
  @release(line)
  @lines[id] = Line(id, line.side, details)
  if line.side == :books { @before_edits.add(Reading(id, line)) }
}

pub fn Month.once_read_like(self, entry_id: Int, other: Line) -> Bool {
  @before_edits.has(Reading(entry_id, other))
}

pub fn Month.remove_line(edit self, seen: Line) {
  @check_unchanged(seen)
  @release(seen)
  _ = @lines.swap_remove(seen.id)
}

// Adds copies of entries that are outstanding in the month before.
pub fn Month.add_carried(edit self, outstanding: Explanation) {
  claim identical(self, Month { ..old self, lines: @lines, next_id: @next_id })

  for entry in outstanding.lines { @add_line(:books, entry.details(), carried_from: entry.id) }
}

// Removes the copies of entries that are no longer outstanding in the month before.
pub fn Month.remove_carried(edit self, undone: Explanation) {
  claim identical(self, Month {
    ..old self,
    lines: @lines,
    matches: @matches,
    taken_back: @taken_back,
  })

  for line in @lines.values() {
    if line.carried_from is some(original_id) and undone.has(original_id) {
      @unpair(line)
      _ = @lines.swap_remove(line.id)
      @taken_back[line.id] = original_id
    }
  }
}

// For the id of each copy that has ever been carried here, its id in the month before.
pub fn Month.carried_ids(self) -> Map<Int, Int> {
  var found = @taken_back
  for id, line in @lines {
    if line.carried_from is some(original_id) { found[id] = original_id }
  }

  // In a month that was saved without `taken_back`, a rejection may be all that's left of a copy.
  for rejection in @rejections {
    for line in rejection.explanation.lines {
      if line.carried_from is some(original_id) { found[line.id] = original_id }
    }
  }

  found
}

fn Month.check_date(self, side: Side, details: Details) {
  if periods.date_problem(@period, side, details.date) is some(problem) {
    fail calls.invalid(problem)
  }
}

// A screen may be out of date, so a decision comes with each line as the person saw it.
fn Month.check_unchanged(self, seen: Line) {
  if @lines.get(seen.id) != seen {
    fail calls.invalid(
      "Someone has just changed or deleted “{seen.description}”. Have another look."
    )
  }
}
