// One month's reconciliation. Other modules can only change it through the methods here, and each
// of those is proved to keep the claims on the type.
part month_carries
part month_closing
part month_matches
part month_retyping
part month_trail

import calls
import time
import xxh
import server/store
import ../share/balances { Balances }
import ../share/explanations { Explanation, Kind }
import ../share/ledger { Details, Line, Side }
import ../share/money { Money, dollars }
import ../share/periods { Period, title }
import ./clues { Names, add_struck, looks_alike }
import ./decisions { Decision, Match, Rejection }
import ./history { History }
import ./obvious
import ./state

// Each change saves the whole month, and the guide searches all of it.
const max_lines = 2_000

// How a line read at some time.
data Reading { entry_id: Int, date: time.Date, description: Text, amount: Money }

fn Reading.new(entry_id: Int, line: Line) -> Reading {
  Reading { entry_id, date: line.date, description: line.description, amount: line.amount }
}

pub type Month {
  pub readonly period: Period,
  pub readonly lines: Map<Int, Line> = Map(),  // by id
  pub readonly balances: Balances? = none,
  pub readonly matches: List<Match> = [],
  pub readonly rejections: List<Rejection> = [],
  pub readonly closing: Decision? = none,
  pub readonly revision: Int = 0,  // This goes up each time that the month is saved.
  next_id: Int = 1,
  taken_back: Map<Int, Int> = Map(),      // By id, each removed copy's `carried_from`.
  before_edits: Set<Reading> = Set(),     // For a rejection whose own line can't be found.
  deletions: Map<Int, Deletion> = Map(),  // By first id, the lines that haven't been typed again.
  first_ids: Map<Int, Int> = Map(),       // By id, for the lines that have.
}
  claim every id, line in @lines { line.id == id and id < @next_id }
  // A match's lines are the month's own, as they are now, so it stays balanced.
  claim every made in @matches {
    every line in made.explanation.lines { @lines.get(line.id) == line }
  }
  // No line is in two matches.
  // allow(slow-guard): a month has at most max_lines, and is only read from the server's own disk.
  claim every id, _ in @lines { @matches.count(made => made.explanation.has(id)) <= 1 }
  // Editing lines, carrying them and making the obvious pairs afresh never add, alter or drop a
  // match that a person made.
  claim every method except [accept, undo] { @made_by_people() == (old self).made_by_people() }
  // Nothing but a carry, or undoing one, touches an outstanding entry or a copy.
  claim every method except [accept, undo] {
    every id: Int { @outstanding(id) == (old self).outstanding(id) }
  }
  claim every method except [add_carried, insert_line, remove_carried] {
    every id: Int { @carried(id) == (old self).carried(id) }
  }
  // A month never forgets where a line came from.
  claim every method { @remembers(old self) }
  // Nor does it forget how one used to read.
  claim every method {
    every reading in old @before_edits { @before_edits.has(reading) }
  }
  claim every method except [add_line, remove_line] { identical(@deletions, old @deletions) }
  claim every method {
    if (old self).is_sound() { @is_sound() }
  }

pub Month is store.Row

pub fn Month.new(period: Period) -> Month { Month { period } }

pub fn Month.count_revision(edit self) { @revision += 1 }

pub spec fn Month.is_revision_of(self, earlier: Month) -> Bool {
  identical(self, Month { ..earlier, revision: @revision })
}

pub spec fn Month.is_rematch_of(self, other: Month) -> Bool {
  identical(self, Month { ..other, matches: @matches, revision: @revision })
}

pub fn Month.line(self, id: Int) -> Line {
  @lines.get(id) else fail calls.not_found("Someone has just deleted that line.")
}

pub fn Month.lines_by_date(self) -> List<Line> {
  @lines.values().sorted_by(line => (line.date, line.id))
}

pub fn Month.set_balances(edit self, printed: Balances?) { @balances = printed }

pub fn Month.add_line(edit self, side: Side, details: Details) {
  claim identical(self, Month {
    ..old self,
    lines: @lines,
    next_id: @next_id,
    deletions: @deletions,
    first_ids: @first_ids,
  })

  // A line that reads like a deleted one takes its place.
  claim if succeeds and (any first_id: Int { (old self).was_deleted(first_id, side, details) }) {
    (old self).was_deleted(@first_id(old @next_id), side, details)
  }

  claim every first_id: Int {
    first_id == @first_id(old @next_id)
      or @deletions.get(first_id) == (old @deletions).get(first_id)
  }

  (id, replaced) = (@next_id, @find_deleted(side, details))
  @insert_line(side, details, none)
  if replaced is some(first_id) {
    _ = @deletions.swap_remove(first_id)
    @first_ids[id] = first_id
  }
}

fn Month.insert_line(edit self, side: Side, details: Details, carried_from: Int?) {
  claim identical(self, Month { ..old self, lines: @lines, next_id: @next_id })
  claim if fails {
    identical(self, old self)
  } else {
    @lines.get(old @next_id) == Line(old @next_id, side, details, carried_from)
      and @next_id == old @next_id + 1
  }

  claim every id: Int { id == old @next_id or @lines.get(id) == (old @lines).get(id) }

  if @lines.size >= max_lines {
    fail calls.invalid("{title(@period)} can't hold more than {max_lines.with_commas()} lines.")
  }

  @check_date(side, details)
  @lines[@next_id] = Line(@next_id, side, details, carried_from)
  @next_id += 1
}

pub fn Month.change_line(edit self, id: Int, details: Details) {
  // An edited line keeps its id, and so its rejections.
  claim if succeeds {
    (old @lines).get(id) is some(was) and @lines.get(id) == Line(id, was.side, details)
  }

  // It also keeps any that it had by reading like a deleted line.
  claim if succeeds {
    (old @lines).get(id) is some(was) and @once_read_like(id, was)
  }

  line = @line(id)
  @check_date(line.side, details)
  @release(line)
  @lines[id] = Line(id, line.side, details)
  @before_edits.add(Reading(@first_id(id), line))
}

// Whether the line had the other's date, description and amount before some edit.
pub fn Month.once_read_like(self, id: Int, other: Line) -> Bool {
  @before_edits.has(Reading(@first_id(id), other))
}

pub fn Month.remove_line(edit self, seen: Line) {
  claim if succeeds { @was_deleted(@first_id(seen.id), seen.side, seen.details()) }
  claim every first_id: Int {
    first_id == @first_id(seen.id) or @deletions.get(first_id) == (old @deletions).get(first_id)
  }

  @check_unchanged(seen)
  @release(seen)
  _ = @lines.swap_remove(seen.id)
  id = @first_id(seen.id)
  @deletions[id] = Deletion {
    fingerprint: fingerprint(seen.side, seen.details()),
    revision: @revision,
  }
}

fn Month.check_date(self, side: Side, details: Details) {
  if periods.date_problem(@period, side, details.date) is some(problem) {
    fail calls.invalid(problem)
  }
}

// A screen may be out of date, so a decision comes with each line as the person saw it.
fn Month.check_unchanged(self, seen: Line) {
  if @lines.get(seen.id) != seen {
    fail calls.invalid(
      "Someone has just changed or deleted “{seen.description}”. Have another look."
    )
  }
}
