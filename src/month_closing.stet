// Closing a month. `State.rules` sees that it never changes afterward.
part of month

pub fn Month.is_closed(self) -> Bool { @closing is not none }

// Whether this is `earlier` with nothing changed but its closing and its revision.
pub fn Month.only_closes(self, earlier: Month) -> Bool {
  self == Month { ..earlier, closing: @closing, revision: @revision }
}

// Every line is matched, each duplicate has its original, and the statement's lines lead from one
// balance to the other. A month that has no balances needs some lines.
pub spec fn Month.is_finished(self) -> Bool {
  moved = @lines.values().filter(line => line.side == :bank).sum(line => line.amount)
  (every id, _ in @lines { @is_matched(id) }) and @keeps_originals() and match @balances {
    some(printed) => printed.opening + moved == printed.closing
    none => @lines.size > 0
  }
}

// Each entry that was accepted as "Entered twice" still doubles one that stays in the books.
spec fn Month.keeps_originals(self) -> Bool {
  every made in @matches {
    made.explanation.kind != :duplicate
      or every entry in made.explanation.lines { @has_original(entry) }
  }
}

spec fn Month.has_original(self, entry: Line) -> Bool {
  any id, other in @lines {
    id != entry.id
      and (other.side, other.amount) == (entry.side, entry.amount)
      and entry.days_from(other) <= 5
      and Names(@lines.values()).are_shared(entry, other)
      and every made in @matches {
        made.explanation.speaks_of_statement() or not made.explanation.has(id)
      }
  }
}

// Says what has to be done in the month before it can be closed.
pub fn Month.loose_ends(self) -> List<Text> {
  claim if result.is_empty() { @unexplained() == 0 }
  claim result.is_empty() == @is_finished()

  var found = List<Text>()
  if @lines.is_empty() and @balances is none { found.push("Nothing has been entered yet.") }
  if @unexplained() > 0 {
    found.push("{dollars(@unexplained())} is still unexplained.")
  }

  if @balances?.problem(@lines.values()) is some(problem) { found.push(problem) }
  found
}

pub fn Month.close(edit self, decision: Decision) {
  if @loose_ends().first() is some(loose_end) { fail calls.invalid(loose_end) }
  @closing = decision
}
