// Closing a month. `State.rules` sees that it never changes afterward.
part of month

pub fn Month.is_closed(self) -> Bool { @closing is not none }

// Whether this is `earlier` with nothing changed but its closing and its revision.
pub fn Month.only_closes(self, earlier: Month) -> Bool {
  self == Month { ..earlier, closing: @closing, revision: @revision }
}

// Every line is matched, each duplicate has its original, and the statement's lines lead from one
// balance to the other. A month that has no balances needs some lines.
pub spec fn Month.is_finished(self) -> Bool {
  moved = @lines.values().filter(line => line.side == :bank).sum(line => line.amount)
  (every id, _ in @lines { @is_matched(id) }) and @keeps_originals() and match @balances {
    some(printed) => printed.opening + moved == printed.closing
    none => @lines.size > 0
  }
}

// Each entry that was accepted as "Entered twice" still doubles one that stays in the books.
spec fn Month.keeps_originals(self) -> Bool {
  every made in @matches { @keeps_original(made.explanation, Names(@lines.values())) }
}

spec fn Month.keeps_original(self, accepted: Explanation, names: Names) -> Bool {
  accepted.kind != :duplicate or every entry in accepted.lines { @has_original(entry, names) }
}

spec fn Month.has_original(self, entry: Line, names: Names) -> Bool {
  any id, other in @lines {
    not @is_struck(id)
      and (other.side, other.amount) == (entry.side, entry.amount)
      and id != entry.id
      and entry.days_from(other) <= 5
      and names.are_shared(entry, other)
  }
}

// Says what has to be done in the month before it can be closed.
pub fn Month.loose_ends(self) -> List<Text> {
  claim if result.is_empty() { @unexplained() == 0 }
  claim result.is_empty() == @is_finished()

  var found = List<Text>()
  if @lines.is_empty() and @balances is none { found.push("Nothing has been entered yet.") }
  if @unexplained() > 0 {
    found.push("{dollars(@unexplained())} is still unexplained.")
  }

  if @balances?.problem(@lines.values()) is some(problem) { found.push(problem) }
  found + @duplicates_of_nothing().map(entry => {
    "“{entry.description}” of {entry.date} no longer doubles an entry that stays in the books. Undo its “{Kind.duplicate.title}” correction."
  })
}

// The entries that were accepted as "Entered twice", and whose originals have since been deleted,
// changed or taken out of the books too.
fn Month.duplicates_of_nothing(self) -> List<Line> {
  claim result.is_empty() == @keeps_originals()

  if not @matches.any(made => made.explanation.kind == :duplicate) { return [] }

  (names, struck) = (Names(@lines.values()), @struck_ids())
  var found = List<Line>()
  for at, made in @matches {
    invariant found.is_empty()
      == (every done in @matches[..at] { @keeps_original(done.explanation, names) })

    if made.explanation.kind != :duplicate { continue }
    found += made.explanation.lines.filter(entry => not @finds_original(entry, names, struck))
  }

  found
}

fn Month.finds_original(self, entry: Line, names: Names, struck: Set<Int>) -> Bool {
  proved require every id: Int { struck.has(id) == @is_struck(id) }
  claim result == @has_original(entry, names)

  @lines.any((id, other) => not struck.has(id) and looks_alike(entry, other, names))
}

pub fn Month.close(edit self, decision: Decision) {
  claim if succeeds { state.strikes_no_only_copy(@matches) }

  if @loose_ends().first() is some(loose_end) { fail calls.invalid(loose_end) }
  @closing = decision
}
