// Closing a month. `State.rules` sees that it never changes afterward.
part of month

pub fn Month.is_closed(self) -> Bool { @closing is not none }

// Says what has to be done in the month before it can be closed.
pub fn Month.loose_ends(self) -> List<Text> {
  claim if result.is_empty() { @unexplained() == 0 }

  var found = List<Text>()
  if @lines.is_empty() and @balances is none { found.push("Nothing has been entered yet.") }
  if @unexplained() > 0 {
    found.push("{dollars(@unexplained())} is still unexplained.")
  }

  if @balances?.problem(@lines.values()) is some(problem) { found.push(problem) }
  found
}

pub fn Month.close(edit self, decision: Decision) {
  if @loose_ends().first() is some(loose_end) { fail calls.invalid(loose_end) }
  @closing = decision
}
