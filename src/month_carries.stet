// The entries that a month carries forward, and the copies that it has from the month before.
part of month

// The entry with this id, if someone has accepted that it's outstanding.
pub spec fn Month.outstanding(self, id: Int) -> Line? {
  is_waiting = any made in @matches { made.is_carry() and made.explanation.has(id) }
  if is_waiting { @lines.get(id) } else { none }
}

// The line with this id, if it's a copy.
pub spec fn Month.carried(self, id: Int) -> Line? {
  if @lines.get(id)?.carried_from is none { none } else { @lines.get(id) }
}

pub spec fn Month.has_copy_of(self, original_id: Int) -> Bool {
  any id: Int { @carried(id)?.carried_from == original_id }
}

pub spec fn Month.has_no_second_copies(self) -> Bool {
  every a: Int {
    every b: Int {
      if @carried(a) is some(first) and @carried(b) is some(second) and a != b {
        first.carried_from != second.carried_from
      }
    }
  }
}

// Adds copies of entries that are outstanding in the month before.
pub fn Month.add_carried(edit self, accepted: Explanation) {
  claim identical(self, Month { ..old self, lines: @lines, next_id: @next_id })
  claim if succeeds { @has_gained(old self, accepted.lines) }

  for at, entry in accepted.lines {
    invariant @has_gained(old self, accepted.lines[..at])

    // No entry is in an explanation twice, so this loop hasn't copied this one yet.
    prove every done in accepted.lines[..at] { done.id < entry.id }
    prove if @has_copy_of(entry.id) { (old self).has_copy_of(entry.id) }
    @insert_line(:books, entry.details(), entry.id)
  }
}

// Whether this has the copies that `earlier` had, one more for each of `entries`, and no others.
pub spec fn Month.has_gained(self, earlier: Month, entries: [Line]) -> Bool {
  (every entry in entries { @has_copy_of(entry.id) })
    and (every id: Int {
      @carried(id) == earlier.carried(id)
        or (earlier.carried(id) is none
          and @carried(id) is some(line)
          and any entry in entries { line.is_copy_of(entry) })
    })
    and if earlier.has_no_second_copies()
        and (every entry in entries { not earlier.has_copy_of(entry.id) }) {
          @has_no_second_copies()
        }
}

// Removes the copies of entries that are no longer outstanding in the month before.
pub fn Month.remove_carried(edit self, undone: Explanation) {
  claim identical(self, Month {
    ..old self,
    lines: @lines,
    matches: @matches,
    taken_back: @taken_back,
  })

  claim if succeeds { @has_lost(old self, undone) }

  present = @lines.values()
  for at, line in present {
    invariant every id: Int {
      @carried(id) == (old self).carried(id)
        or (@carried(id) is none and (old self).is_copy_from(id, undone))
    }

    invariant every done in present[..at] { not @is_copy_from(done.id, undone) }

    if line.carried_from is some(original_id) and undone.has(original_id) {
      @unpair(line)
      _ = @lines.swap_remove(line.id)
      @taken_back[line.id] = original_id
    }
  }
}

// Whether this has the copies that `earlier` had, but for those of the entries in `undone`.
pub spec fn Month.has_lost(self, earlier: Month, undone: Explanation) -> Bool {
  every id: Int {
    @carried(id) == if earlier.is_copy_from(id, undone) { none } else { earlier.carried(id) }
  }
}

pub spec fn Month.is_copy_from(self, id: Int, carry: Explanation) -> Bool {
  @carried(id)?.carried_from is some(original_id) and carry.has(original_id)
}
