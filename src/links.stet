// What ties a month to the next, so that an entry is neither lost between them nor matched in both.
// A month that hasn't been started is none.
import ../share/explanations { Explanation }
import ../share/ledger { Line }
import ./month { Month, is_only_match }

// Each outstanding entry has exactly one copy, with the same date, description and amount, and each
// copy has an outstanding original.
pub spec fn are_linked(earlier: Month?, later: Month?) -> Bool {
  opaque

  each_has_a_copy(earlier, later)
    and each_has_an_original(earlier, later)
    and if later is some(month) { month.has_no_second_copies() }
}

spec fn each_has_a_copy(earlier: Month?, later: Month?) -> Bool {
  every id: Int {
    if earlier?.outstanding(id) is some(entry) {
      entry.side == :books and later is some(month) and month.has_copy_of(id)
    }
  }
}

spec fn each_has_an_original(earlier: Month?, later: Month?) -> Bool {
  every id: Int {
    if later?.carried(id) is some(line) and line.carried_from is some(original_id) {
      earlier?.outstanding(original_id) is some(entry) and line.is_copy_of(entry)
    }
  }
}

pub spec fn have_same_outstanding(was: Month?, now: Month?) -> Bool {
  every id: Int { now?.outstanding(id) == was?.outstanding(id) }
}

pub spec fn have_same_copies(was: Month?, now: Month?) -> Bool {
  every id: Int { now?.carried(id) == was?.carried(id) }
}

// Whether `now` has the outstanding entries that `was` had, and those in `carry` too.
pub spec fn adds_outstanding(carry: Explanation, was: Month, now: Month) -> Bool {
  (every entry in carry.lines {
    entry.side == :books
      and was.outstanding(entry.id) is none
      and now.outstanding(entry.id) == entry
  }) and every id: Int { carry.has(id) or now.outstanding(id) == was.outstanding(id) }
}

pub spec fn drops_outstanding(carry: Explanation, was: Month, now: Month) -> Bool {
  every id: Int {
    now.outstanding(id) == if carry.has(id) { none } else { was.outstanding(id) }
  }
}

// However a copy is matched, no entry counts against two months' statements: the original is in no
// match but its carry, and that has no statement line.
pub proof fn is_never_matched_twice(earlier: Month, later: Month, line: Line, original_id: Int) {
  require are_linked(earlier, later)
  require later.lines.get(line.id) == line and line.carried_from == original_id
  claim every made in earlier.matches {
    if made.explanation.has(original_id) {
      made.explanation.kind == :outstanding
        and every part in made.explanation.lines { part.side == :books }
    }
  }

  has_original(earlier, later, line.id)
  position = earlier.matches.find_where(
    made => made.is_carry() and made.explanation.has(original_id)
  ) else return
  is_only_match(earlier.matches, position, original_id)
  prove every part in earlier.matches[position].explanation.lines {
    earlier.outstanding(part.id) == part
  }
}

pub proof fn has_original(earlier: Month?, later: Month?, id: Int) {
  require are_linked(earlier, later)
  claim if later?.carried(id) is some(line) and line.carried_from is some(original_id) {
    earlier?.outstanding(original_id) is some(entry) and line.is_copy_of(entry)
  }
}

pub proof fn stay_linked(earlier: Month?, later: Month?, new_earlier: Month?, new_later: Month?) {
  require are_linked(earlier, later)
  require have_same_outstanding(earlier, new_earlier) and have_same_copies(later, new_later)
  claim are_linked(new_earlier, new_later)
}

pub proof fn carry_links(
  carry: Explanation,
  earlier: Month,
  later: Month,
  new_earlier: Month,
  new_later: Month,
) {
  require are_linked(earlier, later)
  require adds_outstanding(carry, earlier, new_earlier) and new_later.has_gained(later, carry.lines)
  claim are_linked(new_earlier, new_later)
}

pub proof fn undo_links(
  carry: Explanation,
  earlier: Month,
  later: Month,
  new_earlier: Month,
  new_later: Month,
) {
  require are_linked(earlier, later)
  require drops_outstanding(carry, earlier, new_earlier) and new_later.has_lost(later, carry)
  claim are_linked(new_earlier, new_later)
}

// ## Checking it as the server runs

pub fn check_links(earlier: Month?, later: Month?) -> Bool {
  claim result == are_linked(earlier, later)

  (entries, copy_ids) = (outstanding_entries(earlier), ids_of_copies(later))
  if not entries.all((id, entry) => entry.side == :books and copy_ids.has(id)) { return false }
  month = later else return true
  month.lines.all((id, line) => {
    original_id = line.carried_from else return true
    entries.get(original_id) is some(entry)
      and line.is_copy_of(entry)
      and copy_ids.get(original_id) == id
  })
}

fn outstanding_entries(started: Month?) -> Map<Int, Line> {
  claim every id: Int { result.get(id) == started?.outstanding(id) }

  var found = Map<Int, Line>()
  month = started else return found
  for at, made in month.matches {
    invariant every done in month.matches[..at] {
      if done.is_carry() {
        every entry in done.explanation.lines { found.has(entry.id) }
      }
    }

    if not made.is_carry() { continue }
    spec earlier = found
    for count, entry in made.explanation.lines {
      invariant every id, line in found { month.outstanding(id) == line }
      invariant every id: Int {
        if earlier.has(id) { found.has(id) }
      }

      invariant every line in made.explanation.lines[..count] { found.has(line.id) }

      found[entry.id] = entry
    }
  }

  found
}

// By the id of each original.
fn ids_of_copies(started: Month?) -> Map<Int, Int> {
  claim every original_id, id in result { started?.carried(id)?.carried_from == original_id }
  claim every id: Int {
    if started?.carried(id)?.carried_from is some(original_id) { result.has(original_id) }
  }

  var found = Map<Int, Int>()
  month = started else return found
  for id, line in month.lines {
    invariant every done: Int {
      if not _rest.has(done) and month.carried(done)?.carried_from is some(original_id) {
        found.has(original_id)
      }
    }

    if line.carried_from is some(original_id) { found[original_id] = id }
  }

  found
}
