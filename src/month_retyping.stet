// A line that's deleted and typed again gets a new id, but is still the same line. The month keeps
// track of that, since either may also have been edited.
part of month

// This is enough to know the line again, without keeping what it said.
data Deletion { fingerprint: u64, revision: Int }

fn fingerprint(side: Side, details: Details) -> u64 {
  xxh.xxh64("{side.name} {details.date} {details.amount} {details.description}")
}

// The id that the line had when it was first typed.
pub fn Month.first_id(self, id: Int) -> Int { @first_ids.get(id) else id }

// Whether the line that had this id is here, even if it has been typed again.
pub fn Month.still_has(self, id: Int) -> Bool {
  @lines.any((other, _) => @first_id(other) == @first_id(id))
}

// Whether the line that first had this id read like this when it was deleted, and hasn't been typed
// again since.
pub spec fn Month.was_deleted(self, first_id: Int, side: Side, details: Details) -> Bool {
  @deletions.get(first_id)?.fingerprint == fingerprint(side, details)
}

// Gives the first id of the deleted line that this one replaces. Of several that read the same, it
// takes the latest to be deleted, and those that went together come back in their old order.
fn Month.find_deleted(self, side: Side, details: Details) -> Int? {
  claim match result {
    some(first_id) => @was_deleted(first_id, side, details)
    none => every first_id: Int { not @was_deleted(first_id, side, details) }
  }

  wanted = fingerprint(side, details)
  var best: (Int, Int)? = none
  for first_id, deletion in @deletions {
    if deletion.fingerprint != wanted { continue }
    if best is some((id, revision)) and (deletion.revision, id) < (revision, first_id) { continue }
    best = (first_id, deletion.revision)
  }

  best?.0
}
