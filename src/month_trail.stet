// What a month remembers of where its lines came from, which lets a rejection follow them.
part of month

// If the line with this id is or was a copy, its id in the month before. In a month that was saved
// without `taken_back`, a rejection may be all that's left of a copy.
pub spec fn Month.came_from(self, id: Int) -> Int? {
  @lines.get(id)?.carried_from else @taken_back.get(id) else rejected_source(@rejections, id)
}

spec fn rejected_source(rejections: [Rejection], id: Int) -> Int? {
  latest = try rejections.last()
  source_among(latest.explanation.lines, id)
    else rejected_source(rejections[..rejections.size - 1], id)
}

spec fn source_among(lines: [Line], id: Int) -> Int? {
  claim result is none or any line in lines { line.id == id and line.carried_from == result }

  latest = try lines.last()
  if latest.id == id and latest.carried_from is not none { return latest.carried_from }
  source_among(lines[..lines.size - 1], id)
}

// No id that `earlier` has used is given out again, and each still leads back to where it did.
pub spec fn Month.remembers(self, earlier: Month) -> Bool {
  @next_id >= earlier.next_id and every id: Int {
    if id < earlier.next_id {
      @came_from(id) == earlier.came_from(id)
        and @first_id(id) == earlier.first_id(id)
        and (earlier.lines.has(id) or not @lines.has(id))
    }
  }
}

// No line is dated after its month, and only a copy leads back to the month before.
pub spec fn Month.is_sound(self) -> Bool {
  opaque

  (every id, line in @lines {
    line.date.year_month() <= @period and @came_from(id) == line.carried_from
  }) and every id: Int { id < @next_id or @came_from(id) is none }
}

pub fn Month.check_sound(self) -> Bool {
  claim result == @is_sound()

  sources = @carried_ids()
  sources.all((id, _) => id < @next_id)
    and @lines.all(
      (id, line) => line.date.year_month() <= @period and sources.get(id) == line.carried_from
    )
}

// For the id of each copy that has ever been carried here, its id in the month before.
pub fn Month.carried_ids(self) -> Map<Int, Int> {
  claim every id: Int { result.get(id) == @came_from(id) }

  var found = rejected_sources(@rejections)
  for id, original_id in @taken_back {
    invariant every done: Int {
      found.get(done)
        == ((if _rest.has(done) { none } else { @taken_back.get(done) })
          else rejected_source(@rejections, done))
    }

    found[id] = original_id
  }

  spec gone = found
  for id, line in @lines {
    invariant every done: Int {
      found.get(done) == if _rest.has(done) { gone.get(done) } else { @came_from(done) }
    }

    if line.carried_from is some(original_id) { found[id] = original_id }
  }

  found
}

fn rejected_sources(rejections: [Rejection]) -> Map<Int, Int> {
  claim every id: Int { result.get(id) == rejected_source(rejections, id) }

  var found = Map<Int, Int>()
  for at, rejection in rejections {
    lines = rejection.explanation.lines
    for count, line in lines {
      invariant every id: Int {
        found.get(id)
          == (source_among(lines[..count], id) else rejected_source(rejections[..at], id))
      }

      if line.carried_from is some(original_id) { found[line.id] = original_id }
    }
  }

  found
}
