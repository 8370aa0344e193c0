// A month's matches and rejections.
part of month

pub fn Month.is_matched(self, line_id: Int) -> Bool {
  @matches.any(made => made.explanation.has(line_id))
}

pub spec fn Month.made_by_people(self) -> [Match] {
  @matches.filter(made => made.decision is not none)
}

// The line is the month's own, as it stands, and is in no match.
pub spec fn Month.is_free(self, line: Line) -> Bool {
  @lines.get(line.id) == line and not @is_matched(line.id)
}

pub fn Month.unmatched(self) -> List<Line> {
  claim every line in result { @is_free(line) }
  claim every id, line in @lines { @is_matched(id) or result.has(line) }
  claim every j in 0..result.size {
    every i in 0..j { result[i].id != result[j].id }
  }

  @lines_by_date().filter(line => not @is_matched(line.id))
}

// Whether a correction takes the entry out of the books, be it the guide's or one made by hand.
spec fn Month.is_struck(self, id: Int) -> Bool {
  any made in @matches {
    made.explanation.has(id) and not made.explanation.speaks_of_statement()
  }
}

pub fn Month.struck_ids(self) -> Set<Int> {
  claim every id: Int { result.has(id) == @is_struck(id) }

  var struck = Set<Int>()
  for at, made in @matches {
    invariant every id: Int {
      struck.has(id) == (any done in @matches[..at] {
        done.explanation.has(id) and not done.explanation.speaks_of_statement()
      })
    }

    add_struck(edit struck, made.explanation)
  }

  struck
}

// Signs are ignored, so that two mistakes can't hide each other.
pub fn Month.unexplained(self) -> Money {
  claim result >= 0
  claim (result == 0) == (every id, _ in @lines { @is_matched(id) })

  @lines.values().sum(line => if @is_matched(line.id) { 0 } else { line.amount.abs() })
}

pub fn Month.accept(edit self, explanation: Explanation, decision: Decision?) {
  proved require decision is not none or explanation.kind == :same_amount
  spec was_free = every line in explanation.lines {
    (old @lines).get(line.id) == line and not (old self).is_matched(line.id)
  }

  claim succeeds == was_free
  claim if succeeds { @matches == old @matches + [Match { explanation, decision }] }
  claim identical(self, Month { ..old self, matches: @matches })
  claim if succeeds { @unexplained() < (old self).unexplained() }
  claim every id: Int {
    is_carried = succeeds and explanation.kind == :outstanding and explanation.has(id)
    @outstanding(id) == if is_carried { @lines.get(id) } else { (old self).outstanding(id) }
  }

  @check_free(explanation.lines)
  @matches.push(Match { explanation, decision })
}

pub fn Month.reject(edit self, explanation: Explanation, decision: Decision) {
  claim if succeeds {
    @rejections == old @rejections + [Rejection { explanation, decision }]
  }

  claim identical(self, Month { ..old self, rejections: @rejections })

  @check_free(explanation.lines)
  @rejections.push(Rejection { explanation, decision })
}

// Frees a match's lines, and returns the match.
pub fn Month.undo(edit self, seen: Explanation) -> Match {
  claim identical(self, Month { ..old self, matches: @matches })
  claim succeeds == (any made in old @matches { made.explanation == seen })
  claim if succeeds {
    result.explanation == seen
      and any i, made in old @matches { made == result and @matches == (old @matches).without(i) }
  }

  claim every id: Int {
    @outstanding(id)
      == if succeeds and seen.kind == :outstanding and seen.has(id) {
        none
      } else {
        (old self).outstanding(id)
      }
  }

  position = @matches.find_where(made => made.explanation == seen)
    else fail calls.invalid("That match has just been undone.")
  spec rest = @matches.without(position)
  prove every line in seen.lines {
    every made in rest { not made.explanation.has(line.id) }
  } by {
    is_only_match(@matches, position, line.id)
  }

  @matches.remove(position)
}

// Fails unless each line is as the person saw it, and is in no match.
pub fn Month.check_free(self, seen: [Line]) {
  claim succeeds == (every line in seen { @is_free(line) })

  for line in seen {
    @check_unchanged(line)
    if @is_matched(line.id) {
      fail calls.invalid("“{line.description}” has just been matched, so this wasn't saved.")
    }
  }
}

// The pairs are all made afresh, so they don't depend on the order in which lines were typed.
pub fn Month.pair_obvious(edit self, others: [Month]) {
  claim identical(self, Month { ..old self, matches: @matches })
  claim if succeeds {
    every made in @matches { may_stand(made, History(old self, others)) }
  }

  history = History(self, others)
  undecided = @lines_by_date().filter(line => not @is_matched_by_person(line.id))
  pairs = obvious.pairs(undecided).filter(pair => not history.has_rejected(pair))
  @drop_pairs()
  for pair in pairs { @accept(pair, none) }
}

// A rejection may cover a pair that the app had already made.
pub fn Month.drop_rejected_pairs(edit self, others: [Month]) {
  claim identical(self, Month { ..old self, matches: @matches })
  claim every made in @matches {
    (old @matches).has(made) and may_stand(made, History(old self, others))
  }

  history = History(self, others)
  kept = @matches.filter(made => may_stand(made, history))
  proof keeps_decisions(@matches, made => may_stand(made, history))
  @matches = kept
}

fn may_stand(made: Match, history: History) -> Bool {
  made.decision is not none or not history.has_rejected(made.explanation)
}

// Whether this is `earlier` with nothing changed but its revision, and the loss of obvious pairs.
pub fn Month.only_drops_pairs(self, earlier: Month) -> Bool {
  Month { ..self, matches: [] } == Month { ..earlier, matches: [], revision: @revision }
    and @matches.all(made => earlier.matches.has(made))
    and earlier.matches.all(made => made.decision is none or @matches.has(made))
}

fn Month.drop_pairs(edit self) {
  claim identical(self, Month { ..old self, matches: @matches })
  claim every made in @matches { made.decision is not none }

  @matches.retain(made => made.decision is not none)
}

fn Month.is_matched_by_person(self, line_id: Int) -> Bool {
  @matches.any(made => made.decision is not none and made.explanation.has(line_id))
}

// Gets a line ready to be changed or deleted.
fn Month.release(edit self, line: Line) {
  if line.carried_from is not none {
    fail calls.invalid(
      "“{line.description}” was carried from the month before. Undo that there first."
    )
  }

  @unpair(line)
}

// This parts an obvious pair, but not a match that a person chose.
fn Month.unpair(edit self, line: Line) {
  claim identical(self, Month { ..old self, matches: @matches })
  claim if succeeds { not @is_matched(line.id) }

  if @is_matched_by_person(line.id) {
    fail calls.invalid("“{line.description}” is in a match in {title(@period)}. Undo that first.")
  }

  proof keeps_decisions(@matches, made => not made.explanation.has(line.id))
  @matches.retain(made => not made.explanation.has(line.id))
}

// Dropping only the app's pairs leaves the matches that people made just as they were.
proof fn keeps_decisions(matches: [Match], stays: fn(Match) -> Bool) {
  require every made in matches { made.decision is none or stays(made) }
  claim matches.filter(stays).filter(made => made.decision is not none)
    == matches.filter(made => made.decision is not none)

  if matches.size > 0 { keeps_decisions(matches[..matches.size - 1], stays) }
}

pub proof fn is_only_match(matches: [Match], position: Int, line_id: Int) {
  require 0 <= position < matches.size and matches[position].explanation.has(line_id)
  require matches.count(made => made.explanation.has(line_id)) <= 1
  claim every made in matches.without(position) { not made.explanation.has(line_id) }

  prove matches.without(position).count(made => made.explanation.has(line_id)) == 0
}
