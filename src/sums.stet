// Seeks up to three lines that add up to one on the other side.
import ../share/explanations { Explanation, Kind }
import ../share/ledger { Line }
import ../share/money { Money }
import ../share/processor { Processor }
import ./history { History }

// Among more lines than this, some three would add up to almost anything by chance.
pub const max_candidates = 40

// `adding_up` has a loop for each.
const max_parts = 3

// Fewer parts always come first. This chooses between sums that have as many.
pub type Preference =
  | nearest  // the one whose furthest part is nearest in date, and so on inward
  | oldest   // the one whose oldest part is oldest, and so on forward

// A payout takes the oldest, since a processor pays for sales in the order that they were made.
pub table Sum | kind: Kind | min_parts: Int | prefers: Preference {
  combined    | :combined  | 2              | :nearest
  split       | :split     | 2              | :nearest
  payout      | :payout    | 1              | :oldest
}

// Returns the best sum that hasn't been rejected. `candidates` has the nearest or the oldest first,
// whichever the sum prefers. A payout has a `processor`, whose fee comes off each part.
pub fn Sum.find(
  self,
  whole: Line,
  candidates: [Line],
  history: History,
  processor: Processor? = none,
) -> Explanation? {
  claim if result is some(found) {
    history.is_offer(found, @kind, part => part == whole or candidates.has(part))
  }

  parts = without_spares(whole, candidates[..min(candidates.size, max_candidates)], history)
  amounts = parts.map(part => processor?.net(part.amount) else part.amount)
  var choices = adding_up(amounts, whole.amount)
  choices.retain(choice => choice.size >= @min_parts)
  match @prefers {
    :nearest => choices.sort_by(choice => choice.size)  // Ties stay as `adding_up` gave them.
    :oldest =>
      choices.sort_by(choice => (choice.size, choice.map(at => parts[at].date), copy choice))
  }

  for choice in choices {
    lines = [whole] + choice.map(at => parts[at])
    if history.offer(@kind, lines, processor) is some(found) { return found }
  }

  none
}

// The positions of each one, two or three of the amounts that add up to the total. They're in the
// order of their last positions, and then of the ones before.
fn adding_up(amounts: [Money], total: Money) -> List<List<Int>> {
  var found = List<List<Int>>()
  for k, c in amounts {
    if c == total { found.push([k]) }
    for j, b in amounts[..k] {
      rest = total - b - c
      if rest == 0 { found.push([j, k]) }
      if not amounts[..j].has(rest) { continue }  // It seldom does, and this is quicker.
      for i, a in amounts[..j] {
        if a == rest { found.push([i, j, k]) }
      }
    }
  }

  found
}

// Of parts that have the same amount, and that no rejection tells apart, this keeps only as many as
// a sum can use. Otherwise one rejection could rule out thousands of sums, and each would be tried.
fn without_spares(whole: Line, parts: [Line], history: History) -> List<Line> {
  claim every part in result { parts.has(part) }

  if parts.size <= max_parts { return parts }

  // These are the lines of each rejection that could be of the whole and some parts.
  var rejected = List<Line>()
  for rejection in history.month.rejections {
    lines = rejection.explanation.lines
    part_count = lines.size - 1
    if 1 <= part_count <= max_parts
        and lines.any(line => history.covers(history.month.period, line, whole)) {
      rejected.extend(lines)
    }
  }

  var kept = List<Line>(), counts = Map<(Money, List<Bool>), Int>()
  for part in parts {
    covered = rejected.map(line => history.covers(history.month.period, line, part))
    edit count = counts.get_or_insert((part.amount, covered), 0)
    count += 1
    if count <= max_parts { kept.push(part) }
  }

  kept
}
