// Finds the pairs that nobody needs to be asked about.
import ../share/explanations { Explanation }
import ../share/ledger { Line, on_side }

const max_days_apart = 5

// A statement line and an entry are an obvious pair if they have the same amount, are a few days
// apart at most, and neither could be paired with anything else in that way.
pub fn pairs(unmatched: [Line]) -> List<Explanation> {
  claim every pair in result { pair.kind == :same_amount }

  on_side(unmatched, :bank).filter_map(line => {
    [entry] = counterparts(line, unmatched) else return none
    if counterparts(entry, unmatched).size > 1 { return none }
    Explanation(:same_amount, [line, entry])
  })
}

fn counterparts(line: Line, unmatched: [Line]) -> List<Line> {
  unmatched.filter(other => {
    other.side != line.side
      and other.amount == line.amount
      and line.days_from(other) <= max_days_apart
  })
}
