// An entry gets a new id each time that it's carried. This traces it back to where it was typed.
import ../share/periods { Period }
import ./month { Month }

pub data Place { period: Period, id: Int }
data Carry { from: Place, to: Place }

// For each copy that a carry has made in these months, where its entry was typed.
pub fn trace_all(month: Month, others: [Month]) -> Map<Place, Place> {
  claim if are_distinct(month, others) { are_traced(result, month, others) }

  carries = all_carries(month, others).sorted_by(carry => carry.to.period)
  prove if are_distinct(month, others) {
    every carry in carries { source(month, others, carry.to) == carry.from }
  }

  prove every place: Place {
    if are_distinct(month, others) and source(month, others, place) is some(from) {
      carries.has(Carry { from, to: place })
    }
  }

  follow(carries)
}

pub spec fn are_distinct(month: Month, others: [Month]) -> Bool {
  every a in others {
    a.period != month.period and every b in others { a.period != b.period or identical(a, b) }
  }
}

// A copy has the origin of the line that it came from, and any other line is its own origin.
pub spec fn are_traced(origins: Map<Place, Place>, month: Month, others: [Month]) -> Bool {
  every place: Place {
    origins.get(place) == match source(month, others, place) {
      some(from) => some(origins.get(from) else from)
      none => none
    }
  }
}

pub spec fn source(month: Month, others: [Month], place: Place) -> Place? {
  if place.period == month.period { return source_in(month, place.id) }
  source_in(try others.first_where(other => other.period == place.period), place.id)
}

// Where the month's line was carried from, if it was.
pub spec fn source_in(month: Month, id: Int) -> Place? {
  claim if result is some(from) { from.period < month.period }

  Place { period: try month.period.plus_months(-1), id: try month.came_from(id) }
}

fn all_carries(month: Month, others: [Month]) -> List<Carry> {
  claim if are_distinct(month, others) {
    every carry: Carry {
      result.has(carry) == (source(month, others, carry.to) == carry.from)
    }
  }

  var found = carries_into(month)
  for other in others { found += carries_into(other) }

  found
}

spec fn is_into(carry: Carry, month: Month) -> Bool {
  carry.to.period == month.period and source_in(month, carry.to.id) == carry.from
}

fn carries_into(month: Month) -> List<Carry> {
  claim every carry: Carry { result.has(carry) == is_into(carry, month) }

  before = month.period.plus_months(-1) else return []
  month.carried_ids().map((id, original_id) => Carry {
    from: Place { period: before, id: original_id },
    to: Place { period: month.period, id },
  })
}

fn follow(carries: [Carry]) -> Map<Place, Place> {
  claim if are_in_order(carries) { have_followed(result, carries) }

  var origins = Map<Place, Place>()
  for at, carry in carries {
    invariant if are_in_order(carries) { have_followed(origins, carries[..at]) }

    origins[carry.to] = origins.get(carry.from) else carry.from
  }

  origins
}

// Each goes forward, the earliest come first, and no copy has two sources.
spec fn are_in_order(carries: [Carry]) -> Bool {
  (every carry in carries { carry.from.period < carry.to.period }) and every j in 0..carries.size {
    every i in 0..j {
      carries[i].to.period <= carries[j].to.period
        and (carries[i].to != carries[j].to or carries[i].from == carries[j].from)
    }
  }
}

spec fn have_followed(origins: Map<Place, Place>, carries: [Carry]) -> Bool {
  (every carry in carries {
    origins.get(carry.to) == (origins.get(carry.from) else carry.from)
  })
    and every place: Place {
      if origins.has(place) {
        any carry in carries { carry.to == place }
      }
    }
}
