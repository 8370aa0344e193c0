// The one place where the app makes matches by itself.
import server/backend { User }
import ../share/periods { Period }
import ./access
import ./decisions { Match }
import ./history { History, knows_rejection, mirrors }
import ./month { Month }
import ./repeating { was_rejected }
import ./state { State }

// Saves a month whose lines have changed, with its obvious pairs made afresh.
pub fn save_paired(edit db: State, user: User, take month: Month) {
  claim if succeeds and db.is_valid() { pairs_nothing_rejected(db, old month.period) }

  // It changes nothing else.
  claim db.months.differs_only_at((old db).months, old month.period)
  claim if succeeds {
    db.saved(old month.period) is some(saved)
      and saved.is_rematch_of(old month)
      and saved.revision == old month.revision + 1
      and saved.made_by_people() == (old month).made_by_people()
  }

  claim if succeeds { db.carries_as(old month) }
  claim if succeeds and (old db).is_sound() and (old month).is_sound() { db.is_sound() }
  claim if succeeds and (old db).is_linked() and (old db).carries_as(old month) { db.is_linked() }

  others = access.months_around(db, user, month)
  spec unpaired = month
  month.pair_obvious(others)
  spec matches = month.matches
  db.save(month)
  prove access.are_around(db, unpaired, others)
  proof knows_pairs(db, unpaired, others, matches)
}

pub proof fn knows_pairs(db: State, month: Month, others: [Month], matches: [Match]) {
  require if db.is_valid() { mirrors(db, month, others) }
  require every made in matches {
    every line in made.explanation.lines { month.lines.get(line.id) == line }
  }

  claim every made in matches {
    if db.is_valid() and was_rejected(db, month.period, made.explanation) {
      History(month, others).has_rejected(made.explanation)
    }
  } by {
    knows_rejection(db, History(month, others), made.explanation)
  }
}

pub spec fn pairs_nothing_rejected(db: State, period: Period) -> Bool {
  db.saved(period) is some(month) and every made in month.matches {
    made.decision is not none or not was_rejected(db, period, made.explanation)
  }
}
