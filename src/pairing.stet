// The one place where the app makes matches by itself, and where a start takes any back.
import server/backend { User }
import server/private_rows
import server/private_rows { Reader }
import server/rules
import ../share/periods { Period }
import ./access
import ./decisions { Match }
import ./history { History, knows_rejection, mirrors }
import ./month { Month }
import ./repeating { was_rejected }
import ./state { company, database, State }

// Saves a month whose lines have changed, with its obvious pairs made afresh.
pub fn save_paired(edit db: State, user: User, take month: Month) {
  claim if succeeds and db.is_valid() { pairs_nothing_rejected(db, old month.period) }

  // It changes nothing else.
  claim db.months.differs_only_at((old db).months, old month.period)
  claim if succeeds {
    db.saved(old month.period) is some(saved)
      and saved.is_rematch_of(old month)
      and saved.revision == old month.revision + 1
      and saved.made_by_people() == (old month).made_by_people()
  }

  claim if succeeds { db.carries_as(old month) }
  claim if succeeds and (old db).is_sound() and (old month).is_sound() { db.is_sound() }
  claim if succeeds and (old db).is_linked() and (old db).carries_as(old month) { db.is_linked() }

  others = access.months_around(db, user, month)
  spec unpaired = month
  month.pair_obvious(others)
  spec matches = month.matches
  db.save(month)
  prove access.are_around(db, unpaired, others)
  proof knows_pairs(db, unpaired, others, matches)
}

// An earlier build paired lines whose match by hand had been sent back. Each start runs this, and
// only saves a month that has such a pair.
pub fn unpair_sent_back() {
  for period in database.state().months.all().keys() {
    database.change(rules.no_caller(), (db, _) => unpair_sent_back_in(edit db, period))
  }
}

pub fn unpair_sent_back_in(edit db: State, period: Period) {
  claim if db.is_valid() and (old db).saved(period) is some(was) and was.closing is none {
    pairs_nothing_rejected(db, period)
      or every rejection in was.rejections { rejection.explanation.kind != :by_hand }
  }

  reader = private_rows.read_as(company)
  saved = read_month(db, period, reader) else return
  if saved.is_closed() or saved.rejections.all(it => it.explanation.kind != :by_hand) { return }

  others = months_besides(db, period, reader)
  var month = saved
  month.drop_rejected_pairs(others)
  spec kept = month.matches
  if month.matches != saved.matches { db.save(month) }
  proof knows_pairs(db, saved, others, kept)
}

proof fn knows_pairs(db: State, month: Month, others: [Month], matches: [Match]) {
  require if db.is_valid() { mirrors(db, month, others) }
  require every made in matches {
    every line in made.explanation.lines { month.lines.get(line.id) == line }
  }

  claim every made in matches {
    if db.is_valid() and was_rejected(db, month.period, made.explanation) {
      History(month, others).has_rejected(made.explanation)
    }
  } by {
    knows_rejection(db, History(month, others), made.explanation)
  }
}

fn months_besides(db: State, period: Period, reader: Reader) -> List<Month> {
  proved require reader.owner == company
  claim every found in result { db.holds(found) and found.period != period }
  claim every other: Period {
    if other != period and db.saved(other) is not none {
      any found in result { found.period == other }
    }
  }

  wanted = db.months.all().keys().filter(other => other != period)
  var months = List<Month>()
  for at, other in wanted {
    invariant every done in wanted[..at] {
      db.saved(done) is none or any found in months { found.period == done }
    }

    if read_month(db, other, reader) is some(found) { months.push(found) }
  }

  months
}

fn read_month(db: State, period: Period, reader: Reader) -> Month? {
  proved require reader.owner == company
  claim identical(result, db.saved(period))
  claim if result is some(found) { found.period == period }

  stored = try db.months.get(period)
  found = try stored.read(reader)
  if found.period != period { panic("a month is saved under its own period") }
  found
}

spec fn pairs_nothing_rejected(db: State, period: Period) -> Bool {
  db.saved(period) is some(month) and every made in month.matches {
    made.decision is not none or not was_rejected(db, period, made.explanation)
  }
}
