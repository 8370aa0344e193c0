// Why a History, which has just some of the months, knows of every rejection that matters.
part of history

// Whether `month` is the saved one, but for its matches and its revision, and `others` are the
// saved months from its oldest line's onward.
pub spec fn mirrors(db: State, month: Month, others: [Month]) -> Bool {
  db.saved(month.period) is some(saved)
    and saved.is_rematch_of(month)
    and access.are_around(db, month, others)
}

pub proof fn knows_rejection(db: State, history: History, explanation: Explanation) {
  require db.is_valid() and mirrors(db, history.month, history.others)
  require every line in explanation.lines { history.month.lines.get(line.id) == line }
  claim if was_rejected(db, history.month.period, explanation) { history.has_rejected(explanation) }

  prove every when: Period {
    every rejected: Explanation {
      if db.saved(when) is some(month)
          and (any rejection in month.rejections { rejection.explanation == rejected })
          and says_the_same(db, history.month.period, explanation, when, rejected) {
        history.has_rejected(explanation)
      }
    }
  } by {
    knows_rejection_in(db, history, explanation, when, rejected)
  }
}

proof fn knows_rejection_in(
  db: State,
  history: History,
  explanation: Explanation,
  when: Period,
  rejected: Explanation,
) {
  require db.is_valid() and mirrors(db, history.month, history.others)
  require every line in explanation.lines { history.month.lines.get(line.id) == line }
  require db.saved(when) is some(month)
    and any rejection in month.rejections { rejection.explanation == rejected }
  require says_the_same(db, history.month.period, explanation, when, rejected)
  claim history.has_rejected(explanation)

  prove every a in explanation.lines {
    every b in rejected.lines {
      if is_same_line(db, history.month.period, a, when, b) {
        history.covers(when, b, a) and a.date.year_month() <= when
      }
    }
  } by {
    knows_line(db, history, a, when, b)
  }

  prove explanation.lines[0].date.year_month() <= when
  prove explanation.repeats(rejected, (a, b) => history.covers(when, b, a))

  has_month(db, history, explanation.lines[0], when)
  month = history.month_of(when) else return
  prove any rejection in month.rejections { rejection.explanation == rejected }
  prove history.was_rejected_in(month, explanation)
  prove when == history.month.period or not explanation.speaks_of_statement()
}

proof fn knows_line(db: State, history: History, line: Line, when: Period, rejected: Line) {
  require db.is_valid() and mirrors(db, history.month, history.others)
  require history.month.lines.get(line.id) == line
  require is_same_line(db, history.month.period, line, when, rejected)
  claim history.covers(when, rejected, line) and line.date.year_month() <= when

  place = Place { period: history.month.period, id: line.id }
  is_typed_after_its_date(db, place.period, line)
  traces_alike(db, history, line, place)
  traces_alike(db, history, line, Place { period: when, id: rejected.id })
  has_month(db, history, line, origin(db, place).period)
}

// This is why the months before a line's date can be left out.
pub proof fn is_typed_after_its_date(db: State, period: Period, line: Line) {
  require db.is_valid() and db.saved(period)?.lines.get(line.id) == line
  decreases month_number(period)

  spec typed = origin(db, Place { period, id: line.id })
  claim line.date.year_month() <= typed.period and db.saved(typed.period) is not none

  original_id = line.carried_from else return
  before = period.plus_months(-1) else return
  links.has_original(db.saved(before), db.saved(period), line.id)
  if db.saved(before)?.outstanding(original_id) is some(entry) {
    is_typed_after_its_date(db, before, entry)
  }
}

proof fn traces_alike(db: State, history: History, line: Line, place: Place) {
  require db.is_sound() and mirrors(db, history.month, history.others)
  require history.month.lines.get(line.id) == line
    and line.date.year_month() <= origin(db, place).period
  decreases month_number(place.period)
  claim (history.origins.get(place) else place) == origin(db, place)

  has_month(db, history, line, place.period)
  prove are_distinct(history.month, history.others)
  if source(history.month, history.others, place) is some(from) {
    traces_alike(db, history, line, from)
  }
}

proof fn has_month(db: State, history: History, line: Line, period: Period) {
  require db.is_sound() and mirrors(db, history.month, history.others)
  require history.month.lines.get(line.id) == line and line.date.year_month() <= period
  claim match history.month_of(period) {
    some(month) =>
      month.period == period and db.saved(period) is some(saved) and saved.is_rematch_of(month)
    none => db.saved(period) is none
  }
}
