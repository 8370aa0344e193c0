import time
import zone
import ./ledger { Side }

// The calendar month that a statement covers. In an address, it's written as 2027-02.
pub type Period = time.YearMonth

pub fn title(period: Period) -> Text { zone.format("%B %Y", period.first_day().start_of_day()) }

expect title(Period { year: 2027, month: 2 }) == "February 2027"

// Says why a line with this date doesn't belong in the period, if it doesn't. An entry may be
// older, as is a check that was written before the first month.
pub fn date_problem(period: Period, side: Side, date: time.Date) -> Text? {
  match side {
    :bank if date.year_month() != period => "A statement line has to be dated in {title(period)}."
    :books if date.year_month() > period => "An entry can't be dated after {title(period)}."
    else => none
  }
}

// Says that the period is still to come, if it is. This goes by UTC.
pub fn not_begun(period: Period, now: Moment) -> Text? {
  if period.first_day() > time.date(now) { "{title(period)} hasn't begun yet." } else { none }
}
