import time
import zone

// The calendar month that a statement covers. In an address, it's written as 2027-02.
pub type Period = time.YearMonth

pub fn title(period: Period) -> Text { zone.format("%B %Y", period.first_day().start_of_day()) }

expect title(Period { year: 2027, month: 2 }) == "February 2027"
