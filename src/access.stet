// Who may do what. Queries and mutations get their months and processors from these functions, and
// don't test the user themselves.
import calls
import server/backend { User }
import server/private_rows { Reader }
import ../share/periods { Period, title }
import ./month { Month }
import ./processors { Listed }
import ./roles { Role }
import ./state { company, State }

// To sign off is to close a month, or to send one of its corrections back.
pub type Action = read | reconcile | sign_off

table least_role(action: Action) -> Role {
  :read      => :viewer
  :reconcile => :bookkeeper
  :sign_off  => :founder
}

table refusal(action: Action) -> Str {
  :read      => "A founder has to let you in before you can see the books."
  :reconcile => "Only a bookkeeper or a founder can change the books."
  :sign_off  => "Only a founder can close a month or send a correction back."
}

pub fn may(user: User, action: Action) -> Bool { user.role >= least_role(action).rank() }

pub fn permit(user: User, action: Action) {
  if not may(user, action) { fail calls.forbidden(refusal(action)) }
}

// This is the only way for an export to look inside a month or a processor.
fn reader_for(user: User) -> Reader {
  claim succeeds == (user.role > Role.waiting.rank())

  permit(user, :read)
  private_rows.read_as(company)
}

// ## Months

// Returns none if the month hasn't been started.
pub fn find_month(db: State, user: User, period: Period) -> Month? {
  claim succeeds == (user.role > Role.waiting.rank())
  claim if succeeds { identical(result, db.saved(period)) }
  claim if succeeds and result is some(found) { found.period == period }

  read_month(db, reader_for(user), period)
}

pub fn month(db: State, user: User, period: Period) -> Month {
  find_month(db, user, period) else fail calls.not_found("{title(period)} hasn't been started.")
}

pub fn month_to_change(db: State, user: User, period: Period, action: Action) -> Month {
  claim if succeeds {
    may(user, action) and result.period == period and not result.is_closed()
  }

  claim if succeeds { db.saved(period) is some(saved) and identical(saved, result) }

  permit(user, action)
  found = month(db, user, period)
  if found.is_closed() {
    fail calls.invalid("{title(period)} is closed, so it can't be changed.")
  }

  found
}

// The other months that this one's entries may have been in. An entry is never in a month before
// its own date, and may have been taken back from any later one.
pub fn months_around(db: State, user: User, month: Month) -> List<Month> {
  claim if succeeds { are_around(db, month, result) }

  first = month.lines.map((_, line) => line.date.year_month()).min() else return []
  others = db.months.all().from(first).keys().filter(period => period != month.period)
  read_months(db, reader_for(user), others)
}

// Whether `others` are other saved months, and include all since this one's oldest line.
pub spec fn are_around(db: State, month: Month, others: [Month]) -> Bool {
  (every other in others { db.holds(other) and other.period != month.period })
    and every _, line in month.lines {
      every period: Period {
        if line.date.year_month() <= period
            and period != month.period
            and db.saved(period) is not none {
          any other in others { other.period == period }
        }
      }
    }
}

// Gives the oldest first.
pub fn all_months(db: State, user: User) -> List<Month> {
  claim succeeds == may(user, :read)
  claim if succeeds {
    every found in result { db.holds(found) }
  }

  claim if succeeds {
    every period: Period {
      if db.saved(period) is not none {
        any found in result { found.period == period }
      }
    }
  }

  read_months(db, reader_for(user), db.months.all().keys())
}

// This and `read_month` need a Reader, and main.stet lists the few functions that may make one.
pub fn read_months(db: State, reader: Reader, wanted: [Period]) -> List<Month> {
  proved require reader.owner == company
  claim every found in result { db.holds(found) and wanted.has(found.period) }
  claim every period in wanted {
    if db.saved(period) is not none {
      any found in result { found.period == period }
    }
  }

  var months = List<Month>()
  for period in wanted {
    if read_month(db, reader, period) is some(found) { months.push(found) }
  }

  months
}

pub fn read_month(db: State, reader: Reader, period: Period) -> Month? {
  proved require reader.owner == company
  claim identical(result, db.saved(period))
  claim if result is some(found) { found.period == period }

  stored = try db.months.get(period)
  found = try stored.read(reader)
  if found.period != period { panic("a month is saved under its own period") }
  found
}

// ## Processors

// Gives them in alphabetical order.
pub fn processors(db: State, user: User) -> List<Listed> {
  claim succeeds == (user.role > Role.waiting.rank())
  claim if succeeds {
    every listed in result { db.has_processor(listed.processor) }
  }

  reader = reader_for(user)
  found = db.processors.all().keys().filter_map(id => {
    stored = try db.processors.get(id)
    Listed { id, processor: (try stored.read(reader)).processor }
  })

  found.sorted_by(listed => listed.processor.key())
}

pub fn processors_to_change(db: State, user: User) -> List<Listed> {
  permit(user, :reconcile)
  processors(db, user)
}
