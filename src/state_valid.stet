// What's true of the saved months taken together.
part of state

pub spec fn State.is_valid(self) -> Bool { @is_sound() and @is_linked() }

pub proof fn new_state_is_valid() { claim State {}.is_valid() }

pub spec fn State.is_sound(self) -> Bool {
  every period: Period {
    if @saved(period) is some(month) { month.period == period and month.is_sound() }
  }
}

spec fn State.remembers(self, earlier: State) -> Bool {
  every period: Period {
    if earlier.saved(period) is some(was) { @saved(period) is some(now) and now.remembers(was) }
  }
}

// Nothing has changed but open months, which are still open and have forgotten nothing. A mutation
// that claims this spares `State.rules` a long search through its code.
pub spec fn State.only_revises(self, earlier: State) -> Bool {
  identical(self, State { ..earlier, months: @months })
    and (if earlier.is_linked() { @is_linked() })
    and (if earlier.is_sound() { @is_sound() })
    and every period: Period {
      identical(@months.row(period), earlier.months.row(period))
        or (@saved(period) is some(now) and now.closing is none and match earlier.saved(period) {
          some(was) => now.revision > was.revision and goes_on_from(now, was)
          none => earlier.months.row(period) is none
        })
    }
}

pub spec fn goes_on_from(now: Month, was: Month) -> Bool {
  was.closing is none and now.closing is none and now.remembers(was) and keeps_rejections(was, now)
}

fn State.check_all_sound(self) -> Bool {
  claim result == @is_sound()

  reader = private_rows.read_as(company)
  for period in @months.all().keys() {
    row = @months.get(period)
    month = opened(row, reader) else continue
    if month.period != period or not month.check_sound() { return false }
  }

  true
}

pub spec fn State.is_linked(self) -> Bool {
  opaque

  every period: Period { @links_on(period) }
}

// Whether the month is linked to the one after it.
pub spec fn State.links_on(self, period: Period) -> Bool {
  if period.plus_months(1) is some(next) { links.are_linked(@saved(period), @saved(next)) }
}

// Whether the saved month has the same outstanding entries and copies as this one.
pub spec fn State.carries_as(self, month: Month) -> Bool {
  links.have_same_outstanding(@saved(month.period), month)
    and links.have_same_copies(@saved(month.period), month)
}

fn State.check_all_links(self) -> Bool {
  claim result == @is_linked()

  started = @months.all().keys()
  for at, period in started {
    invariant every done in started[..at] { @fits_in(done) }

    if period.plus_months(-1) is some(previous) and not @check_link(previous) { return false }
    if not @check_link(period) { return false }
  }

  true
}

// Whether the month is linked to those on either side.
spec fn State.fits_in(self, period: Period) -> Bool {
  @links_on(period) and if period.plus_months(-1) is some(previous) { @links_on(previous) }
}

fn State.check_link(self, period: Period) -> Bool {
  claim result == @links_on(period)

  next = period.plus_months(1) else return true
  (earlier, later) = (@months.get(period), @months.get(next))
  reader = private_rows.read_as(company)
  links.check_links(opened(earlier, reader), opened(later, reader))
}

// A link lasts unless its outstanding entries or its copies change.
pub proof fn untouched_links_last(was: State, now: State) {
  claim every period: Period {
    if was.links_on(period) and is_untouched(was, now, period) { now.links_on(period) }
  } by {
    if period.plus_months(1) is some(next) {
      links.stay_linked(was.saved(period), was.saved(next), now.saved(period), now.saved(next))
    }
  }
}

pub spec fn is_untouched(was: State, now: State, period: Period) -> Bool {
  links.have_same_outstanding(was.saved(period), now.saved(period))
    and if period.plus_months(1) is some(next) {
      links.have_same_copies(was.saved(next), now.saved(next))
    }
}
