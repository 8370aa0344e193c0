// An entry that hasn't cleared the bank is carried into the next month, to be matched there. Both
// months change in one transaction, so the entry is never lost between them.
import calls
import server/backend { User }
import ../share/explanations { Explanation }
import ../share/periods { Period }
import ./access
import ./links
import ./month { Month }
import ./pairing { save_paired }
import ./state { State }

// Saves a month that has just accepted an explanation, and carries any outstanding entries forward.
pub fn save_accepted(edit db: State, user: User, month: Month, accepted: Explanation) {
  proved require db.saved(month.period) is some(was)
    and links.have_same_copies(was, month)
    and if accepted.kind == :outstanding {
      links.adds_outstanding(accepted, was, month)
    } else {
      links.have_same_outstanding(was, month)
    }

  claim if succeeds and (old db).is_linked() { db.is_linked() }
  claim if succeeds and (old db).is_sound() and month.is_sound() { db.is_sound() }
  claim if succeeds and is_next_draft(old db, month) { db.only_revises(old db) }
  claim if succeeds {
    db.saved(month.period) is some(saved) and saved.is_revision_of(month)
  }

  if accepted.kind != :outstanding { return db.save(month) }

  following = after(month.period)
  if not db.months.has(following) { db.save(Month(following)) }
  var next = access.month_to_change(db, user, following, :reconcile)
  spec before = db
  next.add_carried(accepted)
  db.save(month)
  save_paired(edit db, user, next)
  proof carry_keeps_valid(accepted, before, db, month.period, following)
}

// Reverses `save_accepted`. It fails if someone has matched a carried entry in the next month.
pub fn save_undone(edit db: State, user: User, month: Month, undone: Explanation) {
  proved require db.saved(month.period) is some(was)
    and links.have_same_copies(was, month)
    and if undone.kind == :outstanding {
      links.drops_outstanding(undone, was, month)
    } else {
      links.have_same_outstanding(was, month)
    }

  claim if succeeds and (old db).is_linked() { db.is_linked() }
  claim if succeeds and (old db).is_sound() and month.is_sound() { db.is_sound() }
  claim if succeeds and is_next_draft(old db, month) { db.only_revises(old db) }

  if undone.kind != :outstanding { return db.save(month) }

  following = after(month.period)
  var next = access.month_to_change(db, user, following, :reconcile)
  next.remove_carried(undone)
  db.save(month)
  save_paired(edit db, user, next)
  proof carry_keeps_valid(undone, old db, db, month.period, following)
}

// The month is the saved one, with some changes that leave it open.
spec fn is_next_draft(db: State, month: Month) -> Bool {
  db.saved(month.period) is some(was)
    and month.revision == was.revision
    and state.goes_on_from(month, was)
    and if was.is_sound() { month.is_sound() }
}

fn after(period: Period) -> Period {
  claim if succeeds { result != period and period.plus_months(1) == result }

  period.plus_months(1) else fail calls.invalid("There's no month after that one.")
}

proof fn carry_keeps_valid(
  carry: Explanation,
  was: State,
  now: State,
  period: Period,
  next: Period,
) {
  require period.plus_months(1) == next
  require every other: Period {
    other == period or other == next or identical(now.saved(other), was.saved(other))
  }

  require links.have_same_copies(was.saved(period), now.saved(period))
  require links.have_same_outstanding(was.saved(next), now.saved(next))
  require (was.saved(period), was.saved(next), now.saved(period), now.saved(next))
      is (some(earlier), some(later), some(new_earlier), some(new_later))
    and ((links.adds_outstanding(carry, earlier, new_earlier)
        and new_later.has_gained(later, carry.lines))
      or (links.drops_outstanding(carry, earlier, new_earlier)
        and new_later.has_lost(later, carry)))
  claim if was.is_linked() { now.is_linked() }

  if not was.is_linked() { return }
  (some(earlier), some(later)) = (was.saved(period), was.saved(next)) else return
  (some(new_earlier), some(new_later)) = (now.saved(period), now.saved(next)) else return
  if links.adds_outstanding(carry, earlier, new_earlier)
      and new_later.has_gained(later, carry.lines) {
    links.carry_links(carry, earlier, later, new_earlier, new_later)
  } else {
    links.undo_links(carry, earlier, later, new_earlier, new_later)
  }

  state.untouched_links_last(was, now)
}
