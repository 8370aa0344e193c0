// Reading the guide's proposals, accepting or rejecting one, and carrying several in one go.
import calls { Seen }
import server/backend { Now, User }
import ../share/carry_offer { CarryOffer }
import ../share/explanations { Explanation }
import ../share/ledger { Line }
import ../share/periods { Period }
import ../share/processor { Processor }
import ./access
import ./carrying
import ./decisions { Decision }
import ./history { History, knows_rejection }
import ./month { Month }
import ./proposals
import ./repeating { has_recorded, was_rejected }
import ./roles { Role }
import ./state { State }

export query proposed(user: User, db: State, period: Period) -> List<Explanation> {
  // A rejected explanation is never offered again, in any month.
  claim if succeeds and db.is_valid() {
    every proposal in result { not was_rejected(db, period, proposal) }
  }

  claim if succeeds {
    every proposal in result { proposal.carries_only_entries() }
  }

  // Until something in the month is rejected, each unmatched line has a proposal.
  claim if succeeds and db.saved(period) is some(saved) and saved.rejections.is_empty() {
    every id, _ in saved.lines {
      saved.is_matched(id) or any proposal in result { proposal.has(id) }
    }
  }

  month = access.month(db, user, period)
  others = access.months_around(db, user, month)
  history = History(month, others)
  found = proposals.for_month(history, processors(db, user))
  prove every proposal in found {
    if db.is_valid() { not was_rejected(db, period, proposal) }
  } by {
    knows_rejection(db, history, proposal)
  }

  found
}

// Mutations run one at a time. So if two people accept at once, the second finds the lines taken.
export mutation accept(
  user: User,
  now: Now,
  edit db: State,
  period: Period,
  seen: Seen<Explanation>,
) {
  // A payout is only accepted while the company has a processor with just that name and terms.
  claim if succeeds and seen.value.processor is some(shown) { (old db).has_processor(shown) }
  claim if succeeds {
    user.role >= Role.bookkeeper.rank() and db.only_revises(old db)
  }

  var month = access.month_to_change(db, user, period, :reconcile)
  check_still_proposed(db, user, month, seen.value)
  month.accept(seen.value, Decision(db, user, now))
  carrying.save_accepted(edit db, user, month, seen.value)
}

export mutation reject(
  user: User,
  now: Now,
  edit db: State,
  period: Period,
  seen: Seen<Explanation>,
) {
  claim if succeeds { has_recorded(db, period, seen.value) }

  var month = access.month_to_change(db, user, period, :reconcile)
  check_still_proposed(db, user, month, seen.value)
  month.reject(seen.value, Decision(db, user, now))
  db.save(month)
}

// Accepts "Not cleared yet" for each entry that the person was shown. It's one change to the store,
// so a refusal partway through saves nothing.
export mutation carry(
  user: User,
  now: Now,
  edit db: State,
  period: Period,
  seen: Seen<CarryOffer>,
) {
  // Just the entries that were shown are carried, each by itself, and in this person's name.
  claim if succeeds {
    (old db).saved(period) is some(was)
      and db.saved(period) is some(saved)
      and adds_carries(was, saved, seen.value.entries, user.id)
  }

  // None had been edited, deleted or matched since, or had its carry rejected.
  claim if succeeds {
    (old db).saved(period) is some(was) and every entry in seen.value.entries { was.is_free(entry) }
  }

  claim if succeeds and (old db).is_valid() {
    every entry in seen.value.entries { is_unrejected(old db, period, entry) }
  }

  claim if succeeds {
    user.role >= Role.bookkeeper.rank() and db.only_revises(old db)
  }

  var month = access.month_to_change(db, user, period, :reconcile)
  entries = seen.value.entries
  check_still_offered(db, user, period, entries)
  accept_singly(edit month, entries, Decision(db, user, now))

  // The next month gets its copies together, so that it's only paired and saved once.
  carrying.save_accepted(edit db, user, month, Explanation(:outstanding, entries))
}

// Accepting one may change the others' proposals, so they're all checked before any is accepted.
fn check_still_offered(db: State, user: User, period: Period, entries: [Line]) {
  claim if succeeds {
    every entry in entries {
      entry.side == :books and if db.is_valid() { is_unrejected(db, period, entry) }
    }
  }

  current = proposed(user, db, period)
  for entry in entries {
    if not current.any(proposal => is_carry_of(proposal, entry)) {
      fail calls.invalid(
        "“{entry.description}” has changed, or no longer belongs in the offer, so nothing was carried. Have another look."
      )
    }
  }
}

fn is_carry_of(proposal: Explanation, entry: Line) -> Bool {
  proposal.kind == :outstanding and proposal.lines is [only] and only == entry
}

// The entry's own "Not cleared yet" repeats no rejection.
spec fn is_unrejected(db: State, period: Period, entry: Line) -> Bool {
  any single: Explanation {
    single.kind == :outstanding and single.lines == [entry] and not was_rejected(db, period, single)
  }
}

fn accept_singly(edit month: Month, entries: [Line], decision: Decision) {
  claim if succeeds { has_accepted(old month, month, entries, decision.user_id) }

  for at, entry in entries {
    invariant has_accepted(old month, month, entries[..at], decision.user_id)

    month.accept(Explanation(:outstanding, [entry]), decision)
  }
}

// `now` has the matches that `was` had, and then a "Not cleared yet" of this user's for each entry.
spec fn adds_carries(was: Month, now: Month, entries: [Line], user_id: Str) -> Bool {
  count = was.matches.size
  now.matches.size == count + entries.size
    and now.matches[..count] == was.matches
    and every i, entry in entries {
      made = now.matches[count + i]
      made.is_carry() and made.explanation.lines == [entry] and made.decision?.user_id == user_id
    }
}

// Nothing else has changed, and no other entry has become outstanding.
spec fn has_accepted(was: Month, now: Month, entries: [Line], user_id: Str) -> Bool {
  adds_carries(was, now, entries, user_id)
    and now.is_rematch_of(was)
    and now.revision == was.revision
    and (if was.is_sound() { now.is_sound() })
    and (every entry in entries { was.is_free(entry) })
    and every id: Int {
      is_listed = any entry in entries { entry.id == id }
      now.outstanding(id) == if is_listed { was.lines.get(id) } else { was.outstanding(id) }
    }
}

// The explanation comes from the browser, so it may be out of date, or made up.
fn check_still_proposed(db: State, user: User, month: Month, explanation: Explanation) {
  proved require db.holds(month)
  claim if succeeds and db.is_valid() { not was_rejected(db, month.period, explanation) }
  claim if succeeds and explanation.processor is some(shown) { db.has_processor(shown) }

  month.check_free(explanation.lines)
  others = access.months_around(db, user, month)
  history = History(month, others)
  proof if db.is_valid() { knows_rejection(db, history, explanation) }
  if history.has_rejected(explanation) {
    fail calls.invalid("Someone has just rejected that explanation.")
  }

  current = processors(db, user)
  if explanation.processor is some(shown) and not current.has(shown) {
    fail calls.invalid("Someone has just changed or removed {shown.name}. Have another look.")
  }

  if not proposals.for_month(history, current).has(explanation) {
    fail calls.invalid("The month has changed, and the guide no longer proposes that.")
  }
}

fn processors(db: State, user: User) -> List<Processor> {
  access.processors(db, user).map(listed => listed.processor)
}
