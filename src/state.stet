// What the server saves, and the rules that every change has to follow.
part state_valid

import server/members
import server/private_rows { Private, Reader }
import server/saved_state
import server/store
import ../share/explanations { Explanation }
import ../share/ledger { Line, total }
import ../share/periods { Period }
import ../share/processor { Processor }
import ./decisions { Match }
import ./links
import ./month { Month }
import ./roles { Role }

// A form shows the message that follows each `where`.
pub type UserName = Text
  where not it.is_blank() and it.char_count() <= 100, "Enter a name of up to 100 characters."

// A server keeps one company's books, so this owns every private row.
pub const company = "company"

pub const max_processors = 20

pub type State {
  pub names: store.Table<Text, UserName> = store.Table(),  // by user id

  // By user id, a copy of each account's email address, since a query that follows changes can't
  // read the accounts. Only show one beside a decision of that account's.
  pub addresses: store.Table<Text, Text> = store.Table(),
  pub months: store.Table<Period, Private<Month>> = store.Table(),
  pub processors: store.Table<Text, Private<SavedProcessor>> = store.Table(),  // by id
}

pub State is store.Tables

pub data SavedProcessor { processor: Processor }

pub fn State.save(edit self, take month: Month) {
  claim @months.differs_only_at(old @months, old month.period)
  claim @saved(old month.period) is some(now) and now.is_revision_of(old month)
  claim @saved(old month.period)?.revision == old month.revision + 1
  claim if (old self).is_linked() and (old self).carries_as(old month) { @is_linked() }
  claim if (old self).is_sound() and (old month).is_sound() { @is_sound() }

  month.count_revision()
  @months.put(month.period, Private(company, month))
  proof untouched_links_last(old self, self)
}

pub fn State.copy_address(edit self, member: members.Member) {
  if @addresses.get(member.id) != member.name { @addresses.put(member.id, member.name) }
}

pub spec fn State.saved(self, period: Period) -> Month? {
  (try @months.row(period)).read(private_rows.read_as(company))
}

pub spec fn State.holds(self, month: Month) -> Bool {
  @saved(month.period) is some(saved) and identical(saved, month)
}

pub spec fn State.has_processor(self, processor: Processor) -> Bool {
  any id: Text {
    @processors.row(id)?.read(private_rows.read_as(company))?.processor == processor
  }
}

pub const database = saved_state.Database<State>.new()

// Users sign in with an email address that they've shown is theirs. Their session is in a cookie.
pub const store_options: saved_state.Options = saved_state.Options {
  members: members.Options {
    token_transport: :cookie,
    names: :confirmed_emails,
    top_role: Role.founder.rank(),  // A founder who leaves can then be removed by another.
  },
}

pub State is saved_state.Stored {
  keeps_members = true
  keeps_jobs = true
  staff_role = Role.founder.rank()  // The lowest rank for an export that takes `Staff`.

  // Whoever makes a change has their address saved with it, so no decision is ever without one.
  fn add_to_change(_before: State, edit after: State, edit tx: saved_state.Tx) {
    if tx.members.get(tx.user_id) is some(member) { after.copy_address(member) }
  }

  // This runs after every change, whichever mutation, job or sign-up made it. If a rule is broken,
  // nothing is saved.
  fn rules(before: State, after: State, edit tx: saved_state.Tx) {
    State { names, addresses, months, processors } = after

    only_own_name = names.all_changes(before.names, (member_id, _, _) => member_id == tx.user_id)
    tx.guard_rule(
      "only a founder can set someone else's name",
      only_own_name or tx.role >= Role.founder.rank(),
    )

    true_addresses = addresses.all_changes(before.addresses, (member_id, _, now) => {
      now == tx.members.get(member_id)?.name
    })

    tx.guard_rule("an account's address is the one that it signs in with", true_addresses)

    // With no caller, as at a start, the app may take back pairs that it made itself.
    reader = private_rows.read_as(company)
    by_bookkeeper = months.all_changes(before.months, (_, was, now) => {
      tx.role >= Role.bookkeeper.rank()
        or (tx.user_id == ""
          and opened(was, reader) is some(earlier)
          and opened(now, reader)?.only_drops_pairs(earlier) == true)
    })

    kept_by_bookkeeper =
      tx.keeps_rule("only a bookkeeper or a founder changes a month", by_bookkeeper)
    proved require kept_by_bookkeeper

    set_by_bookkeeper =
      processors.all_changes(before.processors, (_, _, _) => tx.role >= Role.bookkeeper.rank())
    kept_set_by_bookkeeper =
      tx.keeps_rule("only a bookkeeper or a founder changes a processor", set_by_bookkeeper)
    proved require kept_set_by_bookkeeper

    // So it can't alter an accepted match, a closed month or a rejection.
    leaves_months = processors.all_changes(before.processors, (_, _, _) => {
      months.all_changes(before.months, (_, _, _) => false)
    })

    kept_leaves_months = tx.keeps_rule("a change of processors changes no month", leaves_months)
    proved require kept_leaves_months

    remembers = months.all_changes(before.months, (_, was, now) => {
      keeps_rejections(opened(was, reader), opened(now, reader))
    })

    kept_remembers = tx.keeps_rule("a rejection is never forgotten", remembers)
    proved require kept_remembers

    was_open = months.all_old_rows(before.months, row => row.read(reader)?.closing is none)
    kept_was_open = tx.keeps_rule("a closed month never changes", was_open)
    proved require kept_was_open

    closes_fairly = months.all_changes(before.months, (_, _, now) => {
      month = opened(now, reader) else return true
      month.closing is none or (tx.role >= Role.founder.rank() and is_all_matched(month))
    })

    kept_closes_fairly =
      tx.keeps_rule("only a founder closes a month, with nothing left over", closes_fairly)
    proved require kept_closes_fairly

    // By these two rules, the revision that a founder closes stands for just what they reviewed.
    counts_up = months.all_changes(before.months, (_, was, now) => {
      earlier = opened(was, reader) else return true
      opened(now, reader) is some(later) and later.revision > earlier.revision
    })

    kept_counts_up =
      tx.keeps_rule("a month is never deleted, and each change raises its revision", counts_up)
    proved require kept_counts_up

    closes_as_is = months.all_changes(before.months, (_, was, now) => {
      month = opened(now, reader) else return true
      month.closing is none or (opened(was, reader) is some(earlier) and month.only_closes(earlier))
    })

    kept_closes_as_is = tx.keeps_rule("closing a month changes nothing else in it", closes_as_is)
    proved require kept_closes_as_is

    closes_in_balance = months.all_changes(before.months, (_, _, now) => {
      month = opened(now, reader) else return true
      month.closing is none or agrees_with_statement(month)
    })

    kept_closes_in_balance =
      tx.keeps_rule("a month closes in agreement with its balances", closes_in_balance)
    proved require kept_closes_in_balance

    closes_with_originals = months.all_changes(before.months, (_, _, now) => {
      month = opened(now, reader) else return true
      month.closing is none or strikes_no_only_copy(month.matches)
    })

    kept_closes_with_originals = tx.keeps_rule(
      "a month doesn't close with an entry's only copy struck out",
      closes_with_originals,
    )
    proved require kept_closes_with_originals

    closes_in_order = months.all_changes(before.months, (period, _, now) => {
      opened(now, reader)?.closing is none or is_settled_before(before, period, reader)
    })

    kept_closes_in_order = tx.keeps_rule("months close in order", closes_in_order)
    proved require kept_closes_in_order

    // These never run. state_valid.stet says what they mean.
    if not tx.skips_proof {
      proved require if before.is_linked() { after.is_linked() }
      proved require if before.is_sound() { after.is_sound() }
      proved require after.remembers(before)
    }
  }

  // If a build without this check may have saved the months, a start runs it with an empty
  // `before`, and stops unless they're valid. Changes are proved to keep them so.
  fn invariants(before: State, after: State, edit checks: saved_state.Checks) {
    if before.months.size() > 0 { return }

    checks.guard_rule("each month's lines can be traced", after.check_all_sound())
    checks.guard_rule("outstanding entries and their copies go one to one", after.check_all_links())
  }
}

fn opened(row: Private<Month>?, reader: Reader) -> read Month? {
  from row

  (try row).read(reader)
}

fn keeps_rejections(was: Month?, now: Month?) -> Bool {
  earlier = was else return true
  later = now else return earlier.rejections.is_empty()
  count = earlier.rejections.size
  count <= later.rejections.size and later.rejections[..count] == earlier.rejections
}

fn is_all_matched(month: Month) -> Bool { month.lines.all((id, _) => month.is_matched(id)) }

// A month that has no balances needs some lines.
fn agrees_with_statement(month: Month) -> Bool {
  printed = month.balances else return not month.lines.is_empty()
  printed.opening + total(month.lines.values(), :bank) == printed.closing
}

// For each entry that's struck out as "Entered twice", another for that amount has reached the bank
// or been carried. This doesn't rely on how the guide compares dates and names.
pub fn strikes_no_only_copy(matches: [Match]) -> Bool {
  matches.all(made => {
    made.explanation.kind != :duplicate or made.explanation.lines.all(entry => {
      matches.any(kept => keeps_copy(kept.explanation, entry))
    })
  })
}

fn keeps_copy(kept: Explanation, entry: Line) -> Bool {
  (kept.kind == :outstanding or kept.lines.any(line => line.side == :bank))
    and kept.lines.any(
      line => line.id != entry.id and (line.side, line.amount) == (entry.side, entry.amount)
    )
}

// Whether each earlier month is closed, or has no lines.
fn is_settled_before(db: State, period: Period, reader: Reader) -> Bool {
  db.months.all().keys().all(earlier => {
    if earlier >= period { return true }
    row = db.months.get(earlier)
    month = opened(row, reader) else return true
    month.closing is not none or month.lines.is_empty()
  })
}
