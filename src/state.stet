// What the server saves, and the rules that every change has to follow.
import server/members
import server/private_rows { Private, Reader }
import server/saved_state
import server/store
import ../share/periods { Period }
import ./month { Month }
import ./roles { Role }

// A form shows the message that follows each `where`.
pub type UserName = Text
  where not it.is_blank() and it.char_count() <= 100, "Enter a name of up to 100 characters."

// A server keeps one company's books, so this owns every private row.
pub const company = "company"

pub type State {
  // By user id. Show these to others, and not email addresses.
  pub names: store.Table<Text, UserName> = store.Table(),
  pub months: store.Table<Period, Private<Month>> = store.Table(),
}

pub State is store.Tables

pub fn State.save(edit self, take month: Month) {
  claim @months.differs_only_at(old @months, old month.period)
  claim @saved(old month.period) is some(now) and now.is_revision_of(old month)

  month.count_revision()
  @months.put(month.period, Private(company, month))
}

pub spec fn State.saved(self, period: Period) -> Month? {
  (try @months.row(period)).read(private_rows.read_as(company))
}

pub const database = saved_state.Database<State>.new()

// Users sign in with an email address that they've shown is theirs. Their session is in a cookie.
pub const store_options: saved_state.Options = saved_state.Options {
  members: members.Options {
    token_transport: :cookie,
    names: :confirmed_emails,
    top_role: Role.founder.rank(),  // A founder who leaves can then be removed by another.
  },
}

pub State is saved_state.Stored {
  keeps_members = true
  keeps_jobs = true
  staff_role = Role.founder.rank()  // The lowest rank for an export that takes `Staff`.

  // This runs after every change, whichever mutation, job or sign-up made it. If a rule is broken,
  // nothing is saved.
  fn rules(before: State, after: State, edit tx: saved_state.Tx) {
    State { names, months } = after

    only_own_name = names.all_changes(before.names, (member_id, _, _) => member_id == tx.user_id)
    tx.guard_rule(
      "only a founder can set someone else's name",
      only_own_name or tx.role >= Role.founder.rank(),
    )

    by_bookkeeper =
      months.all_changes(before.months, (_, _, _) => tx.role >= Role.bookkeeper.rank())
    kept_by_bookkeeper =
      tx.keeps_rule("only a bookkeeper or a founder changes a month", by_bookkeeper)
    proved require kept_by_bookkeeper

    reader = private_rows.read_as(company)
    remembers = months.all_changes(before.months, (_, was, now) => {
      keeps_rejections(opened(was, reader), opened(now, reader))
    })

    kept_remembers = tx.keeps_rule("a rejection is never forgotten", remembers)
    proved require kept_remembers

    was_open = months.all_old_rows(before.months, row => row.read(reader)?.closing is none)
    kept_was_open = tx.keeps_rule("a closed month never changes", was_open)
    proved require kept_was_open

    closes_fairly = months.all_changes(before.months, (_, _, now) => {
      month = opened(now, reader) else return true
      month.closing is none or (tx.role >= Role.founder.rank() and is_all_matched(month))
    })

    kept_closes_fairly =
      tx.keeps_rule("only a founder closes a month, with nothing left over", closes_fairly)
    proved require kept_closes_fairly
  }
}

fn opened(row: Private<Month>?, reader: Reader) -> read Month? {
  from row

  (try row).read(reader)
}

fn keeps_rejections(was: Month?, now: Month?) -> Bool {
  earlier = was else return true
  later = now else return earlier.rejections.is_empty()
  count = earlier.rejections.size
  count <= later.rejections.size and later.rejections[..count] == earlier.rejections
}

fn is_all_matched(month: Month) -> Bool { month.lines.all((id, _) => month.is_matched(id)) }
