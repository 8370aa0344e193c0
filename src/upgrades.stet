// Mends what earlier builds saved. Each start runs these steps, which leave alone what's in order.
import server/private_rows
import server/rules
import ../share/periods { Period }
import ./access
import ./pairing { knows_pairs, pairs_nothing_rejected }
import ./state { company, database, State }

pub fn run() {
  copy_addresses()
  unpair_sent_back()
}

// An earlier build saved decisions without their makers' addresses.
fn copy_addresses() {
  database.change(rules.no_caller(), (db, tx) => {
    for member in tx.members.list().items { db.copy_address(member) }
  })
}

// An earlier build paired lines whose match by hand had been sent back.
fn unpair_sent_back() {
  for period in database.state().months.all().keys() {
    database.change(rules.no_caller(), (db, _) => unpair_sent_back_in(edit db, period))
  }
}

fn unpair_sent_back_in(edit db: State, period: Period) {
  claim if db.is_valid() and (old db).saved(period) is some(was) and was.closing is none {
    pairs_nothing_rejected(db, period)
      or every rejection in was.rejections { rejection.explanation.kind != :by_hand }
  }

  reader = private_rows.read_as(company)
  saved = access.read_month(db, reader, period) else return
  if saved.is_closed() or saved.rejections.all(it => it.explanation.kind != :by_hand) { return }

  others = access.read_months(db, reader, db.months.all().keys().filter(other => other != period))
  var month = saved
  month.drop_rejected_pairs(others)
  spec kept = month.matches
  if month.matches != saved.matches { db.save(month) }
  proof knows_pairs(db, saved, others, kept)
}
