// Entering the statement and the books.
import calls { Edit }
import server/backend { User }
import ../share/balances { Balances }
import ../share/ledger { Details, Line, Side }
import ../share/periods { Period }
import ./access
import ./pairing { save_paired }
import ./state { State }

// Adds all of the lines, or none of them.
export mutation add(user: User, edit db: State, period: Period, side: Side, typed: List<Details>) {
  var month = access.month_to_change(db, user, period, :reconcile)
  for details in typed { month.add_line(side, details) }
  save_paired(edit db, user, month)
}

export mutation change(
  user: User,
  edit db: State,
  period: Period,
  id: Int,
  typed: Edit<Details>,
) -> Details {
  var month = access.month_to_change(db, user, period, :reconcile)
  details = typed.over(month.line(id).details())
  month.change_line(id, details)
  save_paired(edit db, user, month)
  details
}

export mutation remove(user: User, edit db: State, period: Period, seen: List<Line>) {
  var month = access.month_to_change(db, user, period, :reconcile)
  spec was = month
  for line in seen {
    invariant month.remembers(was) and db.carries_as(month)

    month.remove_line(line)
  }

  save_paired(edit db, user, month)
}

export mutation set_balances(
  user: User,
  edit db: State,
  period: Period,
  typed: Edit<Balances?>,
) -> Balances? {
  var month = access.month_to_change(db, user, period, :reconcile)
  printed = typed.over(month.balances)
  month.set_balances(printed)
  db.save(month)
  printed
}
