// What people do to matches without the guide.
import calls { Seen }
import server/backend { Now, User }
import ../share/explanations { Explanation }
import ../share/periods { Period }
import ./access
import ./carrying
import ./decisions { Decision, Note }
import ./state { State }

// The person states the correction, as part of `seen`. This may repeat what was rejected, since
// nobody is being offered it, and it's the only way back from a rejection that was a mistake.
export mutation by_hand(
  user: User,
  now: Now,
  edit db: State,
  period: Period,
  seen: Seen<Explanation>,
  note: Note,
) {
  var month = access.month_to_change(db, user, period, :reconcile)
  chosen = seen.value
  check_may_be_chosen(chosen, note)
  month.accept(chosen, Decision(db, user, now, note))
  carrying.save_accepted(edit db, user, month, chosen)
}

fn check_may_be_chosen(chosen: Explanation, note: Note) {
  if chosen.kind == :outstanding and chosen.lines.all(line => line.side == :books) { return }

  // A founder would take any other kind for the guide's own finding.
  if chosen.kind != :by_hand {
    fail calls.invalid("That kind of match can't be made by hand.")
  }

  if chosen.correction != 0 and note.is_blank() {
    fail calls.invalid("Say why the books need this correction.", field: "note")
  }
}

// The guide may offer an undone match again. But an obvious pair counts as rejected, since the app
// would otherwise make it again without asking.
export mutation undo(user: User, now: Now, edit db: State, period: Period, seen: Explanation) {
  var month = access.month_to_change(db, user, period, :reconcile)
  undone = month.undo(seen)
  if undone.decision is none { month.reject(seen, Decision(db, user, now)) }
  carrying.save_undone(edit db, user, month, seen)
}
