// What people do to matches without the guide.
import server/backend { Now, User }
import ../share/explanations { Explanation }
import ../share/periods { Period }
import ./access
import ./carrying
import ./decisions { Decision }
import ./state { State }

// The guide may offer an undone match again. But an obvious pair counts as rejected, since the app
// would otherwise make it again without asking.
export mutation undo(user: User, now: Now, edit db: State, period: Period, seen: Explanation) {
  var month = access.month_to_change(db, user, period, :reconcile)
  undone = month.undo(seen)
  if undone.decision is none { month.reject(seen, Decision { user_id: user.id, at: now }) }
  db.save(month)
  carrying.take_back(edit db, user, period, seen)
}
