// What people decide about explanations.
import server/backend { User }
import server/store
import ../share/explanations { Explanation }
import ./account
import ./state { State }

pub type Note = Text where it.char_count() <= 300, "Keep the note to 300 characters."

// It keeps the name that the person had then, so a closed month always reads the same. Only `new`
// makes one, and only the sign-in makes a User, so nobody can decide under another account.
pub type Decision {
  pub readonly user_id: Text,
  pub readonly name: Text,
  pub readonly at: Moment,
  pub readonly note: Note = "",
}

pub Decision is store.Row

pub fn Decision.new(db: State, user: User, at: Moment, note: Note = "") -> Decision {
  claim result.user_id == user.id

  Decision { user_id: user.id, name: account.name_of(db, user.id), at, note }
}

// An obvious pair has no decision, since the app made it.
pub data Match { explanation: Explanation, decision: Decision? }

pub fn Match.is_carry(self) -> Bool { @decision is not none and @explanation.kind == :outstanding }

pub data Rejection { explanation: Explanation, decision: Decision }
