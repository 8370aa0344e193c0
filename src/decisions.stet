// What people decide about explanations.
import server/backend { User }
import ../share/explanations { Explanation }
import ./account
import ./state { State }

pub type Note = Text where it.char_count() <= 300, "Keep the note to 300 characters."

// It keeps the name that the person had then, so a closed month always reads the same.
pub data Decision { user_id: Text, name: Text, at: Moment, note: Note = "" }

pub fn Decision.new(db: State, user: User, at: Moment, note: Note = "") -> Decision {
  Decision { user_id: user.id, name: account.name_of(db, user.id), at, note }
}

// An obvious pair has no decision, since the app made it.
pub data Match { explanation: Explanation, decision: Decision? }

pub fn Match.is_carry(self) -> Bool { @decision is not none and @explanation.kind == :outstanding }

pub data Rejection { explanation: Explanation, decision: Decision }
