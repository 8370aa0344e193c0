// What people decide about explanations.
import ../share/explanations { Explanation }

pub type Note = Text where it.char_count() <= 300, "Keep the note to 300 characters."

pub data Decision { user_id: Text, at: Moment, note: Note = "" }

// An obvious pair has no decision, since the app made it.
pub data Match { explanation: Explanation, decision: Decision? }

pub data Rejection { explanation: Explanation, decision: Decision }
