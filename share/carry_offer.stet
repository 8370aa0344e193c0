// With "Not cleared yet", the guide offers to carry the rest from that entry's date on.
import ./explanations { Explanation }
import ./ledger { Line }

// The oldest is first.
pub data CarryOffer { entries: List<Line> } where entries.size >= 2

// `shown` is the one of the guide's `proposals` that's on screen. The offer has only what the guide
// would propose singly, so it leaves out an entry whose "Not cleared yet" has been rejected.
pub fn beside(shown: Explanation, proposals: [Explanation]) -> CarryOffer? {
  if shown.kind != :outstanding { return none }

  first_day = shown.date()
  entries = proposals
    .filter(proposal => proposal.kind == :outstanding)
    .flat_map(proposal => proposal.lines)
    .filter(entry => entry.date >= first_day)
    .sorted_by(entry => (entry.date, entry.id))
  if entries.size < 2 { none } else { CarryOffer { entries } }
}
