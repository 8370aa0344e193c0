// With "Not cleared yet", the guide offers to carry the rest from that entry's date on.
import ./explanations { Explanation }
import ./ledger { Line }

// The oldest is first.
pub data CarryOffer { entries: List<Line> } where entries.size >= 2

// `shown` is the one of the guide's `proposals` that's on screen. The offer has only what the guide
// would propose singly, so it leaves out an entry whose "Not cleared yet" has been rejected.
pub fn beside(shown: Explanation, proposals: [Explanation]) -> CarryOffer? {
  claim if result is some(offer) {
    every entry: Line { offer.entries.has(entry) == belongs(entry, shown, proposals) }
  }

  if shown.kind != :outstanding { return none }

  var entries = List<Line>()
  for at, proposal in proposals {
    invariant every entry: Line { entries.has(entry) == belongs(entry, shown, proposals[..at]) }

    if proposal.kind == :outstanding {
      entries += proposal.lines.filter(entry => entry.date >= shown.date())
    }
  }

  entries.sort_by(entry => (entry.date, entry.id))
  if entries.size < 2 { none } else { CarryOffer { entries } }
}

spec fn belongs(entry: Line, shown: Explanation, proposals: [Explanation]) -> Bool {
  entry.date >= shown.date()
    and any proposal in proposals { proposal.kind == :outstanding and proposal.lines.has(entry) }
}
