// Works out what the guide proposes. It follows its hunches from the likeliest to the least likely,
// and each takes its lines away from those that come after.
import ../share/explanations { Explanation }
import ../share/ledger { on_side }
import ./history { History }
import ./hunches { Hunch }

// Gives the likeliest first. No two share a line, so accepting one never spoils another.
pub fn for_month(history: History) -> List<Explanation> {
  claim every proposal in result { not history.has_rejected(proposal) }

  // These would notice a mistake in `has_rejected`, which the claim above shares with the code.
  claim every rejection in history.month.rejections { not result.has(rejection.explanation) }
  claim every proposal in result {
    every other in history.others { not history.strikes_out_kept(other, proposal) }
  }

  var free = history.month.unmatched(), proposals = List<Explanation>()
  for hunch in Hunch.all {
    for line in on_side(free, hunch.side) {
      proposal = hunch.follow(line, free, history, proposals) else continue
      free.retain(other => not proposal.has(other.id))
      proposals.push(proposal)
    }
  }

  proposals
}
