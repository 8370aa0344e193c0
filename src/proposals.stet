// Works out what the guide proposes. It follows its hunches from the likeliest to the least likely,
// and each takes its lines away from those that come after.
import ../share/explanations { Explanation }
import ../share/ledger { Line, on_side }
import ../share/processor { Processor }
import ./history { History }
import ./hunches { Evidence, Hunch }
import ./month { Month }

// Gives the likeliest first. No two share a line, so accepting one never spoils another.
pub fn for_month(history: History, processors: [Processor]) -> List<Explanation> {
  claim every proposal in result { not history.has_rejected(proposal) }

  // These would notice a mistake in `has_rejected`, which the claim above shares with the code.
  claim every rejection in history.month.rejections { not result.has(rejection.explanation) }
  claim every proposal in result {
    every other in history.others { not history.strikes_out_kept(other, proposal) }
  }

  // Each can be accepted, and no two share a line.
  claim are_free(result, history.month) and are_apart(result)

  // Only an entry is ever said to be outstanding.
  claim every proposal in result { proposal.carries_only_entries() }

  // A guide that proposed nothing would keep all of those.
  claim if history.month.rejections.is_empty() { account_for(history.month, result, []) }

  evidence = Evidence(history, processors)
  var free = history.month.unmatched(), proposals = List<Explanation>()
  for followed, hunch in Hunch.all {
    invariant account_for(history.month, proposals, free)
    invariant every done in Hunch.all[..followed] {
      if done.takes_any_line(history.month) {
        every line in free { line.side != done.side }
      }
    }

    invariant are_free(proposals, history.month) and are_apart(proposals)
    invariant is_left(free, proposals, history.month)

    spec was_free = free
    starts = on_side(free, hunch.side)
    prove every j in 0..starts.size {
      every i in 0..j { starts[i].id != starts[j].id }
    }

    for at, line in starts {
      invariant are_free(proposals, history.month) and are_apart(proposals)
      invariant is_left(free, proposals, history.month)
      invariant every i in at..starts.size { free.has(starts[i]) }
      invariant account_for(history.month, proposals, free)
      invariant every left in free { was_free.has(left) }
      invariant if hunch.takes_any_line(history.month) {
        every i in 0..at { not free.has(starts[i]) }
      }

      proposal = hunch.follow(line, free, proposals, evidence) else continue
      prove every i in at + 1..starts.size { not proposal.has(starts[i].id) } by {
        leaves_other_start(history.month, proposal, line, starts[i])
      }

      free.retain(other => not proposal.has(other.id))
      proposals.push(proposal)
    }
  }

  proposals
}

// A proposal has only one line on the side where its hunch starts.
proof fn leaves_other_start(month: Month, proposal: Explanation, line: Line, other: Line) {
  require month.lines.get(other.id) == other and other.id != line.id
  require every part in proposal.lines {
    part == line or (part.side != other.side and month.lines.get(part.id) == part)
  }

  claim not proposal.has(other.id)
}

// Each of the month's lines is in a match, in a proposal or in `free`.
spec fn account_for(month: Month, proposals: [Explanation], free: [Line]) -> Bool {
  every id, line in month.lines {
    month.is_matched(id) or free.has(line) or any proposal in proposals { proposal.has(id) }
  }
}

spec fn are_free(proposals: [Explanation], month: Month) -> Bool {
  every proposal in proposals {
    every line in proposal.lines { month.is_free(line) }
  }
}

spec fn are_apart(proposals: [Explanation]) -> Bool {
  every j in 0..proposals.size {
    every i in 0..j {
      every line in proposals[j].lines { not proposals[i].has(line.id) }
    }
  }
}

// No line is in `free` twice, or is also in a match or a proposal.
spec fn is_left(free: [Line], proposals: [Explanation], month: Month) -> Bool {
  (every j in 0..free.size {
    every i in 0..j { free[i].id != free[j].id }
  })
    and every line in free {
      month.is_free(line) and every proposal in proposals { not proposal.has(line.id) }
    }
}
