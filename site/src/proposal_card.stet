// One proposal, with the buttons that decide it.
import calls
import locale
import ../../share/explanations { Explanation }
import ../../share/money { dollars }
import ../../share/wording
import ../../src/guide
import ../../src/months { Sheet }
import ./comparison { Comparison }
import ./sentence { Sentence }

table Choice | label: Str {
  accept     | "Accept"
  reject     | "Reject"
  put_off    | "Decide later"
}

pub view ProposalCard(sheet: Sheet, proposal: Explanation, place: Str, on.skip) {
  // If someone else's decision puts another proposal here, the next press is stopped.
  live decision = calls.deciding_on(proposal)

  action choose(choice: Choice) {
    skip if running

    match choice {
      :accept => await Server.guide.accept(sheet.period, @decision.seen)
      :reject => await Server.guide.reject(sheet.period, @decision.seen)
      :put_off => on.skip()
    }
  }

  <article class="card stack proposal">
    <div aria-live="polite">
      <p class="place">"Explanation {place}"</p>
      <h2>"{proposal.kind.title}?"</h2>
      <p class="reasoning">{wording.reasoning(proposal)}</p>
    </div>
    <Comparison explanation={proposal}/>
    <Lookalikes sheet={sheet} proposal={proposal}/>
    <p class="outcome">
      <strong><Sentence text={wording.correction(proposal)}/></strong>
      " Accepting leaves {dollars(sheet.summary.unexplained - proposal.explains())} unexplained."
    </p>
    <div class="row">
      for choice in Choice.all if sheet.may_reconcile or choice == :put_off {
        <button
          class.primary={choice == :accept}
          class.ghost={choice == :put_off}
          on.click={choose(choice)}
        >
          {choice.label}
        </button>
      }
      if sheet.may_reconcile {
        <small class="muted end">"What you reject is never offered again."</small>
      }
    </div>
  </article>
}

const max_lookalikes = 4

// Other lines for the same amount are what a person would check before deciding.
view Lookalikes(sheet: Sheet, proposal: Explanation) {
  live others = sheet.lines.filter(line => {
    not proposal.has(line.id) and proposal.lines.any(own => own.amount == line.amount)
  })

  if not @others.is_empty() {
    <ul class="lookalikes">
      for line in @others[..min(@others.size, max_lookalikes)] {
        <li>
          "Also {dollars(line.amount)} in the {line.side.label.lower_ascii()}: "
          "{line.description}, {locale.date(line.date, :month_and_day)}"
        </li>
      }
      if @others.size > max_lookalikes { <li>"And {@others.size - max_lookalikes} more"</li> }
    </ul>
  }
}
