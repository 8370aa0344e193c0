// How much of a month is explained.
import ../../share/money { Money, dollars }
import ../../src/months { Summary }

pub view Meter(summary: Summary) {
  live whole = summary.paired + summary.explained + summary.unexplained

  <div
    class="meter"
    role="img"
    aria-label="{dollars(summary.unexplained)} of {dollars(@whole)} is unexplained"
  >
    <Share class="paired" amount={summary.paired} whole={@whole}/>
    <Share class="explained" amount={summary.explained} whole={@whole}/>
    <Share class="left" amount={summary.unexplained} whole={@whole}/>
  </div>
}

view Share(amount: Money, whole: Money, ...span) {
  if amount > 0 {
    percent = F64(amount.units) * 100.0 / F64(whole.units)
    <span style.width="{percent}%" ...></span>
  }
}

pub view Legend(summary: Summary) {
  <ul class="legend">
    <li><i class="paired"></i>"Paired by the app {dollars(summary.paired)}"</li>
    <li><i class="explained"></i>"Explained {dollars(summary.explained)}"</li>
    <li>
      <i class="left"></i>
      "{summary.unmatched_count} of {summary.line_count.with_noun("line", "lines")} left"
    </li>
  </ul>
}
