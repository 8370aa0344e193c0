// The first screen lists every month, and lets a bookkeeper start another.
import router
import time
import ../../share/money { dollars }
import ../../share/periods { Period, title }
import ../../src/months { Summary }
import ./layout { Shell }
import ./meter { Meter }

view MonthsScreen() at "/" in Shell {
  live summaries = await Server.months.list()
  live may_start = await Server.months.may_start()

  <header>
    <hgroup>
      <h1>"Months"</h1>
      <p>"A month is done when every cent between the bank and the books is explained."</p>
    </hgroup>
    if @may_start {
      <StartForm started={@summaries.map(summary => summary.period)}/>
    }
  </header>
  if @summaries.is_empty() {
    <div class="empty">
      <h2>"No months yet"</h2>
      <p>
        "Start one, enter its bank statement and your books, and the guide takes it from there."
      </p>
    </div>
  }
  <ul class="months">
    for summary in @summaries { <MonthCard summary={summary}/> }
  </ul>
}

view MonthCard(summary: Summary) {
  live step = if summary.line_count == 0 {
    "lines"
  } else if summary.unexplained > 0 {
    "guide"
  } else {
    "review"
  }

  live matched_count = summary.line_count - summary.unmatched_count

  <li>
    <a class="card" href="/months/{summary.period}/{@step}">
      <div>
        <h2>{title(summary.period)}</h2>
        <small class="muted">
          "{@matched_count} of {summary.line_count.with_noun("line", "lines")} matched"
        </small>
      </div>
      <Meter summary={summary}/>
      <p class="standing">
        if summary.is_closed {
          <span class="badge success">"Closed"</span>
        } else if summary.line_count == 0 {
          <span class="badge">"Nothing entered"</span>
        } else if summary.unexplained == 0 {
          <span class="badge warning">"Waiting for review"</span>
        } else {
          <strong>{dollars(summary.unexplained)}</strong>" unexplained"
        }
      </p>
    </a>
  </li>
}

// Books are usually kept for seven years.
const months_offered = 7 * 12

view StartForm(started: List<Period>) {
  var this_month = time.date(Clock.now()).year_month()
  live choices = (@this_month.plus_months(-months_offered) else @this_month).through(@this_month)
    .filter(period => not started.has(period))
    .reversed()

  // A statement comes once its month has ended.
  live last_month = @this_month.plus_months(-1) else @this_month
  live suggested = if @choices.has(@last_month) { some(@last_month) } else { @choices.first() }

  fn start(period: Period) {
    await Server.months.start(period)
    router.push("/months/{period}/lines")
  }

  // allow(unchecked-edit): this only suggests a month, and replaces nothing.
  <form class="row" on.submit={await start(form)}>
    <select name="period" aria-label="Month to start" value="{@suggested else @this_month}">
      for period in @choices key period { <option value="{period}">{title(period)}</option> }
    </select>
    <button class="primary">"Start month"</button>
  </form>
}
