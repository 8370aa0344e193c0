// The top of each of a month's screens, with what's left to explain and the links between them.
import router
import ../../share/money { dollars }
import ../../share/periods { Period, title }
import ../../src/months { Sheet }
import ./meter { Legend, Meter }

// In an address, a step's name follows the month.
table Step | label: Str {
  lines    | "Lines"
  guide    | "Guide"
  matches  | "Matches"
  review   | "Review"
}

pub view MonthHeader(sheet: Sheet) {
  live summary = sheet.summary

  <title>"{title(sheet.period)} · Chasing the Last Cent"</title>
  <div class="month-header">
    <div class="headline">
      <h1>{title(sheet.period)}</h1>
      if @summary.is_closed { <span class="badge success">"Closed"</span> }
      <p
        class="unexplained"
        class.done={@summary.unexplained == 0 and @summary.line_count > 0}
        role="status"
      >
        <strong>{dollars(@summary.unexplained)}</strong>" unexplained"
      </p>
    </div>
    <Meter summary={@summary}/>
    <div class="row">
      <Legend summary={@summary}/>
      <small class="muted end wide-only">"These count both sides, and ignore signs."</small>
    </div>
    <Steps period={sheet.period}/>
  </div>
}

view Steps(period: Period) {
  <nav class="steps" aria-label="Steps">
    for step in Step.all {
      <a
        href="/months/{period}/{step.name}"
        aria-current={if router.segments().get(2) == step.name { "page" }}
      >
        {step.label}
      </a>
    }
  </nav>
}
