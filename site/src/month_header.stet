// The top of each of a month's screens, with what's left to explain and the links between them.
import router
import ../../share/money { dollars }
import ../../share/periods { Period, title }
import ../../src/months { Sheet }
import ./meter { Legend, Meter }

// In an address, a step's name follows the month.
table Step | label: Str {
  lines    | "Enter"
  guide    | "Explain"
  matches  | "Check"
  review   | "Review"
}

pub view MonthHeader(sheet: Sheet) {
  live summary = sheet.summary

  <title>"{title(sheet.period)} · Chasing the Last Cent"</title>
  <div class="month-header">
    <div class="headline">
      <h1>{title(sheet.period)}</h1>
      <p class="unexplained" class.done={@summary.unexplained == 0} role="status">
        <strong>{dollars(@summary.unexplained)}</strong>" unexplained"
      </p>
    </div>
    <Meter summary={@summary}/>
    <Legend summary={@summary}/>
    <Steps period={sheet.period}/>
  </div>
}

view Steps(period: Period) {
  <nav class="steps" aria-label="Steps">
    for step in Step.all {
      <a
        href="/months/{period}/{step.name}"
        aria-current={if router.segments().get(2) == step.name { "page" }}
      >
        {step.label}
      </a>
    }
  </nav>
}
