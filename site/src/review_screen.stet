// Where a founder reads the corrections and closes the month. Printed, it's the month's report.
import icons { Icon }
import ../../share/explanations { Explanation }
import ../../share/periods { Period }
import ../../src/months { Sheet, Verdict }
import ../../src/review
import ./bridge { Bridge }
import ./closing_card { ClosingCard }
import ./corrections_file
import ./fee_totals { FeeTotals }
import ./layout { Field, Shell }
import ./month_header { MonthHeader }
import ./verdict_table { VerdictTable }

view ReviewScreen(period: Period) at "/months/{period}/review" in Shell {
  live sheet = await Server.months.sheet(period)
  live obstacles = await Server.review.obstacles(period)
  live corrections = @sheet.matches.filter(made => made.explanation.needs_review())
  live outstanding = @sheet.matches.filter(made => made.explanation.kind == :outstanding)

  <MonthHeader sheet={@sheet}/>
  <div class="columns review">
    <Bridge sheet={@sheet}/>
    <ClosingCard sheet={@sheet} obstacles={@obstacles}/>
  </div>
  <FeeTotals sheet={@sheet}/>
  <div class="stack corrections">
    <div class="row">
      <h2>"Corrections to the books"</h2>
      <button class="ghost end" on.click={corrections_file.download(@sheet)}>
        <Icon name={icons.download}/>"Download CSV"
      </button>
      <button class="ghost wide-only" on.click={Window.print()}>
        <Icon name={icons.printer}/>"Print"
      </button>
    </div>
    <ReviewedTable
      sheet={@sheet}
      verdicts={@corrections}
      label="Corrections"
      empty="There are no corrections."
    />
  </div>
  if not @outstanding.is_empty() {
    <div class="stack outstanding">
      <h2>"Carried into next month"</h2>
      <ReviewedTable sheet={@sheet} verdicts={@outstanding} label="Outstanding entries"/>
    </div>
  }
}

view ReviewedTable(sheet: Sheet, verdicts: List<Verdict>, label: Str, empty: Str = "") {
  <VerdictTable verdicts={verdicts} label={label} empty={empty}>
    view actions(made) {
      if sheet.may_sign_off {
        <SendBackForm period={sheet.period} explanation={made.explanation}/>
      }
    }
  </VerdictTable>
}

view SendBackForm(period: Period, explanation: Explanation) {
  <form class="full-width" on.submit={await Server.review.send_back(period, explanation, form)}>
    <Field label="If this is wrong, say why" name="note" autocomplete="off"/>
    <footer><button class="danger">"Send back"</button></footer>
  </form>
}
