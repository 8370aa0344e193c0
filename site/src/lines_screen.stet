// The statement and the books, side by side.
import ../../share/periods { Period }
import ./balances_bar { BalancesBar }
import ./layout { Shell }
import ./lines_pane { LinesPane }
import ./month_header { MonthHeader }
import ../../src/months

view LinesScreen(period: Period) at "/months/{period}/lines" in Shell {
  live sheet = await Server.months.sheet(period)

  <MonthHeader sheet={@sheet}/>
  <div class="row">
    <BalancesBar sheet={@sheet}/>
    if @sheet.may_reconcile and @sheet.summary.unexplained > 0 {
      <a class="button primary end" href="/months/{period}/guide">"Explain what's left"</a>
    }
  </div>
  <div class="sides">
    <LinesPane sheet={@sheet} side={:bank}/>
    <LinesPane sheet={@sheet} side={:books}/>
  </div>
}
