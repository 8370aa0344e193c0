// The statement and the books, side by side.
import ../../share/periods { Period }
import ./layout { Shell }
import ./lines_pane { LinesPane }
import ./month_header { MonthHeader }
import ../../src/months

view LinesScreen(period: Period) at "/months/{period}/lines" in Shell {
  live sheet = await Server.months.sheet(period)

  <MonthHeader sheet={@sheet}/>
  <div class="sides">
    <LinesPane sheet={@sheet} side={:bank}/>
    <LinesPane sheet={@sheet} side={:books}/>
  </div>
}
