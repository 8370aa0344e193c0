// Everything that's been matched or rejected.
import widgets/tabs
import ../../share/periods { Period }
import ../../src/matching
import ../../src/months { Verdict }
import ./layout { Shell }
import ./month_header { MonthHeader }
import ./verdict_table { VerdictTable }

type Shown = matched | rejected

view MatchesScreen(
  period: Period,
  edit show: Shown = :matched,
) at "/months/{period}/matches" in Shell {
  live sheet = await Server.months.sheet(period)

  <MonthHeader sheet={@sheet}/>
  <tabs.Tabs
    id="verdicts"
    aria-label="Decisions"
    items={Shown.all}
    selected={@show}
    on.select={@show = value}
  >
    view label(tab) {
      match tab {
        :matched => "Matched ({@sheet.matches.size})"
        :rejected => "Rejected ({@sheet.rejections.size})"
      }
    }
  </tabs.Tabs>
  <tabs.Panel id="verdicts" class="stack">
    if @show == :rejected {
      <VerdictTable
        verdicts={@sheet.rejections.reversed()}
        label="Rejections"
        empty="Nothing has been rejected."
      />
    } else {
      <VerdictTable
        verdicts={@sheet.matches.reversed()}
        label="Matches"
        empty="Nothing has been matched yet."
      >
        view actions(made) {
          if @sheet.may_reconcile { <UndoButton period={period} made={made}/> }
        }
      </VerdictTable>
    }
  </tabs.Panel>
}

view UndoButton(period: Period, made: Verdict) {
  <div class="row">
    <button on.click={await Server.matching.undo(period, made.explanation)}>
      "Undo this match"
    </button>
    if made.signature is none {
      <small class="muted">"The app won't pair or offer these two again."</small>
    }
  </div>
}
