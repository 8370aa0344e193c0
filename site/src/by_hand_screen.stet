// Matching lines that the guide hasn't explained.
import calls
import router
import extra/data_table
import ../../share/explanations { Explanation }
import ../../share/ledger { Line, Side, on_side }
import ../../share/periods { Period }
import ../../share/wording
import ../../src/matching
import ../../src/months
import ./comparison { Comparison }
import ./layout { Field, Shell }
import ./lines_pane { LineCell, line_columns }
import ./month_header { MonthHeader }
import ./sentence { Sentence }

view ByHandScreen(period: Period) at "/months/{period}/guide/by-hand" in Shell {
  live sheet = await Server.months.sheet(period)
  live unmatched = @sheet.lines.filter(line => @sheet.unmatched_ids.has(line.id))
  live columns = line_columns()
  live bank = data_table.table(
    on_side(@unmatched, :bank),
    line => "{line.id}",
    @columns,
    is_paged: false,
    selectable: true,
  )
  live books = data_table.table(
    on_side(@unmatched, :books),
    line => "{line.id}",
    @columns,
    is_paged: false,
    selectable: true,
  )
  live chosen = @bank.selected_rows() + @books.selected_rows()

  <MonthHeader sheet={@sheet}/>
  <header>
    <hgroup>
      <h2>"Match by hand"</h2>
      <p>
        "Tick the lines that belong together. Any difference between them becomes the correction."
      </p>
    </hgroup>
    <a class="button ghost" href="/months/{period}/guide">"Back to the guide"</a>
  </header>
  <div class="sides">
    <Picker table={@bank} side={:bank}/>
    <Picker table={@books} side={:books}/>
  </div>
  if @sheet.may_reconcile and not @chosen.is_empty() {
    <MatchForm period={period} chosen={@chosen}/>
  }
}

view Picker(table: data_table.table<Line>, side: Side) {
  <section class="card stack pane">
    <h3>{side.label}</h3>
    <data_table.Table
      table={table}
      label={side.label}
      empty="No {side.plural} are left."
      class="lines"
    >
      view cell(line, field) { <LineCell line={line} field={field}/> }
    </data_table.Table>
  </section>
}

view MatchForm(period: Period, chosen: List<Line>) {
  var is_outstanding = false
  live may_carry = chosen.all(line => line.side == :books)
  live explanation =
    Explanation(if @may_carry and @is_outstanding { :outstanding } else { :by_hand }, chosen)
  live decision = calls.deciding_on(@explanation)

  // allow(unchecked-edit): this adds a match, and the server checks that its lines are unchanged.
  <form
    class="card full-width"
    on.submit={
      await Server.matching.by_hand(period, @decision.seen, form)
      router.push("/months/{period}/guide")
    }
  >
    <Comparison explanation={@explanation}/>
    if @may_carry {
      <label>
        <input type="checkbox" checked={edit @is_outstanding}/>
        "The books are right, and this will clear later"
      </label>
    }
    <p class="outcome"><strong><Sentence text={wording.correction(@explanation)}/></strong></p>
    <Field label="Reason, for the founder" name="note" autocomplete="off"/>
    <footer><button class="primary">"Make this match"</button></footer>
  </form>
}
