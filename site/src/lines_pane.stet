// One side's lines, with the controls to add, edit and delete them.
import icons { Icon }
import locale
import extra/data_table
import widgets/dialog
import ../../share/ledger { Line, Side, on_side, total }
import ../../share/money { dollars }
import ../../src/lines
import ../../src/months { Sheet }
import ./line_forms { LineEditor, NewLineForm }
import ./paste_dialog { PasteDialog }

pub view LinesPane(sheet: Sheet, side: Side) {
  live shown = on_side(sheet.lines, side)
  live columns = line_columns() + [data_table.actions_column("Actions", width: 48)]
  live table = data_table.table(
    @shown,
    line => "{line.id}",
    @columns,
    is_paged: false,
    selectable: sheet.may_reconcile,
  )
  var edited_id: Int? = none
  var is_pasting = false

  <section class="card stack pane" aria-label={side.label} data-side={side.name}>
    <div class="row">
      <h2>{side.label}</h2>
      <p class="end muted pane-total">
        "{@shown.size.with_noun(side.noun, side.plural)}, totaling "
        <strong class="number">{dollars(total(@shown, side))}</strong>
      </p>
      if sheet.may_reconcile {
        <button class="small" aria-label="Paste {side.plural}" on.click={@is_pasting = true}>
          <Icon name={icons.clipboard_paste}/>"Paste"
        </button>
      }
    </div>
    if sheet.may_reconcile { <NewLineForm period={sheet.period} side={side}/> }
    <data_table.Table table={@table} label={side.label} empty="No {side.plural} yet." class="lines">
      view cell(line, field) {
        if field != "actions" {
          <LineCell line={line} field={field}/>
          if field == "description" and not sheet.unmatched_ids.has(line.id) {
            <span class="tick" role="img" aria-label="Matched"><Icon name={icons.check}/></span>
          }
        } else if sheet.may_reconcile and line.carried_from is none {
          <button
            class="ghost icon small"
            aria-label="Edit {line.description}"
            on.click={@edited_id = line.id}
          >
            <Icon name={icons.pencil}/>
          </button>
        }
      }
    </data_table.Table>
    <div class="row">
      if not @shown.is_empty() {
        <data_table.Search table={@table} label="Search {side.plural}"/>
      }
      if not @table.selected.is_empty() {
        <button
          class="danger end"
          on.click={
            chosen = @table.rows_when_selected()
            question = "Delete {chosen.size.with_noun(side.noun, side.plural)}?"
            if await dialog.confirm(question, accept: "Delete", is_destructive: true) {
              @table.clear_selection()
              await Server.lines.remove(sheet.period, chosen)
            }
          }
        >
          "Delete {@table.selected.size} selected"
        </button>
      }
    </div>
    if @shown.first_where(line => line.id == @edited_id) is some(line) {
      <LineEditor period={sheet.period} line={line} on.close={@edited_id = none}/>
    }
    if @is_pasting {
      <PasteDialog sheet={sheet} side={side} on.close={@is_pasting = false}/>
    }
  </section>
}

pub fn line_columns() -> List<data_table.Column> {
  [
    data_table.column("description", "Description", cell_class: "wrap"),
    data_table.column("date", "Date", width: 88),
    data_table.column("amount", "Amount", width: 132),
  ]
}

pub view LineCell(line: Line, field: Str) {
  match field {
    "date" => "{locale.date(line.date, :short)}"
    "amount" => "{dollars(line.amount)}"
    else => {
      "{line.description}"
      if line.carried_from is not none { " " <span class="badge">"Carried over"</span> }
    }
  }
}
