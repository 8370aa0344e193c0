// Adding many lines at once, from a spreadsheet or a CSV file.
import calls
import uploads
import extra/data_table
import widgets/dialog
import ../../share/ledger { Line, Side, total }
import ../../share/money { dollars }
import ../../share/pasted
import ../../src/lines
import ../../src/months { Sheet }
import ./lines_pane { LineCell, line_columns }

const max_problems_shown = 3

pub view PasteDialog(sheet: Sheet, side: Side, on.close) {
  var text = ""
  live reading = pasted.read(@text, sheet.period, side)

  action load(files: List<File>) {
    restart if running

    file = files.first() else return
    @text = await Files.read_text(file) else fail calls.invalid("That file can't be read as text.")
  }

  <dialog.Dialog aria-label="Paste {side.plural}" class="roomy" on.close={on.close()}>
    <form
      class="full-width"
      on.submit={
        await Server.lines.add(sheet.period, side, @reading.lines)
        on.close()
      }
    >
      <h2>"Paste from the {side.label.lower_ascii()}"</h2>
      <uploads.DropZone on.files={load(value)}>
        <label>
          "Rows"
          <textarea
            class="pasted"
            value={edit @text}
            placeholder="2/3/2027, Office rent, -3200.00"
            autofocus
          ></textarea>
        </label>
      </uploads.DropZone>
      <small class="muted">
        "Give each row a date, a description and an amount, which is negative for money out. With a header row, the columns can be in any order, and deposits and withdrawals can have one each."
      </small>
      if not @reading.problems.is_empty() {
        <Problems problems={@reading.problems}/>
      } else if not @reading.lines.is_empty() {
        <Preview
          sheet={sheet}
          side={side}
          found={List.filled_by(@reading.lines.size, i => Line(i, side, @reading.lines[i]))}
        />
      }
      <footer>
        <uploads.FileButton accept=".csv,.tsv,.txt" multiple={false} on.files={load(value)}>
          "Choose a CSV file"
        </uploads.FileButton>
        <button type="button" class="end" on.click={on.close()}>"Cancel"</button>
        <button
          class="primary"
          disabled={@reading.lines.is_empty() or not @reading.problems.is_empty()}
        >
          "Add {@reading.lines.size.with_noun(side.noun, side.plural)}"
        </button>
      </footer>
    </form>
  </dialog.Dialog>
}

view Problems(problems: List<Text>) {
  <div class="alert danger problems" role="alert">
    <div>
      for problem in problems[..min(problems.size, max_problems_shown)] { <p>{problem}</p> }
      if problems.size > max_problems_shown {
        <p>"And {problems.size - max_problems_shown} more."</p>
      }
    </div>
  </div>
}

view Preview(sheet: Sheet, side: Side, found: List<Line>) {
  live columns = line_columns()
  live table = data_table.table(found, line => "{line.id}", @columns, is_paged: false)
  live repeated = found.count(line => sheet.lines.any(saved => saved.reads_like(line)))

  <data_table.Table table={@table} label="Preview" style.max-height="14rem">
    view cell(line, field) { <LineCell line={line} field={field}/> }
  </data_table.Table>
  <p>"These total {dollars(total(found, side))}."</p>
  if @repeated > 0 {
    <p class="alert warning">
      "This month already has {@repeated} of these, which would be added again."
    </p>
  }
}
