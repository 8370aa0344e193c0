// A table of matches or rejections. A row opens to show its lines.
import fields
import time
import extra/data_table
import widgets/dialog
import widgets/relative_time { RelativeTime }
import ../../share/ledger { total }
import ../../share/money { Money, dollars, signed_dollars }
import ../../share/wording
import ../../src/months { Verdict }
import ./comparison { Comparison }
import ./sentence { Sentence }
import ./signer { Signer }

data Row {
  id: Text,
  subject: Text,
  date: time.Date,
  kind: Text,
  by: Text,
  address: Text,
  bank: Money,
  books: Money,
  correction: Money,
}

Row is fields.Fields

fn Row.new(verdict: Verdict) -> Row {
  explanation = verdict.explanation
  Row {
    id: id_of(verdict),
    subject: wording.subject(explanation),
    date: explanation.date(),
    kind: explanation.kind.title,
    by: verdict.signature?.name else "The app",
    address: verdict.signature?.address else "",
    bank: total(explanation.lines, :bank),
    books: total(explanation.lines, :books),
    correction: explanation.correction,
  }
}

// A match by hand can be sent back more than once, so its lines alone don't tell it apart.
fn id_of(verdict: Verdict) -> Text {
  line_ids = verdict.explanation.lines.map(line => "{line.id}")
  decided_at = verdict.signature?.at else Moment.epoch()
  "{verdict.explanation.kind.name} {line_ids.join(" ")} {decided_at}"
}

// `actions` draws what can be done with the row that's open.
pub view VerdictTable(verdicts: List<Verdict>, label: Str, empty: Str, actions: view(Verdict)) {
  live by_id = Map.of(verdicts, verdict => (id_of(verdict), verdict))
  live columns = [
    data_table.column("subject", "What", cell_class: "wrap"),
    data_table.column("date", "Date", width: 108),
    data_table.column("kind", "Explanation", width: 128, cell_class: "wrap"),
    data_table.column("by", "Decided by", width: 176, cell_class: "wrap", also_shows: ["address"]),
    data_table.column("bank", "Bank", width: 132, cell_class: "wide-only"),
    data_table.column("books", "Books", width: 132, cell_class: "wide-only"),
    data_table.column("correction", "Correction", width: 132),
  ]
  live table = data_table.table(verdicts.map(Row.new), row => row.id, @columns, is_paged: false)
  var open_id = ""

  if verdicts.size > 10 or @table.total != verdicts.size { <data_table.Search table={@table}/> }
  <data_table.Table table={@table} label={label} empty={empty} class="verdicts">
    view cell(row, field) {
      match field {
        "subject" => {
          <button class="plain row-link" on.click={@open_id = row.id}>{row.subject}</button>
          if @by_id.get(row.id) is some(verdict) { <Remarks verdict={verdict}/> }
        }
        "date" => <span style.white-space="nowrap">"{row.date}"</span>
        "by" => if @by_id.get(row.id)?.signature is some(signature) {
          <Signer signature={signature}/>
        } else {
          "{row.by}"
        }
        "bank" => "{dollars(row.bank)}"
        "books" => "{dollars(row.books)}"
        "correction" => <span class.muted={row.correction == 0}>
          {signed_dollars(row.correction)}
        </span>
        else => "{@table.cell_text(row, field)}"
      }
    }
  </data_table.Table>
  if @by_id.get(@open_id) is some(verdict) {
    <VerdictDialog verdict={verdict} on.close={@open_id = ""}>actions(verdict)</VerdictDialog>
  }

  // A match that's undone may be made again, and mustn't then open by itself.
  task forget_closed_row {
    run while not @open_id.is_empty() and not @by_id.has(@open_id)

    @open_id = ""
  }
}

view Remarks(verdict: Verdict) {
  if verdict.explanation.correction != 0 {
    <small><Sentence text={wording.correction(verdict.explanation)}/></small>
  }
  if verdict.signature is some(signature) and not signature.note.is_blank() {
    <small>"“{signature.note}”"</small>
  }
}

view VerdictDialog(verdict: Verdict, children: view(), on.close) {
  live explanation = verdict.explanation

  <dialog.Dialog aria-label={@explanation.kind.title} class="roomy" on.close={on.close()}>
    <div class="stack">
      <div class="row">
        <h2>{@explanation.kind.title}</h2>
        <button class="ghost end" on.click={on.close()}>"Done"</button>
      </div>
      <Comparison explanation={@explanation}/>
      <p>
        <strong><Sentence text={wording.correction(@explanation)}/></strong>
        if verdict.signature is some(signature) {
          " Decided by "
          <Signer signature={signature}/> ", "
          <RelativeTime at={signature.at} is_past={true}/> "."
          if not signature.note.is_blank() { " “{signature.note}”" }
        } else {
          " The app paired these by itself."
        }
      </p>
      children()
    </div>
  </dialog.Dialog>
}
