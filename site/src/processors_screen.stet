// The company's payment processors, with the forms that add and change one.
import calls
import editing { Draft }
import fields
import icons { Icon }
import extra/data_table
import widgets/dialog
import ../../src/processors { Listed }
import ./layout { Field, Shell }

data Row { id: Text, name: Text, terms: Text }

Row is fields.Fields

fn Row.new(listed: Listed) -> Row {
  Row { id: listed.id, name: listed.processor.name, terms: listed.processor.terms() }
}

view ProcessorsScreen() at "/processors" in Shell {
  live all = await Server.processors.list()
  live may_change = await Server.processors.may_change()
  live columns = [
    data_table.column("name", "Processor"),
    data_table.column("terms", "Fee on each sale", sortable: false),
    data_table.actions_column("Actions", width: 96),
  ]
  live table = data_table.table(@all.map(Row.new), row => row.id, @columns, is_paged: false)
  var edited_id = ""

  <title>"Processors"</title>
  <header>
    <hgroup>
      <h1>"Processors"</h1>
      <p>
        "The guide explains a payout by the sales in it, less their fees. The deposit and each sale need the processor's name in their descriptions."
      </p>
    </hgroup>
  </header>
  <div class.with-aside={@may_change}>
    <data_table.Table table={@table} label="Processors" empty="No processors yet." cards={false}>
      view cell(row, field) {
        if field != "actions" {
          "{@table.cell_text(row, field)}"
        } else if @may_change and @all.first_where(it => it.id == row.id) is some(listed) {
          <Actions listed={listed} on.edit={@edited_id = row.id}/>
        }
      }
    </data_table.Table>
    if @may_change { <NewProcessorForm/> }
  </div>
  if @all.first_where(it => it.id == @edited_id) is some(listed) {
    <ProcessorEditor listed={listed} on.close={@edited_id = ""}/>
  }
}

view Actions(listed: Listed, on.edit) {
  live name = listed.processor.name
  live decision = calls.deciding_on(listed)

  <button class="ghost icon small" aria-label="Edit {@name}" on.click={on.edit()}>
    <Icon name={icons.pencil}/>
  </button>
  <button
    class="ghost icon small"
    aria-label="Remove {@name}"
    on.click={
      is_sure = await dialog.confirm(
        "Remove {@name}?",
        detail: "Payouts that have been accepted stay as they are.",
        accept: "Remove",
        is_destructive: true,
      )
      if is_sure { await Server.processors.remove(@decision.seen) }
    }
  >
    <Icon name={icons.trash}/>
  </button>
}

view NewProcessorForm() {
  <form
    class="card"
    on.submit={
      await Server.processors.add(form)
      form.reset()
    }
  >
    <h2>"Add a processor"</h2>
    <Field label="Name" name="name" placeholder="Stripe" required autocomplete="off"/>
    <Field label="Percentage" name="percent" placeholder="2.9" required autocomplete="off"/>
    <Field label="Plus, in dollars" name="fixed" placeholder="0.30" required autocomplete="off"/>
    <button class="primary">"Add"</button>
  </form>
}

view ProcessorEditor(listed: Listed, on.close) {
  var draft = Draft.of(listed.processor)

  <dialog.Dialog aria-label="Edit processor" on.close={on.close()}>
    <form
      edits={edit @draft}
      key={listed.id}
      on.submit={
        await Server.processors.change(listed.id, form)
        on.close()
      }
    >
      <h2>"Edit processor"</h2>
      <p class="muted">"Payouts that have been accepted keep the name and terms that they had."</p>
      <Field label="Name" value={edit @draft.name} required autofocus/>
      <Field label="Percentage" value={edit @draft.percent} required/>
      <Field label="Plus, in dollars" value={edit @draft.fixed} required/>
      <footer>
        <button type="button" on.click={on.close()}>"Cancel"</button>
        <button class="primary">"Save"</button>
      </footer>
    </form>
  </dialog.Dialog>
}
