// The forms that add a line and edit one.
import editing { Draft }
import widgets/dialog
import ../../share/ledger { Details, Line, Side }
import ../../share/periods { Period }
import ../../src/lines
import ./layout { Field }

pub view NewLineForm(period: Period, side: Side) {
  // A statement is typed in order, so each line starts with the date of the one before.
  var last_date = period.first_day()

  fn add(details: Details) {
    await Server.lines.add(period, side, [details])
    @last_date = details.date
  }

  // allow(unchecked-edit): this only suggests a date, and replaces nothing.
  <form
    class="new-line"
    on.submit={
      await add(form)
      form.reset()
      Window.focus("description-{side.name}")
    }
  >
    <Field
      label="Description"
      name="description"
      id="description-{side.name}"
      required
      autocomplete="off"
    />
    <Field label="Date" name="date" type="date" value="{@last_date}" required/>
    <Field label="Amount" name="amount" placeholder="-12.50 if out" required autocomplete="off"/>
    <button aria-label="Add {side.noun}">"Add"</button>
  </form>
}

pub view LineEditor(period: Period, line: Line, on.close) {
  var draft = Draft.of(line.details())

  <dialog.Dialog aria-label="Edit {line.side.noun}" on.close={on.close()}>
    <form
      edits={edit @draft}
      key={line.id}
      on.submit={
        await Server.lines.change(period, line.id, form)
        on.close()
      }
    >
      <h2>"Edit {line.side.noun}"</h2>
      <p class="muted">
        "Mend a slip in your typing here. If the books themselves are wrong, leave the entry as it is, so that it gets a correction."
      </p>
      <Field label="Description" value={edit @draft.description} required autofocus/>
      <Field label="Date" type="date" value={edit @draft.date} required/>
      <Field label="Amount" value={edit @draft.amount} required/>
      <footer>
        <button type="button" on.click={on.close()}>"Cancel"</button>
        <button class="primary">"Save"</button>
      </footer>
    </form>
  </dialog.Dialog>
}
