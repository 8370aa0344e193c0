// The statement's opening and closing balances, and whether its lines and the last month agree.
import editing { Draft }
import widgets/dialog
import ../../share/money { dollars }
import ../../src/lines
import ../../src/months { Sheet }
import ./layout { Field }
import ./sentence { Sentence }

pub view BalancesBar(sheet: Sheet) {
  var is_editing = false

  <div class="row balances">
    if sheet.balances is some(balances) {
      if balances.problem(sheet.lines) is some(problem) {
        <p class="danger"><Sentence text={problem}/></p>
      } else {
        <p class="success">
          <Sentence text="The statement adds up, from {dollars(balances.opening)} to {dollars(balances.closing)}."/>
        </p>
      }
    } else {
      <p class="muted">"The statement's lines haven't been checked against its balances."</p>
    }
    if sheet.may_reconcile {
      <button class="small" on.click={@is_editing = true}>"Set balances"</button>
      if @is_editing {
        <BalancesEditor sheet={sheet} on.close={@is_editing = false}/>
      }
    }
    <OpeningWarning sheet={sheet}/>
  </div>
}

view OpeningWarning(sheet: Sheet) {
  if sheet.opening_warning is some(warning) {
    <div class="opening-warning">
      <p class="alert warning"><span><Sentence text={warning}/></span></p>
    </div>
  }
}

view BalancesEditor(sheet: Sheet, on.close) {
  var draft = Draft.of(sheet.balances)

  <dialog.Dialog aria-label="Statement balances" on.close={on.close()}>
    <form
      edits={edit @draft}
      key={sheet.period}
      on.submit={
        await Server.lines.set_balances(sheet.period, form)
        on.close()
      }
    >
      <h2>"Statement balances"</h2>
      <p class="muted">
        "Copy these from the statement, and they'll catch a line that was missed or mistyped."
      </p>
      <OpeningWarning sheet={sheet}/>
      <Field label="Opening balance" value={edit @draft.opening} required autofocus/>
      <Field label="Closing balance" value={edit @draft.closing} required/>
      <footer>
        <button type="button" on.click={on.close()}>"Cancel"</button>
        <button class="primary">"Save"</button>
      </footer>
    </form>
  </dialog.Dialog>
}
