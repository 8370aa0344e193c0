// The offer to carry the rest in one go, and the list that the person confirms.
import calls
import locale
import extra/data_table
import widgets/dialog
import ../../share/carry_offer { CarryOffer }
import ../../share/ledger { total }
import ../../share/money { dollars }
import ../../share/periods { Period }
import ../../src/guide
import ./lines_pane { LineCell, line_columns }
import ./sentence { Sentence }

// Draw this even with no offer, so that an open list outlasts the proposal that it came with.
pub view CarryRest(period: Period, offer: CarryOffer?) {
  // The list is a copy, so that nothing joins it or changes in it while the person reads.
  var listed: CarryOffer? = none

  if offer is some(current) {
    <div class="row carry-rest">
      <button on.click={@listed = current}>{invitation(current)}</button>
      <small class="muted">"You'll see the list first."</small>
    </div>
  }
  if @listed is some(shown) {
    <CarryList period={period} offer={shown} on.close={@listed = none}/>
  }
}

fn invitation(offer: CarryOffer) -> Text {
  first_day = locale.date(offer.entries[0].date, :month_and_day)
  "Carry {offer.entries.size.with_commas()} entries from {first_day} on"
}

view CarryList(period: Period, offer: CarryOffer, on.close) {
  live decision = calls.deciding_on(offer)
  live columns = line_columns()
  live table = data_table.table(offer.entries, entry => "{entry.id}", @columns, is_paged: false)
  var refusal: Text? = none

  fn confirm() {
    await Server.guide.carry(period, @decision.seen) catch e {
      if e.kind is not :invalid { fail e }
      @refusal = e.message
      return
    }

    await on.close()
  }

  <dialog.Dialog aria-label="Carry into next month" class="roomy" on.close={on.close()}>
    <form class="full-width" on.submit={await confirm()}>
      <h2>"{invitation(offer)}?"</h2>
      <data_table.Table table={@table} label="Entries to carry" style.max-height="45vh">
        view cell(entry, field) { <LineCell line={entry} field={field}/> }
      </data_table.Table>
      <p>
        <strong><Sentence text="These total {dollars(total(offer.entries, :books))}."/></strong>
        " Each becomes its own “Not cleared yet” match, which can be undone by itself."
      </p>
      if @refusal is some(reason) {
        <p class="alert danger" role="alert">{reason}</p>
        <footer>
          <button type="button" autofocus on.click={on.close()}>"Back to the guide"</button>
        </footer>
      } else {
        <footer>
          <button type="button" class="end" on.click={on.close()}>"Cancel"</button>
          <button class="primary">"Carry into next month"</button>
        </footer>
      }
    </form>
  </dialog.Dialog>
}
