// The guide, which proposes one explanation at a time.
import ../../share/carry_offer
import ../../share/ledger { Side, on_side }
import ../../share/money { dollars }
import ../../share/periods { Period }
import ../../share/wording
import ../../src/guide
import ../../src/months { Sheet }
import ./carry_rest { CarryRest }
import ./layout { Shell }
import ./month_header { MonthHeader }
import ./proposal_card { ProposalCard }
import ./recent_matches { RecentMatches }
import ./signer { Signer }

view GuideScreen(period: Period) at "/months/{period}/guide" in Shell {
  live sheet = await Server.months.sheet(period)
  live proposals = await Server.guide.proposed(period)
  var skipped = 0
  live position = if @skipped < @proposals.size { @skipped } else { 0 }
  live offer = if @sheet.may_reconcile and @proposals.get(@position) is some(shown) {
    carry_offer.beside(shown, @proposals)
  } else {
    none
  }

  <MonthHeader sheet={@sheet}/>
  <div class="with-aside">
    <div class="stack">
      <SentBack sheet={@sheet}/>
      if @proposals.get(@position) is some(proposal) {
        <EmptySideWarning sheet={@sheet}/>
        <ProposalCard
          sheet={@sheet}
          proposal={proposal}
          place="{@position + 1} of {@proposals.size}"
          on.skip={@skipped = (@position + 1) % @proposals.size}
        />
      } else {
        <NothingToPropose sheet={@sheet}/>
      }
      <CarryRest period={period} offer={@offer}/>
    </div>
    <aside>
      if @sheet.may_reconcile and not @proposals.is_empty() {
        <div>
          <h3>"Know better than the guide?"</h3>
          <a href="/months/{period}/guide/by-hand">"Match by hand"</a>
        </div>
      }
      <div><RecentMatches sheet={@sheet}/></div>
    </aside>
  </div>
}

// Only a founder's rejection has a note. It's shown until its lines have been explained again.
view SentBack(sheet: Sheet) {
  for i, rejection in sheet.rejections key i {
    signature = rejection.signature else continue
    is_open = rejection.explanation.lines.any(line => sheet.unmatched_ids.has(line.id))
    if is_open and not signature.note.is_blank() {
      <p class="alert warning">
        <span>
          <Signer signature={signature}/>
          " sent back {wording.subject(rejection.explanation)}: “{signature.note}”"
        </span>
      </p>
    }
  }
}

view EmptySideWarning(sheet: Sheet) {
  for side in Side.all if on_side(sheet.lines, side).is_empty() {
    <p class="alert warning">
      "Nothing has been entered from the {side.label.lower_ascii()} yet, so nothing can be matched."
    </p>
  }
}

view NothingToPropose(sheet: Sheet) {
  <div class="card ending">
    if sheet.lines.is_empty() {
      <h2>"There's nothing to explain yet"</h2>
      <p>"The guide begins once the statement and the books are in."</p>
      if sheet.may_reconcile {
        <a class="button primary" href="/months/{sheet.period}/lines">"Enter the lines"</a>
      }
    } else if sheet.summary.unexplained > 0 {
      <h2>"The guide is out of ideas"</h2>
      <p>
        "Its explanations for the last {dollars(sheet.summary.unexplained)} have all been rejected."
      </p>
      if sheet.may_reconcile {
        <a class="button primary" href="/months/{sheet.period}/guide/by-hand">"Match by hand"</a>
      }
    } else {
      <span class="coin" aria-hidden="true">"¢"</span>
      <h2>"That was the last cent"</h2>
      <p>"Every line on the statement and in the books is accounted for."</p>
      <a class="button primary" href="/months/{sheet.period}/review">"See the corrections"</a>
    }
  </div>
}
