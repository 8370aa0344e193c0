// Says whether the month is closed, or what stands in the way, and has the founder's button.
import calls
import icons { Icon }
import locale
import widgets/dialog
import ../../share/periods { Period, title }
import ../../src/months { Sheet }
import ../../src/review
import ./signer { Signer }

pub view ClosingCard(sheet: Sheet, obstacles: List<Text>) {
  live decision = calls.deciding_on(sheet.revision)

  <div class="card stack closing">
    if sheet.closed_by is some(signature) {
      <h2 class="stamp"><Icon name={icons.lock}/>"Closed"</h2>
      <p>
        <Signer signature={signature}/>
        " closed this month on {locale.moment_date(signature.at, :long)}. It can't be changed."
      </p>
    } else if not obstacles.is_empty() {
      <h2>"Not ready to close"</h2>
      <ul>
        for i, obstacle in obstacles key i { <li>{obstacle}</li> }
      </ul>
    } else if not sheet.may_sign_off {
      <h2>"Waiting for a founder"</h2>
      <p>"Nothing is left over. A founder can now review the corrections and close the month."</p>
    } else {
      <h2>"Ready to close"</h2>
      <p>
        "Nothing is left over. Read the corrections below, and open any that you doubt to send it back."
      </p>
      <button
        class="primary"
        on.click={
          if await confirm_closing(sheet.period) {
            await Server.review.close(sheet.period, @decision.seen)
          }
        }
      >
        <Icon name={icons.lock}/>"Close {title(sheet.period)}"
      </button>
    }
  </div>
}

fn confirm_closing(period: Period) -> Bool {
  has_ended = locale.local_date(Clock.now()) is some(today) and today > period.last_day()
  warning = if has_ended { "" } else { "This month hasn't ended yet. " }
  await dialog.confirm(
    "Close {title(period)}?",
    detail: "{warning}Closing approves its corrections. Nobody can change it or reopen it afterward.",
    accept: "Close for good",
  )
}
