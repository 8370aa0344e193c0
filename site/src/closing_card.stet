// Says whether the month is closed, or what stands in the way, and has the founder's button.
import calls
import icons { Icon }
import locale
import widgets/dialog
import ../../share/periods { Period, title }
import ../../src/months { Sheet }
import ../../src/review
import ./signer { Signer }

pub view ClosingCard(sheet: Sheet, obstacles: List<Text>) {
  live decision = calls.deciding_on(sheet.revision)

  fn close() {
    if not await confirm_closing(sheet.period, sheet.opening_warning) { return }

    // The month before can change without changing this one's revision.
    latest = await Server.months.sheet(sheet.period)
    if latest.opening_warning is some(warning) and sheet.opening_warning != warning {
      Server.refresh()
      fail calls.invalid("A balance has changed since you reviewed it. Have another look.")
    }

    await Server.review.close(sheet.period, @decision.seen)
  }

  <div class="card stack closing">
    if sheet.closed_by is some(signature) {
      <h2 class="stamp"><Icon name={icons.lock}/>"Closed"</h2>
      <p>
        <Signer signature={signature}/>
        " closed this month on {locale.moment_date(signature.at, :long)}. It can't be changed."
      </p>
    } else if not obstacles.is_empty() {
      <h2>"Not ready to close"</h2>
      <ul>
        for i, obstacle in obstacles key i { <li>{obstacle}</li> }
      </ul>
    } else if not sheet.may_sign_off {
      <h2>"Waiting for a founder"</h2>
      <p>"Nothing is left over. A founder can now review the corrections and close the month."</p>
    } else {
      <h2>"Ready to close"</h2>
      <p>
        "Nothing is left over. Read the corrections below, and open any that you doubt to send it back."
      </p>
      <button class="primary" on.click={await close()}>
        <Icon name={icons.lock}/>"Close {title(sheet.period)}"
      </button>
    }
  </div>
}

fn confirm_closing(period: Period, opening_warning: Text?) -> Bool {
  has_ended = locale.local_date(Clock.now()) is some(today) and today > period.last_day()
  too_early = if has_ended { "" } else { "This month hasn't ended yet. " }
  gap = opening_warning.map(warning => "{warning} ") else ""
  await dialog.confirm(
    "Close {title(period)}?",
    detail: "{gap}{too_early}Closing approves its corrections. Nobody can change it or reopen it afterward.",
    accept: "Close for good",
  )
}
