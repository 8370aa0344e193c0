// A month should open at the balance that the one before closed at.
import calls { Edit }
import test_tabs { css }
import server/scenarios { TestClient, becomes_true }
import ../share/balances { Balance, Balances }
import ../share/periods { Period }
import ./fixtures {
  accepting, add_lines, bookkeeper, closing, december, founder, january, november, proposals_for,
}
import ./lines
import ./main { play }
import ./months

fn set_balances(person: TestClient, period: Period, opening: Balance, closing_at: Balance) {
  was = person.send(Server.months.sheet(period)).balances
  typed = Edit<Balances?>.of(was, Balances { opening, closing: closing_at })
  _ = person.send(Server.lines.set_balances(period, typed))
}

// Closes November after a fee, at $9,000.00 if it has balances, and starts December.
fn after_november(has_balances: Bool, december_at: Balance) -> TestClient {
  boss = founder()
  for period in [november, december] { boss.send(Server.months.start(period)) }
  add_lines(boss, :bank, ["11-30 FEE -15"], november)
  boss.send(accepting(proposals_for(boss, november)[0], november))
  if has_balances { set_balances(boss, november, 9015, 9000) }
  boss.send(closing(boss, november))
  set_balances(boss, december, december_at, december_at)
  boss
}

const warning = "This month opens at $1,001.00, but November 2026's closing balance is $9,000.00. They're $7,999.00 apart."

test "a month that doesn't open where the last one closed has a warning, and can still close"
    with scenarios, test_tabs {
  play(() => {
    tab = after_november(true, 1001).open_tab("/months/2026-12/lines")
    expect tab.has_text(css(".balances"), warning)
    tab.click("Set balances")
    expect tab.has_text(css("dialog[open]"), warning)
    tab.click("Cancel")
    tab.click("Review")
    expect tab.has_text(css(".balances"), warning)
    tab.click("Close December 2026")
    expect tab.has_text(css("dialog[open]"), warning)
    tab.click("Close for good")
    expect tab.has_text(css(".closing"), "closed this month")
    expect not tab.has_text(css("body"), "November")
  })
}

test "there's no warning if the balances meet, or the last month has none"
    with scenarios, test_tabs {
  play(() => {
    boss = if each(true, false) { after_november(true, 9000) } else { after_november(false, 1001) }
    tab = boss.open_tab("/months/2026-12/review")
    tab.click("Close December 2026")
    expect tab.is_visible("Close for good") and not tab.has_text(css("body"), "November")
  })
}

test "the warning is of the calendar month before, even if that's open or in another year"
    with scenarios {
  play(() => {
    boss = founder()
    for period in [november, january] { boss.send(Server.months.start(period)) }
    set_balances(boss, november, 5, 5)
    set_balances(boss, january, 0.01, 7)
    expect boss.send(Server.months.sheet(january)).opening_warning is none

    boss.send(Server.months.start(december))
    set_balances(boss, december, 5, -20)
    expect boss.send(Server.months.sheet(january)).opening_warning
      == "This month opens at $0.01, but December 2026's closing balance is −$20.00. They're $20.01 apart."
  })
}

test "a founder is stopped once if the month before changes while they're confirming"
    with scenarios, test_tabs {
  play(() => {
    (bea, boss) = (bookkeeper(), founder())
    for period in [november, december] {
      bea.send(Server.months.start(period))
      set_balances(bea, period, 1001, 1001)
    }

    tab = boss.open_tab("/months/2026-12/review")
    tab.click("Close December 2026")
    set_balances(bea, november, 9000, 9000)
    expect becomes_true(15s, () => tab.has_text(css(".balances"), warning))
    tab.click("Close for good")
    expect tab.has_text(css("body"), "A balance has changed since you reviewed it.")
    expect not boss.send(Server.months.sheet(december)).summary.is_closed

    tab.click("Close December 2026")
    expect tab.has_text(css("dialog[open]"), warning)
    tab.click("Close for good")
    expect tab.has_text(css(".closing"), "closed this month")
  })
}
