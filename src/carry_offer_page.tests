// How the page shows an offer to carry several entries in one go, and sends it.
import calls { Edit }
import test_tabs { BrowserTab, css }
import server/scenarios { TestClient, becomes_true, wait }
import ./carry_offer_confirming {
  alder, at_month_end, birchwood, carries, copies, look_again, okafor, pinyon,
}
import ./fixtures {
  add_lines, december, editing, entered, founder, line_named, november, unexplained_on, viewer,
}
import ./main { play }
import ./months

const guide_address = "/months/2026-11/guide"
const confirm = css("dialog button.primary")

// Puts proposals off until the one about this line is on screen.
fn go_to(tab: BrowserTab, description: Str) {
  for _ in 0..10 {
    if tab.texts(css(".proposal .line")).any(line => line.starts_with(description)) { return }
    tab.click("Decide later")
  }

  panic("the guide has a proposal for that line")
}

fn open_list(tab: BrowserTab, description: Str) {
  go_to(tab, description)
  tab.click(css(".carry-rest button"))
}

fn listed(tab: BrowserTab) -> List<Text> { tab.texts(css("dialog tbody td.wrap")) }

fn expect_offer(tab: BrowserTab, description: Str, button: Str, entries: List<Text>, total: Str) {
  go_to(tab, description)
  tab.click(button)
  expect listed(tab) == entries
  expect tab.texts(css("dialog p strong")) == ["These total {total}."]
  tab.click("Cancel")
}

fn expect_no_offer(tab: BrowserTab, description: Str) {
  go_to(tab, description)
  expect tab.count(css(".carry-rest")) == 0
}

fn started_months(person: TestClient) -> Int { person.send(Server.months.list()).size }

test "each entry that hasn't cleared offers those from its day on" with scenarios, test_tabs {
  play(() => {
    bea = at_month_end()
    (tab, before) = (bea.open_tab(guide_address), bea.send(Server.months.sheet(november)))
    expect_no_offer(tab, "SERVICE FEE")
    all: List<Text> = [okafor, alder, birchwood, pinyon]
    expect_offer(tab, okafor, "Carry 4 entries from Nov 12 on", all, "−$3,000.00")
    expect_offer(tab, alder, "Carry 3 entries from Nov 29 on", all[1..], "−$250.00")
    for last in all[2..] {
      expect_offer(tab, last, "Carry 2 entries from Nov 30 on", all[2..], "−$350.00")
    }

    expect bea.send(Server.months.sheet(november)) == before and started_months(bea) == 1
    expect_no_offer(viewer().open_tab(guide_address), alder)
  })
}

test "each entry that's confirmed is reviewed and undone by itself" with scenarios, test_tabs {
  play(() => {
    bea = at_month_end()
    tab = bea.open_tab(guide_address)
    expect unexplained_on(tab) == "$3,715.00"
    open_list(tab, alder)
    tab.click(confirm)
    expect unexplained_on(tab) == "$2,765.00" and tab.count(css("dialog")) == 0
    expect copies(bea) == [alder, birchwood, pinyon]
    expect_no_offer(tab, okafor)

    tab.visit("/months/2026-11/review")
    expect tab.texts(css(".outstanding h2")) == ["Carried into next month"]
    expect tab.texts(css(".outstanding .row-link")) == [alder, birchwood, pinyon]
    expect tab.texts(css(".outstanding .signer")) == List.filled(3, "bea bea@example.com")

    tab.visit(guide_address)
    tab.click("Undo {birchwood}")
    expect copies(bea) == [alder, pinyon]
    expect_offer(tab, okafor, "Carry 2 entries from Nov 12 on", [okafor, birchwood], "−$2,500.00")
  })
}

test "the list leaves out what the guide explains in another way" with scenarios, test_tabs {
  play(() => {
    bea = at_month_end()
    add_lines(bea, :books, ["11-30 {pinyon} -600"], november)
    add_lines(bea, :bank, ["11-30 STRIPE PAYOUT 96.80"], november)
    tab = bea.open_tab(guide_address)
    expect_no_offer(tab, alder)
    expect_no_offer(tab, pinyon)
    rest: List<Text> = [okafor, birchwood, pinyon]
    expect_offer(tab, okafor, "Carry 3 entries from Nov 12 on", rest, "−$3,100.00")
  })
}

test "a list that has gone out of date is refused, and the guide shows what's left"
    with scenarios, test_tabs {
  play(() => {
    (bea, boss, is_edit) = (at_month_end(), founder(), each(true, false))
    tab = bea.open_tab(guide_address)
    open_list(tab, alder)
    if is_edit {
      sale = line_named(boss, birchwood, november)
      _ = boss.send(editing(sale, "11-30 {birchwood} 260", november))
    } else {
      add_lines(boss, :bank, ["11-30 STRIPE PAYOUT 96.80"], november)
    }

    expect becomes_true(15s, () => unexplained_on(tab) != "$3,715.00")
    expect listed(tab) == [alder, birchwood, pinyon]
    tab.click(confirm)
    expect tab.is_visible(look_again(if is_edit { birchwood } else { alder }))
    expect carries(bea).is_empty() and started_months(bea) == 1

    tab.click("Back to the guide")
    total = if is_edit { "−$340.00" } else { "−$350.00" }
    expect_offer(tab, pinyon, "Carry 2 entries from Nov 30 on", [birchwood, pinyon], total)
  })
}

test "an entry that's added while the list is open doesn't join it" with scenarios, test_tabs {
  play(() => {
    bea = at_month_end()
    tab = bea.open_tab(guide_address)
    open_list(tab, alder)
    add_lines(founder(), :books, ["11-30 Corvid, Stripe 80"], november)
    expect becomes_true(15s, () => unexplained_on(tab) == "$3,795.00")
    expect listed(tab) == [alder, birchwood, pinyon]
    tab.click(confirm)
    expect copies(bea) == [alder, birchwood, pinyon] and unexplained_on(tab) == "$2,845.00"
  })
}

test "a copy is paired in the next month, or offered again by its own date"
    with scenarios, test_tabs {
  play(() => {
    bea = at_month_end()
    _ = entered(bea, ["12-02 CHECK 1051 -600"], [], december)
    tab = bea.open_tab(guide_address)
    open_list(tab, alder)
    tab.click(confirm)
    pairs = bea.send(Server.months.sheet(december)).matches
    expect pairs.map(made => made.explanation.lines.map(line => line.description))
      == [["CHECK 1051", pinyon]]
    expect pairs[0].signature is none

    go_to(tab, okafor)
    tab.click("Accept")
    tab.visit("/months/2026-12/guide")
    rest = [okafor, alder, birchwood].map(description => "{description} Carried over")
    expect_offer(tab, okafor, "Carry 3 entries from Nov 12 on", rest, "−$2,400.00")
  })
}

test "one confirmation carries each entry once, whatever the network does"
    with scenarios, test_tabs {
  play(() => {
    bea = at_month_end()
    tab = bea.open_tab(guide_address)
    open_list(tab, alder)
    tab.set_network(each(:lost_request(1), :lost_reply(1), :repeat(5s)))
    tab.click(confirm)
    wait(45s)
    expect copies(bea) == [alder, birchwood, pinyon]
    expect tab.count(css("dialog")) == 0 and not tab.screen().contains("nothing was carried")
  })
}
