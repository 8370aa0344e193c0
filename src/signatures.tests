// People choose their own names, so each decision also shows the address of its maker's account.
import calls { Edit, Seen }
import csv
import test_tabs { BrowserTab, css }
import server/scenarios { TestClient }
import ../share/explanations { Explanation }
import ./account
import ./fixtures {
  accept_all, accepting, add_lines, closing, entered, february, founder, lines_of, matching_by_hand,
  november, proposals_for, rejecting, sending_back, viewer,
}
import ./main { play }
import ./matching
import ./months
import ./people { invited }

fn rename(person: TestClient, name: Str) {
  _ = person.send(Server.account.rename(Edit.of(person.send(Server.account.my_name()), name)))
}

test "a bookkeeper who borrows a founder's name is known by her address" with scenarios, test_tabs {
  play(() => {
    ((bea, bea_id), boss) = (invited("bea", :bookkeeper), founder())
    bea.send(Server.months.start(november))
    add_lines(bea, :bank, ["11-14 ATM WITHDRAWAL -900"], november)
    rename(bea, "Founder")
    bea.send(accepting(proposals_for(bea, november)[0], november))
    rename(bea, "bea")
    boss.send(Server.people.set_disabled(bea_id, true))
    boss.send(closing(boss, november))

    tab = viewer().open_tab("/months/2026-11/review")
    for is_printing in [true, false] {
      tab.set_printing(is_printing)
      expect tab.texts(css(".corrections .signer")) == ["Founder bea@example.com"]
      expect tab.texts(css(".closing .signer")) == ["Founder admin@example.com"]
    }

    tab.click("Download CSV")
    rows = csv.rows(tab.downloads()[0].text(), ',')
    expect rows.map(cells => cells[6..].join(","))
      == ["Decided by,Note,Account", "Founder,,bea@example.com"]
  })
}

// Leaves one of each kind of decision in February: a rejection, an undone pair, a correction that's
// sent back, a match by hand, a carry and an accepted correction.
fn decide_everything(take person: TestClient) -> TestClient {
  fay = entered(
    person,
    ["02-03 RENT -900", "02-14 ATM -60", "02-28 FEE -5"],
    ["02-03 Rent -900", "02-26 Check -700"],
  )
  (rent, atm) = (
    copy fay.send(Server.months.sheet(february)).matches[0].explanation,
    copy proposals_for(fay)[0],
  )
  fay.send(Server.matching.undo(february, rent))
  fay.send(matching_by_hand(Explanation(:by_hand, rent.lines), ""))
  fay.send(rejecting(atm))
  accept_all(fay)
  cash = Explanation(:by_hand, atm.lines)
  fay.send(matching_by_hand(cash, "Petty cash"))
  fay.send(sending_back(cash, "Whose?"))
  fay
}

// Wherever the screen has Fay's name, her address is beside it, in an element of its own.
fn expect_signed(tab: BrowserTab, times: Int) {
  expect tab.texts(css("main"))[0].split_text("Fay").list().size - 1 == times
  expect tab.texts(css(".signer > .address")) == List.filled(times, "fay@example.com")
}

test "whatever her name, each decision on each screen has its maker's address"
    with scenarios, test_tabs {
  set_time_limit(2m)
  play(() => {
    (fay, _) = invited("fay", :founder)
    rename(fay, each("Fay", "Fay (admin@example.com)", "Fay</bdi>\n\u{2069}\u{202e}"))
    _ = decide_everything(fay)
    tab = viewer().open_tab("/months/2027-02/guide")
    expect_signed(tab, 4)
    for screen in ["matches", "matches?show=rejected", "review"] {
      tab.visit("/months/2027-02/{screen}")
      expect_signed(tab, 3)
      tab.click("Rent")
      expect_signed(tab, 4)
    }

    cash = Explanation(:by_hand, lines_of(fay).filter(line => line.description == "ATM"))
    fay.send(matching_by_hand(cash, "Mine"))
    fay.send(closing(fay))
    tab.visit("/months/2027-02/review")
    expect_signed(tab, 5)
  })
}

test "a long name doesn't push the address out of sight" with scenarios, test_tabs {
  set_time_limit(2m)
  play(() => {
    (fay, _) = invited("fay", :founder)
    rename(fay, "Founder admin@example.com {"W".repeat(74)}")
    tab = decide_everything(fay).open_tab("/months/2027-02/guide")
    (width, is_printing) = each((1280, false), (390, false), (720, true))
    tab.resize(width, 2000)
    tab.set_printing(is_printing)
    expect_addresses_inside(tab, ".recent small")
    tab.visit("/months/2027-02/review")
    expect_addresses_inside(tab, "td:has(.signer)")
  })
}

fn expect_addresses_inside(tab: BrowserTab, holder: Str) {
  holders = tab.bounding_boxes(css(holder))
  addresses = tab.bounding_boxes(css("{holder} .address"))
  expect holders.size == 3 and addresses.size == 3
  for i, inner in addresses {
    outer = holders[i]
    expect outer.x <= inner.x and inner.x + inner.width <= outer.x + outer.width
    expect outer.y <= inner.y and inner.y + inner.height <= outer.y + outer.height
  }
}
