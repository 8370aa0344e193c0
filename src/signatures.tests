// People choose their own names, so each decision also shows the address of its maker's account.
import calls { Edit }
import csv
import test_tabs { css }
import server/scenarios { TestClient }
import ./account
import ./fixtures { accepting, closing, details, founder, november, proposals_for, viewer }
import ./lines
import ./main { play }
import ./months
import ./people { invited }

fn rename(person: TestClient, name: Str) {
  _ = person.send(Server.account.rename(Edit.of(person.send(Server.account.my_name()), name)))
}

test "a bookkeeper who borrows a founder's name is known by her address" with scenarios, test_tabs {
  play(() => {
    ((bea, bea_id), boss) = (invited("bea", :bookkeeper), founder())
    bea.send(Server.months.start(november))
    bea.send(Server.lines.add(november, :bank, [details("2026-11-14 ATM WITHDRAWAL -900")]))
    rename(bea, "Founder")
    bea.send(accepting(proposals_for(bea, november)[0], november))
    rename(bea, "bea")
    boss.send(Server.people.set_disabled(bea_id, true))
    boss.send(closing(boss, november))

    tab = viewer().open_tab("/months/2026-11/review")
    for is_printing in [true, false] {
      tab.set_printing(is_printing)
      expect tab.texts(css(".corrections .signer")) == ["Founder bea@example.com"]
      expect tab.texts(css(".closing .signer")) == ["Founder admin@example.com"]
    }

    tab.click("Download CSV")
    rows = csv.rows(tab.downloads()[0].text(), ',')
    expect rows.map(cells => cells[6..].join(","))
      == ["Decided by,Note,Account", "Founder,,bea@example.com"]
  })
}
