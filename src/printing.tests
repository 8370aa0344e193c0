// Printed, each row has all of its columns. test/printed_review.py covers real sheets of paper.
import calls { Seen }
import test_tabs { BrowserTab, css }
import server/scenarios { TestClient }
import ../share/explanations { Explanation }
import ./fixtures { accepting, bookkeeper, entered, february, lines_of, proposals_for }
import ./main { play }
import ./matching

// The pixels across a sheet, inside Chromium's usual margins.
const letter = 739

fn printed(person: TestClient, screen: Str, width: Int) -> BrowserTab {
  tab = person.open_tab("/months/2027-02/{screen}")
  tab.resize(width, 1000)
  tab.set_printing(true)
  tab
}

fn is_whole(tab: BrowserTab, row_count: Int) -> Bool {
  tab.count(css(".verdicts td")) == 7 * row_count
    and not tab.overflows_horizontally(css("html, .verdicts, .verdicts td"))
}

test "a link in a reason, or a description with no space, leaves every column on the paper"
    with scenarios, test_tabs {
  play(() => {
    entry = each(Text("AWS hosting"), "w".repeat(200))
    bea = entered(
      bookkeeper(),
      ["02-04 AWS -1254.18", "02-04 ATM -900"],
      ["02-04 {entry} -1245.18"],
    )
    bea.send(accepting(proposals_for(bea)[0]))
    reason = "Receipt: https://files.example.com/r/{"0123456789abcdef".repeat(8)}"
    atm = Explanation(:by_hand, [lines_of(bea)[1]])
    bea.send(Server.matching.by_hand(february, Seen.of(atm), reason))

    tab = printed(bea, "review", letter)
    expect tab.texts(css(".corrections tbody tr")) == [
      "{entry} Change the entry from −$1,245.18 to −$1,254.18. 2027-02-04 Swapped digits bea bea@example.com −$1,254.18 −$1,245.18 −$9.00",
      "ATM Add −$900.00 to the books. “{reason}” 2027-02-04 Matched by hand bea bea@example.com −$900.00 $0.00 −$900.00",
    ]
    expect is_whole(tab, row_count: 2)
  })
}
