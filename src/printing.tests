// Printed, each row has all of its columns. test/printed_review.py covers real sheets of paper.
import calls { Edit, Seen }
import test_tabs { BrowserTab, css }
import server/scenarios { TestClient }
import ../share/explanations { Explanation }
import ./account
import ./fixtures {
  accepting, bookkeeper, entered, founder, lines_of, matching_by_hand, proposals_for, sending_back,
}
import ./main { play }

// The pixels across a sheet, inside Chromium's usual margins.
const letter = 739
const a4 = 717

fn printed(person: TestClient, screen: Str, width: Int) -> BrowserTab {
  tab = person.open_tab("/months/2027-02/{screen}")
  tab.resize(width, 1000)
  tab.set_printing(true)
  tab
}

fn is_whole(tab: BrowserTab, row_count: Int) -> Bool {
  tab.count(css(".verdicts td")) == 7 * row_count
    and not tab.overflows_horizontally(css("html, .verdicts, .verdicts td"))
}

test "a link in a reason, or a description with no space, leaves every column on the paper"
    with scenarios, test_tabs {
  play(() => {
    entry = each(Text("AWS hosting"), "w".repeat(200))
    bea = entered(
      bookkeeper(),
      ["02-04 AWS -1254.18", "02-04 ATM -900"],
      ["02-04 {entry} -1245.18"],
    )
    bea.send(accepting(proposals_for(bea)[0]))
    reason = "Receipt: https://files.example.com/r/{"0123456789abcdef".repeat(8)}"
    atm = Explanation(:by_hand, [lines_of(bea)[1]])
    bea.send(matching_by_hand(atm, reason))

    tab = printed(bea, "review", letter)
    expect tab.texts(css(".corrections tbody tr")) == [
      "{entry} Change the entry from −$1,245.18 to −$1,254.18. 2027-02-04 Swapped digits bea bea@example.com −$1,254.18 −$1,245.18 −$9.00",
      "ATM Add −$900.00 to the books. “{reason}” 2027-02-04 Matched by hand bea bea@example.com −$900.00 $0.00 −$900.00",
    ]
    expect is_whole(tab, row_count: 2)
  })
}

test "every table of decisions fits the paper with each text and amount at its longest"
    with scenarios, test_tabs {
  set_time_limit(2m)
  play(() => {
    piece = each("W", "1", "/", "林", "W\u{a0}")
    (description, note) = (longest(piece, 200), longest(piece, 300))
    (bank, books) = ("02-04 {description} -9999999999.99", "02-04 {description} -4999999999.98")
    handle = "w".repeat(64)
    person = entered(bookkeeper(handle), [bank], [books, books, books])
    _ = person.send(Server.account.rename(Edit.of(handle, longest(piece, 100))))
    lines = lines_of(person)
    (refused, carry) = (Explanation(:by_hand, [lines[3]]), Explanation(:outstanding, [lines[2]]))
    for made in [Explanation(:by_hand, lines[..2]), carry, refused] {
      person.send(matching_by_hand(made, note))
    }

    founder().send(sending_back(refused, note))
    for (screen, row_count) in [("review", 2), ("matches", 2), ("matches?show=rejected", 1)] {
      tab = printed(person, screen, a4)
      expect is_whole(tab, row_count)
      tab.close()
    }
  })
}

fn longest(piece: Str, char_count: Int) -> Text { piece.repeat(char_count / piece.char_count()) }

test "a long description leaves its amount on the paper wherever else it's shown"
    with scenarios, test_tabs {
  play(() => {
    description = "W".repeat(200)
    bea = entered(bookkeeper(), ["02-04 {description} -54"], ["02-04 {description} -45"])
    tab = printed(bea, each("lines", "guide", "guide/by-hand"), a4)
    expect tab.has_text(css("main"), "−$54.00")
    expect not tab.overflows_horizontally(css("html, main :is(.card, td)"))
  })
}
