// The example in README.md, step by step.
import test_tabs { BrowserTab, css }
import server/scenarios { wait }
import ./fixtures { founder, january, lines_of, unexplained_on }
import ./main { play }
import ./proposals { sample_books, sample_statement }

fn paste(tab: BrowserTab, button: Str, file: [u8], confirm: Str) {
  tab.click(button)
  tab.type("Rows", file.utf8_lossy())
  tab.click(confirm)
}

// Each proposal's title, and what's unexplained once it's accepted.
const steps: [(Str, Str)] = [
  ("Same amount?", "$28,481.56"),
  ("Same amount?", "$28,391.56"),
  ("Same amount?", "$28,216.56"),
  ("Swapped digits?", "$25,717.20"),
  ("Slipped decimal point?", "$25,552.31"),
  ("Reversed sign?", "$24,727.51"),
  ("Banked together?", "$12,427.51"),
  ("Fee or rounding?", "$2,852.51"),
  ("Entered twice?", "$2,765.01"),
  ("Missing from the books?", "$2,750.01"),
  ("Missing from the books?", "$2,750.00"),
  ("Not cleared yet?", "$0.00"),
]

test "the samples are reconciled and closed as README.md shows" with scenarios, test_tabs {
  set_time_limit(2m)
  play(() => {
    boss = founder()
    tab = boss.open_tab("/")
    tab.type("Month to start", "December 2026")
    tab.click("Start month")
    paste(tab, "Paste lines", sample_statement, "Add 17 lines")
    paste(tab, "Paste entries", sample_books, "Add 19 entries")
    expect unexplained_on(tab) == "$28,571.56"
    tab.click("Matches")
    expect tab.is_visible("Matched (7)")

    tab.click("Guide")
    expect tab.has_text(css(".place"), "1 of 12")
    for (title, left) in steps {
      expect tab.is_visible(title)
      tab.click("Accept")
      expect unexplained_on(tab) == left
      wait(2s)
    }

    expect tab.is_visible("That was the last cent")
    tab.click("See the corrections")
    expect tab.count(css(".corrections tbody tr")) == 7
    expect tab.texts(css(".outstanding .row-link")) == ["Check 1042 to Okafor Law"]
    tab.click("Close December 2026")
    tab.click("Close for good")
    expect tab.has_text(css(".closing"), "closed this month")
    expect lines_of(boss, january).map(line => (line.description, line.amount))
      == [("Check 1042 to Okafor Law", -2750)]
  })
}
