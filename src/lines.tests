import test_tabs { BrowserTab, css }
import server/scenarios { kill, start }
import ./fixtures {
  bookkeeper, details, editing, february, lines_of, november, proposals_for, started, viewer,
  with_stripe,
}
import ./main { play }
import ./months

test "a statement line has to be in its month, and an entry may be earlier" with scenarios {
  play(() => {
    bea = started(bookkeeper())
    bea.send(Server.lines.add(february, :books, [details("01-31 Rent -900")]))
    bea.send(Server.lines.add(february, :bank, [details("02-01 Fee -1"), details("02-28 Fee -2")]))
    expect bea.send(Server.lines.add(february, :bank, [details("01-31 Rent -900")])) fails e
      and e.message == "A statement line has to be dated in February 2027."
    expect bea.send(Server.lines.add(february, :books, [details("03-01 Rent -900")])) fails e
      and e.message == "An entry can't be dated after February 2027."
    expect lines_of(bea).size == 3
  })
}

test "if one line of several is refused, none is added" with scenarios {
  play(() => {
    bea = started(bookkeeper())
    typed: List<Details> = [details("02-03 Rent -900"), details("03-03 Rent -900")]
    expect bea.send(Server.lines.add(february, :bank, typed)) fails _
    expect lines_of(bea).is_empty()
  })
}

test "a screen that's out of date can't overwrite or delete a line" with scenarios {
  play(() => {
    (bea, cal) = (started(bookkeeper()), bookkeeper("cal"))
    bea.send(Server.lines.add(february, :books, [details("02-03 Rent -900")]))
    seen = copy lines_of(cal)[0]
    _ = bea.send(editing(seen, "02-03 Rent -950"))
    expect cal.send(editing(seen, "02-03 Lease -900")) fails e and e.code == "changed_elsewhere"
    expect cal.send(Server.lines.remove(february, [seen])) fails e
      and e.message == "Someone has just changed or deleted “Rent”. Have another look."
    expect lines_of(cal).map(line => line.details()) == [details("02-03 Rent -950")]
  })
}

test "a line is added once, even if it's sent again after a restart" with scenarios {
  play(() => {
    bea = started(bookkeeper())
    same_call = bea.with_header("idempotency-key", "rent")
    adding = Server.lines.add(february, :books, [details("02-03 Rent -900")])
    same_call.send(adding)
    kill()
    start([])
    same_call.send(adding)
    expect lines_of(bea).size == 1
  })
}

// ## Through the page

fn type_line(tab: BrowserTab, side: Side, day: Str, description: Str, amount: Str) {
  tab.type(css("[data-side={side.name}] [name=date]"), "2027-{day}")
  tab.type(css("[data-side={side.name}] [name=description]"), description)
  tab.type(css("[data-side={side.name}] [name=amount]"), amount)
  tab.click("Add {side.noun}")
}

test "each side lists its own lines by date, and totals them" with scenarios, test_tabs {
  play(() => {
    tab = started(bookkeeper()).open_tab("/months/2027-02/lines")
    type_line(tab, :bank, "02-09", "DEPOSIT", "1,250.5")
    expect tab.value(css("[data-side=bank] [name=date]")) == "2027-02-09"
    type_line(tab, :bank, "02-03", "RENT", "-900")
    type_line(tab, :books, "02-01", "Office rent", "-900")
    expect tab.texts(css("[data-side=bank] tbody tr"))
      == ["RENT 2/3/27 −$900.00", "DEPOSIT 2/9/27 $1,250.50"]
    expect tab.texts(css(".pane-total"))
      == ["2 lines, totaling $350.50", "1 entry, totaling −$900.00"]
  })
}

test "a mistake is explained, and what was typed stays" with scenarios, test_tabs {
  play(() => {
    tab = started(bookkeeper()).open_tab("/months/2027-02/lines")
    type_line(tab, :bank, "02-09", "FEE", "0")
    expect tab.has_text(css("[data-side=bank]"), "Enter an amount other than zero")
    type_line(tab, :bank, "03-09", "FEE", "-5")
    expect tab.is_visible("A statement line has to be dated in February 2027.")
    expect tab.value(css("#description-bank")) == "FEE"
  })
}

test "a bookkeeper edits and deletes a line, and a viewer can only look" with scenarios, test_tabs {
  play(() => {
    tab = started(bookkeeper()).open_tab("/months/2027-02/lines")
    type_line(tab, :books, "02-01", "Rent", "-900")
    tab.click("Edit Rent")
    tab.type(css("dialog div:nth-of-type(3) input"), "-950")
    tab.click("Save")

    onlooker = viewer().open_tab("/months/2027-02/lines")
    expect onlooker.is_visible("1 entry, totaling −$950.00")
    expect not onlooker.is_visible("Add entry") and not onlooker.is_visible("Edit Rent")

    tab.click("Select Rent")
    tab.click("Delete 1 selected")
    tab.click("Delete")
    expect tab.is_visible("No entries yet.")
  })
}

test "pasted rows are added once all can be read, with a warning of repeats"
    with scenarios, test_tabs {
  play(() => {
    tab = started(bookkeeper()).open_tab("/months/2027-02/lines")
    tab.click("Paste entries")
    tab.type("Rows", "2/1/27,Rent,-900\n2/2/27,Sale,lots")
    expect tab.is_visible("Row 2: Give one amount other than zero, such as -89.50.")
    expect tab.is_disabled("Add 1 entry")
    tab.type("Rows", "2/1/27,Rent,-900\n2/2/27,Sale,150")
    expect tab.is_visible("These total −$750.00.")
    tab.click("Add 2 entries")
    expect tab.is_visible("2 entries, totaling −$750.00")

    tab.click("Paste entries")
    tab.type("Rows", "2/1/27,Rent,-900\n2/3/27,Sale,150")
    expect tab.is_visible("This month already has 1 of these, which would be added again.")
  })
}

test "pasted sales are named as their memos, and not as their account" with scenarios, test_tabs {
  play(() => {
    bea = with_stripe(bookkeeper(), ["11-06 STRIPE PAYOUT 193.60"], [])
    rows = [
      "Date,Account name,Memo,Amount",
      `11/3/2026,Operating,"Alder, Stripe",100.00`,
      `11/4/2026,Operating,"Birchwood, Stripe",100.00`,
    ]
    tab = bea.open_tab("/months/2026-11/lines")
    tab.click("Paste entries")
    tab.type("Rows", rows.join("\n"))
    tab.click("Add 2 entries")
    expect lines_of(bea, november).map(line => line.description)
      == ["Alder, Stripe", "Birchwood, Stripe", "STRIPE PAYOUT"]
    expect proposals_for(bea, november).map(it => (it.kind, it.correction)) == [(:payout, -6.40)]
  })
}

test "a CSV file can be dropped in place of pasting" with scenarios, test_tabs {
  play(() => {
    tab = started(bookkeeper()).open_tab("/months/2027-02/lines")
    tab.click("Paste lines")
    tab.add_file("bank.csv", "text/csv", "\u{feff}Date,Description,Amount\r\n2/1/27,RENT,-900\r\n")
    tab.drop_files("Rows", ["bank.csv"])
    expect scenarios.becomes_true(5s, () => tab.is_visible("These total −$900.00."))
  })
}

test "a payment that failed or is pending can't be pasted into the statement, but can into the books"
    with scenarios, test_tabs {
  play(() => {
    bea = bookkeeper()
    bea.send(Server.months.start(november))
    rows = [
      "Date,Description,Amount,Status",
      "11/03/2026,Harbor rent,-3200.00,Failed",
      "11/04/2026,Harbor rent,-3200.00,Sent",
      "11/30/2026,Figma,-45.00,PENDING",
    ]
    tab = bea.open_tab("/months/2026-11/lines")
    tab.click("Paste lines")
    tab.type("Rows", rows.join("\n"))
    expect tab.texts(css(".problems p")) == [
      "Row 2: Its status is “Failed”, so it isn't on the statement. Take it out.",
      "Row 4: Its status is “PENDING”, so it isn't on the statement. Take it out.",
    ]
    expect tab.is_disabled("Add 1 line") and lines_of(bea, november).is_empty()
    tab.type("Rows", "{rows[0]}\n{rows[2]}")
    tab.click("Add 1 line")

    tab.click("Paste entries")
    tab.type("Rows", rows.join("\n"))
    tab.click("Add 3 entries")
    expect tab.texts(css(".pane-total"))
      == ["1 line, totaling −$3,200.00", "3 entries, totaling −$6,445.00"]
  })
}
