// "Entered twice" takes an entry out of the books, so a month only closes while another is left.
import calls { Edit, Seen }
import test_tabs { css }
import server/scenarios { TestClient }
import ../share/explanations { Explanation, Kind }
import ../share/ledger { Line, Side }
import ../share/processor { Processor }
import ./fixtures {
  accepting, add_lines, closing, december, decided, details, editing, entered, february, founder,
  lines_of, matching_by_hand, month_of, november, proposals_for, square, stripe,
}
import ./lines
import ./main { play }
import ./matching
import ./month { Month }
import ./months
import ./processors
import ./proposals { proposed }

const refusal = "“Okafor Law retainer” of 2026-11-28 no longer doubles an entry that stays in the books. Undo its “Entered twice” correction."

// Gives the founder, the first entry, and the correction that takes the second one out.
fn with_second_struck() -> (TestClient, Line, Explanation) {
  boss =
    entered(founder(), [], ["11-27 Okafor Law -2750", "11-28 Okafor Law retainer -2750"], november)
  (copy boss, copy lines_of(boss, november)[0], accept_next(boss, :duplicate))
}

fn accept_next(person: TestClient, kind: Kind) -> Explanation {
  proposal = copy proposals_for(person, november)[0]
  expect proposal.kind == kind
  person.send(accepting(proposal, november))
  proposal
}

fn void(person: TestClient, entry: Line) {
  person.send(matching_by_hand(Explanation(:by_hand, [entry]), "Voided", november))
}

test "a month can't close once the original is deleted, until the correction is undone"
    with scenarios, test_tabs {
  play(() => {
    (boss, first, twice) = with_second_struck()
    boss.send(Server.lines.remove(november, [first]))
    expect boss.send(closing(boss, november)) fails e and e.message == refusal
    tab = boss.open_tab("/months/2026-11/review")
    expect tab.is_visible("$0.00 unexplained") and not tab.is_visible("Close November 2026")
    expect tab.texts(css(".closing li")) == [refusal]

    boss.send(Server.matching.undo(november, twice))
    _ = accept_next(boss, :outstanding)
    boss.send(closing(boss, november))
    expect lines_of(boss, december).map(line => line.amount) == [-2750]
  })
}

test "a month can't close once the original has another amount" with scenarios {
  play(() => {
    (boss, first, _) = with_second_struck()
    _ = boss.send(editing(first, "11-27 Okafor Law -900", november))
    _ = accept_next(boss, :outstanding)
    expect boss.send(closing(boss, november)) fails e and e.message == refusal
  })
}

test "a month can't close on an original that shares only a dash" with scenarios, test_tabs {
  play(() => {
    boss = entered(founder(), [], List.filled(2, "11-27 Okafor — retainer -500"), november)
    _ = accept_next(boss, :duplicate)
    boss.send(Server.lines.remove(november, lines_of(boss, november)[..1]))
    add_lines(boss, :books, ["11-28 Birch — lease -500"], november)
    add_lines(boss, :bank, ["11-29 BIRCH -500"], november)
    expect boss.send(closing(boss, november)) fails e and e.message.contains("Okafor")
    listed = boss.open_tab("/months/2026-11/review").texts(css(".closing li"))
    expect listed is [only] and only.starts_with("“Okafor — retainer” of 2026-11-27 no longer")
  })
}

fn is_called_twice(first: Str, second: Str, processors: [Processor]) -> Bool {
  month = month_of([], ["02-03 {first} 49", "02-04 {second} 49"])
  proposed(month, processors).any(proposal => proposal.kind == :duplicate)
}

test "two entries that differ, and share only a processor's name, aren't called duplicates" {
  (first, second) = each(
    ("Alder, Stripe", "Birchwood, STRIPE"),
    ("Stripe", "Stripe invoice"),
    ("Alder — “Stripe”", "Birchwood — “Stripe”"),
    ("Alder_Stripe", "Birch—STRIPE"),
    ("Alder, Stripe\u{200c}Square", "Birchwood, Stripe\u{200c}Square"),
    ("Alder, Stripe or Square", "Birchwood, Stripe or Square"),
  )
  expect is_called_twice(first, second, []) and not is_called_twice(first, second, [square, stripe])
}

test "two entries that read the same, or share another name too, are still called duplicates" {
  expect is_called_twice("Stripe", "Stripe", [stripe])
  expect is_called_twice("Alder, Stripe", "Stripe sale to Alder", [stripe])
  expect is_called_twice("Alder, Square", "Birchwood, Square", [stripe])
  expect is_called_twice("Alder Pinstripe", "Birch Pinstripe", [stripe])
  expect is_called_twice("Alder Pin\u{200c}stripe", "Birch Pin\u{200c}stripe", [stripe])
}

test "two letters are a name if they're 東京, but not if they're HP" {
  expect is_called_twice("東京 rent", "東京 lease", [])
    and not is_called_twice("HP rent", "HP lease", [])
}

test "an original that shares only a processor's name will do for a close" with scenarios {
  play(() => {
    boss =
      entered(founder(), [], ["11-27 Alder, Stripe 49", "11-28 Birchwood, Stripe 49"], november)
    _ = accept_next(boss, :duplicate)
    boss.send(Server.processors.add(stripe))
    _ = accept_next(boss, :outstanding)
    boss.send(closing(boss, november))
  })
}

test "an original that's reworded and carried will do" with scenarios {
  play(() => {
    (boss, first, _) = with_second_struck()
    _ = boss.send(editing(first, "11-27 Okafor Law, check 1042 -2750", november))
    _ = accept_next(boss, :outstanding)
    boss.send(closing(boss, november))
  })
}

test "a month can't close once the original is taken out by hand, unless both are" with scenarios {
  play(() => {
    (boss, first, twice) = with_second_struck()
    void(boss, first)
    expect boss.send(closing(boss, november)) fails e and e.message == refusal

    boss.send(Server.matching.undo(november, twice))
    void(boss, twice.lines[0])
    boss.send(closing(boss, november))
  })
}

test "an original that's typed again and paired with the bank will do" with scenarios {
  play(() => {
    (boss, first, _) = with_second_struck()
    boss.send(Server.lines.remove(november, [first]))
    boss.send(Server.lines.add(november, :books, [first.details()]))
    add_lines(boss, :bank, ["11-30 OKAFOR LAW -2750"], november)
    boss.send(closing(boss, november))
    matches = boss.send(Server.months.sheet(november)).matches
    expect matches.map(made => made.explanation.correction) == [2750, 0]
  })
}

// ## What counts as an original

// The second entry is accepted as a duplicate, whatever the others are.
fn beside(other: Str, bank: [Str] = []) -> Month {
  var month = month_of([], [other, "02-10 Okafor Law retainer -2750"])
  for written in bank { month.add_line(:bank, details(written)) }
  month.accept(Explanation(:duplicate, [month.line(2)]), decided)
  month
}

fn undo_count(month: Month) -> Int { month.loose_ends().count(it => it.contains("Undo")) }

test "an original has the amount and a name, and is within five days either way" {
  expect undo_count(beside(each("02-05 Okafor -2750", "02-15 RETAINER -2750"))) == 0
  unlike = each(
    "02-04 Okafor Law -2750",
    "02-16 Okafor Law -2750",
    "02-10 Okafor Law -2750.01",
    "02-10 Okafor Law 2750",
    "02-10 Harbor rent -2750",
  )
  expect undo_count(beside(unlike)) == 1
}

test "a statement line isn't an original" {
  expect undo_count(beside("02-01 Rent -900", bank: ["02-10 Okafor Law retainer -2750"])) == 1
}

test "two duplicates need an original, and aren't each other's" {
  var month = beside("02-09 Okafor Law -2750")
  month.accept(Explanation(:duplicate, [month.line(1)]), decided)
  expect undo_count(month) == 2
  month.add_line(:books, details("02-11 Okafor -2750"))
  expect undo_count(month) == 0
}

test "an original that's matched by hand will do only if that's with the bank" {
  var month = beside("02-09 Okafor Law -2750")
  (side, amount) = each((Side.bank, -2000), (Side.books, 2750))
  month.add_line(side, details("02-20 Other {amount}"))
  month.accept(Explanation(:by_hand, [month.line(1), month.line(3)]), decided)
  expect undo_count(month) == if side == :bank { 0 } else { 1 }
}

test "the review lists each duplicate of nothing, even if they read the same"
    with scenarios, test_tabs {
  play(() => {
    boss = entered(founder(), [], List.filled(3, "02-10 Figma -45"))
    for proposal in proposals_for(boss)[..2] { boss.send(accepting(proposal)) }
    boss.send(Server.lines.remove(february, lines_of(boss)[..1]))
    listed = boss.open_tab("/months/2027-02/review").texts(css(".closing li"))
    expect listed.size == 2 and listed.all(it => it.starts_with("“Figma” of 2027-02-10 no longer"))
  })
}
