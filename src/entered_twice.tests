// "Entered twice" takes an entry out of the books, so a month only closes while another is left.
import calls { Edit, Seen }
import test_tabs { css }
import server/scenarios { TestClient }
import ../share/explanations { Explanation, Kind }
import ../share/ledger { Line }
import ./fixtures {
  accepting, closing, december, details, founder, lines_of, november, proposals_for,
}
import ./lines
import ./main { play }
import ./matching
import ./months

const refusal = "“Okafor Law retainer” of 2026-11-28 no longer doubles an entry that stays in the books. Undo its “Entered twice” correction."

// Gives the founder, the first entry, and the correction that takes the second one out.
fn with_second_struck() -> (TestClient, Line, Explanation) {
  boss = founder()
  typed = ["2026-11-27 Okafor Law -2750", "2026-11-28 Okafor Law retainer -2750"]
  boss.send(Server.months.start(november))
  boss.send(Server.lines.add(november, :books, typed.map(details)))
  (copy boss, copy lines_of(boss, november)[0], accept_next(boss, :duplicate))
}

fn accept_next(person: TestClient, kind: Kind) -> Explanation {
  proposal = copy proposals_for(person, november)[0]
  expect proposal.kind == kind
  person.send(accepting(proposal, november))
  proposal
}

fn void(person: TestClient, entry: Line) {
  person.send(Server.matching.by_hand(november, Seen.of(Explanation(:by_hand, [entry])), "Voided"))
}

fn edit_to(person: TestClient, entry: Line, written: Str) {
  _ = person.send(
    Server.lines.change(november, entry.id, Edit.of(entry.details(), details(written)))
  )
}

test "a month can't close once the original is deleted, until the correction is undone"
    with scenarios, test_tabs {
  play(() => {
    (boss, first, twice) = with_second_struck()
    boss.send(Server.lines.remove(november, [first]))
    expect boss.send(closing(boss, november)) fails e and e.message == refusal
    tab = boss.open_tab("/months/2026-11/review")
    expect tab.is_visible("$0.00 unexplained") and not tab.is_visible("Close November 2026")
    expect tab.texts(css(".closing li")) == [refusal]

    boss.send(Server.matching.undo(november, twice))
    _ = accept_next(boss, :outstanding)
    boss.send(closing(boss, november))
    expect lines_of(boss, december).map(line => line.amount) == [-2750]
  })
}

test "a month can't close once the original has another amount" with scenarios {
  play(() => {
    (boss, first, _) = with_second_struck()
    edit_to(boss, first, "2026-11-27 Okafor Law -900")
    _ = accept_next(boss, :outstanding)
    expect boss.send(closing(boss, november)) fails e and e.message == refusal
  })
}

test "an original that's reworded and carried will do" with scenarios {
  play(() => {
    (boss, first, _) = with_second_struck()
    edit_to(boss, first, "2026-11-27 Okafor Law, check 1042 -2750")
    _ = accept_next(boss, :outstanding)
    boss.send(closing(boss, november))
  })
}

test "a month can't close once the original is taken out by hand, unless both are" with scenarios {
  play(() => {
    (boss, first, twice) = with_second_struck()
    void(boss, first)
    expect boss.send(closing(boss, november)) fails e and e.message == refusal

    boss.send(Server.matching.undo(november, twice))
    void(boss, twice.lines[0])
    boss.send(closing(boss, november))
  })
}

test "an original that's typed again and paired with the bank will do" with scenarios {
  play(() => {
    (boss, first, _) = with_second_struck()
    boss.send(Server.lines.remove(november, [first]))
    boss.send(Server.lines.add(november, :books, [first.details()]))
    boss.send(Server.lines.add(november, :bank, [details("2026-11-30 OKAFOR LAW -2750")]))
    boss.send(closing(boss, november))
    matches = boss.send(Server.months.sheet(november)).matches
    expect matches.map(made => made.explanation.correction) == [2750, 0]
  })
}
