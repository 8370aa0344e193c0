// A match by hand that a founder has sent back only returns if a person makes it again.
import calls { Edit, Seen }
import test_tabs { css }
import server/scenarios { TestClient }
import ../share/explanations { Explanation, Kind }
import ./fixtures {
  accept_all, add_lines, bookkeeper, by_description, december, editing, entered, founder,
  line_named, matching_by_hand, november, offered, sending_back, unexplained_in,
}
import ./lines
import ./main { play }
import ./months

fn matched(person: TestClient) -> List<Text> {
  person.send(Server.months.sheet(november)).matches.map(made => by_description(made.explanation))
}

fn by_hand(person: TestClient, descriptions: [Str], kind: Kind = :by_hand) -> Explanation {
  chosen = Explanation(kind, descriptions.map(it => line_named(person, it, november)))
  person.send(matching_by_hand(chosen, "I checked.", november))
  chosen
}

fn send_back(made: Explanation) {
  founder().send(sending_back(made, "Not the same payment.", november))
}

test "a check that was sent back with one entry isn't offered or paired with it again"
    with scenarios, test_tabs {
  play(() => {
    bea = entered(
      bookkeeper(),
      ["11-05 CHECK 1040 -500"],
      ["11-03 Okafor -500", "11-04 Pinyon -500"],
      november,
    )
    send_back(by_hand(bea, ["CHECK 1040", "Okafor"]))
    expect offered(bea, november) == ["Same amount: CHECK 1040 + Pinyon", "Not cleared yet: Okafor"]
    _ = by_hand(bea, ["Pinyon"], kind: :outstanding)
    expect offered(bea, november)
      == ["Missing from the books: CHECK 1040", "Not cleared yet: Okafor"]

    add_lines(bea, :bank, ["11-30 SERVICE FEE -15"], november)
    expect matched(bea) == ["Not cleared yet: Pinyon"] and unexplained_in(bea, november) == 1015
    bea.send(Server.lines.remove(november, [line_named(bea, "Okafor", november)]))
    add_lines(bea, :books, ["11-03 Okafor -500"], november)
    expect matched(bea) == ["Not cleared yet: Pinyon"] and unexplained_in(bea, november) == 1015

    _ = by_hand(bea, ["CHECK 1040", "Okafor"])
    expect founder().open_tab("/months/2026-11/review").texts(css(".corrections tbody tr")) == [
      "Okafor “I checked.” 2026-11-05 Matched by hand bea bea@example.com −$500.00 −$500.00 $0.00",
    ]
  })
}

test "a correction by hand that was sent back doesn't return under the guide's name for it"
    with scenarios {
  play(() => {
    bea = entered(
      bookkeeper(),
      ["11-05 ATM WITHDRAWAL -900", "11-05 ACME -54"],
      ["11-05 Acme -45"],
      november,
    )
    send_back(by_hand(bea, ["ATM WITHDRAWAL"]))
    send_back(by_hand(bea, ["ACME", "Acme"]))
    each_alone: List<Text> = ["Missing from the books: ACME", "Not cleared yet: Acme"]
    expect offered(bea, november) == each_alone

    _ = bea.send(editing(line_named(bea, "Acme", november), "11-05 Acme -54", november))
    expect offered(bea, november) == each_alone
  })
}

test "an entry that a founder put back in the books may be carried, but isn't struck out again"
    with scenarios {
  play(() => {
    bea = entered(
      bookkeeper(),
      [],
      ["11-27 Okafor Law -2750", "11-28 Okafor Law retainer -2750"],
      november,
    )
    send_back(by_hand(bea, ["Okafor Law retainer"]))
    waiting: List<Text> = ["Not cleared yet: Okafor Law", "Not cleared yet: Okafor Law retainer"]
    expect offered(bea, november) == waiting
    accept_all(bea, november)
    expect offered(bea, december) == waiting
  })
}

test "lines that were sent back together may still be offered with others" with scenarios {
  play(() => {
    bea = entered(
      bookkeeper(),
      ["11-05 DEPOSIT 540"],
      ["11-04 Acme 450", "11-04 Birch 90"],
      november,
    )
    send_back(by_hand(bea, ["DEPOSIT", "Acme"]))
    expect offered(bea, november) == ["Banked together: Acme + Birch + DEPOSIT"]
  })
}

test "sending a match back parts the app's pair of lines that read just the same" with scenarios {
  play(() => {
    (check, entry) = ("11-05 CHECK -500", "11-03 Okafor -500")
    bea = entered(bookkeeper(), [check, check], [entry, entry], november)
    made = by_hand(bea, ["CHECK", "Okafor"])
    add_lines(bea, :books, ["11-01 Rent -900"], november)
    add_lines(bea, :bank, ["11-01 RENT -900"], november)
    expect matched(bea)[1..] == ["Same amount: RENT + Rent", "Same amount: CHECK + Okafor"]
    send_back(made)
    expect matched(bea) == ["Same amount: RENT + Rent"]
  })
}
