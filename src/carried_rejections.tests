// What's rejected about an entry stays rejected wherever the entry is carried.
import calls { Edit, Seen }
import test_tabs { css }
import server/scenarios { kill, start, TestClient }
import ../share/explanations { Explanation, Kind }
import ../share/ledger { Line, on_side }
import ../share/periods { Period }
import ./fixtures {
  accepting, add_lines, closing, december, editing, entered, founder, line_named, lines_of,
  matching_by_hand, november, october, offered, proposals_for, rejecting, sending_back, september,
  unexplained_on,
}
import ./main { play }
import ./lines
import ./matching
import ./months

const design = "2026-10-30 Check 1051 design contractor -2000"
const support = "2026-10-30 Check 1052 support contractor -2000"
const both_waiting: List<Text> = ["Not cleared yet: 1051", "Not cleared yet: 1052"]

// Gives a founder who has typed these entries into October.
fn with_entries(books: [Str]) -> TestClient { entered(founder(), [], books, october) }

// These tests know a line by its check number, which is its second word.
fn number_of(line: Line) -> Text { line.description.split(' ').list()[1] }

fn by_number(explanation: Explanation) -> Text {
  "{explanation.kind.title}: {explanation.lines.map(number_of).sorted().join(" and ")}"
}

fn offered_by_number(person: TestClient, period: Period) -> List<Text> {
  proposals_for(person, period).map(by_number)
}

fn check_numbered(person: TestClient, period: Period, number: Str) -> Line {
  lines_of(person, period).last_where(line => line.side == :books and number_of(line) == number)
    else panic("the month has no such check")
}

fn about(person: TestClient, period: Period, kind: Kind, number: Str) -> Explanation {
  Explanation(kind, [check_numbered(person, period, number)])
}

fn reject(person: TestClient, period: Period, kind: Kind, number: Str) {
  person.send(rejecting(about(person, period, kind, number), period))
}

fn carry(person: TestClient, period: Period, numbers: [Str]) {
  for number in numbers {
    person.send(accepting(about(person, period, :outstanding, number), period))
  }
}

fn carry_by_hand(person: TestClient, period: Period, numbers: [Str]) {
  for number in numbers {
    chosen = about(person, period, :outstanding, number)
    person.send(matching_by_hand(chosen, "", period))
  }
}

fn undo_carry(person: TestClient, period: Period, number: Str) {
  person.send(Server.matching.undo(period, about(person, period, :outstanding, number)))
}

// Edits the entry in October, so that it no longer reads as it did.
fn reword(person: TestClient, number: Str) {
  line = check_numbered(person, october, number)
  _ = person.send(editing(line, "{line.date} {line.description} again {line.amount}", october))
}

fn retype(person: TestClient, number: Str) {
  line = check_numbered(person, october, number)
  person.send(Server.lines.remove(october, [line]))
  person.send(Server.lines.add(october, :books, [line.details()]))
}

fn rejected_in_closed_october() -> TestClient {
  fay = with_entries([design, support])
  reject(fay, october, :duplicate, "1052")
  carry(fay, october, ["1051", "1052"])
  fay.send(closing(fay, october))
  fay
}

test "what October rejected isn't offered in November" with scenarios, test_tabs {
  play(() => {
    fay = rejected_in_closed_october()
    expect offered_by_number(fay, november) == both_waiting
    expect fay.send(accepting(about(fay, november, :duplicate, "1052"), november)) fails e
      and e.message == "Someone has just rejected that explanation."

    tab = fay.open_tab("/months/2026-11/guide")
    expect tab.is_visible("Not cleared yet?")
    expect unexplained_on(tab) == "$4,000.00"
  })
}

test "it isn't offered when the other check clears" with scenarios {
  play(() => {
    fay = rejected_in_closed_october()
    add_lines(fay, :bank, ["11-09 CHECK 1051 -2000"], november)
    expect offered_by_number(fay, november)
      == ["Same amount: 1051 and 1051", "Not cleared yet: 1052"]
  })
}

test "it outlasts a second carry and a restart, and October stays as it was" with scenarios {
  play(() => {
    fay = rejected_in_closed_october()
    closed = fay.send(Server.months.sheet(october))
    carry(fay, november, ["1051", "1052"])
    kill()
    start([])
    expect offered_by_number(fay, december) == both_waiting
    expect fay.send(Server.months.sheet(october)) == closed
  })
}

test "what a founder sent back isn't offered in the next month" with scenarios {
  play(() => {
    fay = with_entries([design, support])
    twice = about(fay, october, :duplicate, "1052")
    fay.send(accepting(twice, october))
    fay.send(sending_back(twice, "These are two contractors.", october))
    carry(fay, october, ["1051", "1052"])
    expect offered_by_number(fay, november) == both_waiting
  })
}

test "what November rejected outlasts undoing the carry and making it again" with scenarios {
  play(() => {
    fay = with_entries([design, support])
    carry_by_hand(fay, october, ["1051", "1052"])
    expect offered_by_number(fay, november) == ["Entered twice: 1052", "Not cleared yet: 1051"]

    reject(fay, november, :duplicate, "1052")
    undo_carry(fay, october, "1052")
    expect offered_by_number(fay, october) == ["Not cleared yet: 1052"]
    carry(fay, october, ["1052"])
    expect offered_by_number(fay, november) == both_waiting
  })
}

test "“Not cleared yet” is a new explanation in each month" with scenarios {
  play(() => {
    fay = with_entries([design])
    reject(fay, october, :outstanding, "1051")
    carry_by_hand(fay, october, ["1051"])
    expect offered_by_number(fay, november) == ["Not cleared yet: 1051"]
  })
}

test "the app doesn't remake a rejected pair whose entry was edited between carries"
    with scenarios {
  play(() => {
    fay = with_entries([design])
    carry(fay, october, ["1051"])
    add_lines(fay, :bank, ["11-02 CHECK 1049 -2000"], november)
    fay.send(Server.matching.undo(november, Explanation(:same_amount, lines_of(fay, november))))
    undo_carry(fay, october, "1051")
    reword(fay, "1051")
    carry(fay, october, ["1051"])
    expect offered_by_number(fay, november)
      == ["Missing from the books: 1049", "Not cleared yet: 1051"]
  })
}

test "once a carried entry is deleted, its rejection covers one like it from an earlier month"
    with scenarios {
  play(() => {
    (first, second) = ("09-27 Okafor Law -500", "09-28 Okafor retainer -500")
    fay = entered(founder(), [], [first, second], september)
    for (period, written) in [(october, second), (november, first)] {
      _ = entered(fay, [], [written], period)
    }

    carried = Explanation(:outstanding, lines_of(fay, october))
    fay.send(accepting(carried, october))
    twice = Explanation(:duplicate, [line_named(fay, "Okafor retainer", november)])
    fay.send(rejecting(twice, november))
    fay.send(Server.matching.undo(october, carried))
    expect offered(fay, september)
      == ["Entered twice: Okafor retainer", "Not cleared yet: Okafor Law"]

    fay.send(Server.lines.remove(october, carried.lines))
    expect offered(fay, september)
      == ["Not cleared yet: Okafor Law", "Not cleared yet: Okafor retainer"]
  })
}

// ## Generated histories
// Three checks look alike, and each month's statement has a line that could be any of them.

const checks: [Str] = ["1051", "1052", "1053"]
const quarter: [Period] = [october, november, december]

type Pick = Int where 0 <= it < 3
type Action = reject | send_back | reword | retype

// A step takes a check to a month, and then acts on it there.
data Step { check: Pick, month: Pick, action: Action }
type Steps = List<Step> where 6 <= it.size <= 12

// Carries the check, or undoes its carries, until it's unmatched in `goal`.
fn bring(person: TestClient, number: Str, goal: Period) {
  holding = quarter.filter(it => lines_of(person, it).any(line => number_of(line) == number))
  for period in reverse holding[..holding.size - 1] {
    if period >= goal { undo_carry(person, period, number) }
  }

  for period in quarter[holding.size - 1..] {
    if period < goal { carry_by_hand(person, period, [number]) }
  }
}

// Two explanations have the same name if a bookkeeper would call them the same.
fn name_of(explanation: Explanation, period: Period) -> Text {
  by_number(explanation) + if explanation.kind == :outstanding { " in {period}" } else { "" }
}

// All that the guide could say of the month's unmatched lines, if nothing had been rejected.
fn conceivable(person: TestClient, period: Period) -> List<Text> {
  sheet = person.send(Server.months.sheet(period))
  (line, entries) = (on_side(sheet.lines, :bank)[0], on_side(sheet.lines, :books))
  var found: List<Explanation> = [Explanation(:unrecorded, [line])]
  for position, check in entries {
    if not sheet.unmatched_ids.has(check.id) { continue }
    found += [Explanation(:same_amount, [line, check]), Explanation(:outstanding, [check])]
    if position > 0 { found.push(Explanation(:duplicate, [check])) }
  }

  found.map(explanation => name_of(explanation, period))
}

test "wherever entries go, the guide offers just what nobody has rejected" (steps: Steps)
    with scenarios {
  set_time_limit(120s)
  play(() => {
    fay = with_entries([design, support, "2026-10-30 Check 1053 legal contractor -2000"])
    for period in quarter {
      if period != october { fay.send(Server.months.start(period)) }
      add_lines(fay, :bank, ["{period}-15 CHECK {period} -2000"], period)
    }

    var rejected = List<Text>()
    for step in steps {
      (number, period) = (checks[step.check], quarter[step.month])
      if step.action is :reword | :retype {
        bring(fay, number, october)
        if step.action == :reword { reword(fay, number) } else { retype(fay, number) }
      }

      bring(fay, number, period)
      proposals = proposals_for(fay, period)
      expect proposals.map(it => name_of(it, period)).filter(name => rejected.has(name)) == []

      id = check_numbered(fay, period, number).id
      proposal = proposals.first_where(it => it.has(id)) else continue
      match step.action {
        :reword | :retype => continue
        :reject => fay.send(rejecting(proposal, period))
        :send_back => {
          fay.send(accepting(proposal, period))
          fay.send(sending_back(proposal, "That's not it.", period))
        }
      }

      rejected.push(name_of(proposal, period))
    }

    // Rejecting all that's offered shows everything that the guide has left to say.
    for period in quarter {
      while proposals_for(fay, period).first() is some(proposal) {
        expect not rejected.has(name_of(proposal, period))
        fay.send(rejecting(proposal, period))
        rejected.push(name_of(proposal, period))
      }

      expect conceivable(fay, period).filter(name => not rejected.has(name)) == []
    }
  })
}
