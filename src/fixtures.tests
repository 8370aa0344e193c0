// What the tests share. A scene starts on March 1, 2027, so February has just ended.
import calls { Edit, ExportCall, Seen }
import tasks
import test_tabs { BrowserTab, css }
import time
import server/scenarios { Reply, TestClient, wait }
import ../share/carry_offer { CarryOffer }
import ../share/explanations { Explanation }
import ../share/ledger { Description, Details, Line, Side }
import ../share/money { Amount, Money }
import ../share/periods { Period }
import ../share/processor { Processor }
import ./account { signed_in }
import ./people { invited }
import ./decisions { Note }
import ./month { Month }
import ./months
import ./lines
import ./guide
import ./matching
import ./processors
import ./review

pub const september = Period { year: 2026, month: 9 }
pub const october = Period { year: 2026, month: 10 }
pub const november = Period { year: 2026, month: 11 }
pub const december = Period { year: 2026, month: 12 }
pub const january = Period { year: 2027, month: 1 }
pub const february = Period { year: 2027, month: 2 }
pub const march = Period { year: 2027, month: 3 }
pub const april = Period { year: 2027, month: 4 }

pub const stripe = Processor { name: "Stripe", percent: 2.9, fixed: 0.30 }
pub const square = Processor { name: "Square", percent: 2.6, fixed: 0.15 }

pub fn founder() -> TestClient { signed_in("admin") }
pub fn bookkeeper(name: Str = "bea") -> TestClient { invited(name, :bookkeeper).0 }
pub fn viewer() -> TestClient { invited("vic", :viewer).0 }

// Has the person start February.
pub fn started(take person: TestClient) -> TestClient {
  person.send(Server.months.start(february))
  person
}

// Has the person start a month, and enter the statement and then the books.
pub fn entered(
  take person: TestClient,
  bank: [Str],
  books: [Str],
  period: Period = february,
) -> TestClient {
  person.send(Server.months.start(period))
  add_lines(person, :bank, bank, period)
  add_lines(person, :books, books, period)
  person
}

// A line that's written with no year is of the month's.
pub fn add_lines(person: TestClient, side: Side, written: [Str], period: Period = february) {
  person.send(Server.lines.add(period, side, written.map(line => details_in(period, line))))
}

// Has the person add Stripe, and enter November. Here the books come first, so that a payout's
// first line isn't its deposit.
pub fn with_stripe(take person: TestClient, bank: [Str], books: [Str]) -> TestClient {
  person.send(Server.processors.add(stripe))
  add_lines(entered(person, [], books, november), :bank, bank, november)
  person
}

pub fn proposals_for(person: TestClient, period: Period = february) -> List<Explanation> {
  person.send(Server.guide.proposed(period))
}

// The guide's proposals, each written as "Same amount: RENT + Rent".
pub fn offered(person: TestClient, period: Period = february) -> List<Text> {
  proposals_for(person, period).map(by_description)
}

pub fn by_description(explanation: Explanation) -> Text {
  "{explanation.kind.title}: {explanation.lines.map(line => line.description).sorted().join(" + ")}"
}

pub fn accept_all(person: TestClient, period: Period = february) {
  for proposal in proposals_for(person, period) { person.send(accepting(proposal, period)) }
}

pub fn accepting(explanation: Explanation, period: Period = february) -> ExportCall<()> {
  Server.guide.accept(period, Seen.of(explanation))
}

pub fn rejecting(explanation: Explanation, period: Period = february) -> ExportCall<()> {
  Server.guide.reject(period, Seen.of(explanation))
}

// A carry by hand is one whose kind is :outstanding.
pub fn matching_by_hand(
  chosen: Explanation,
  note: Note,
  period: Period = february,
) -> ExportCall<()> {
  Server.matching.by_hand(period, Seen.of(chosen), note)
}

pub fn sending_back(made: Explanation, note: Note, period: Period = february) -> ExportCall<()> {
  Server.review.send_back(period, made, note)
}

// The call that would change the line, as the person saw it, to what's written.
pub fn editing(seen: Line, written: Str, period: Period = february) -> ExportCall<Details> {
  Server.lines.change(period, seen.id, Edit.of(seen.details(), details_in(period, written)))
}

pub fn confirming(entries: [Line], period: Period = february) -> ExportCall<()> {
  Server.guide.carry(period, Seen.of(CarryOffer { entries }))
}

// The call that would close the month as the person sees it now.
pub fn closing(person: TestClient, period: Period = february) -> ExportCall<()> {
  Server.review.close(period, Seen.of(person.send(Server.months.sheet(period)).revision))
}

pub fn all_sheets(person: TestClient) -> List<months.Sheet> {
  person.send(Server.months.list()).map(month => person.send(Server.months.sheet(month.period)))
}

pub fn lines_of(person: TestClient, period: Period = february) -> List<Line> {
  person.send(Server.months.sheet(period)).lines
}

pub fn line_named(person: TestClient, description: Str, period: Period = february) -> Line {
  lines_of(person, period).first_where(line => line.description == description)
    else panic("the month has no such line")
}

pub fn unexplained_in(person: TestClient, period: Period = february) -> Money {
  person.send(Server.months.sheet(period)).summary.unexplained
}

// The amount that's at the top of a month's screen.
pub fn unexplained_on(tab: BrowserTab) -> Text { tab.texts(css(".unexplained strong")).join("") }

// The call that would remove the first processor, as the person sees it now.
pub fn removing_processor(person: TestClient) -> ExportCall<()> {
  Server.processors.remove(Seen.of(person.send(Server.processors.list())[0]))
}

// Has each person send their call at about the same moment, and gives the replies. A simulation of
// the whole server only tries a dozen orders. So this runs one for each head start, from the first
// caller's being well ahead to the last's.
pub fn at_once(sent: [(TestClient, ExportCall<()>)]) -> List<Reply> {
  head_start_ms = each(-6..=6)
  leader = if head_start_ms >= 0 { 0 } else { sent.size - 1 }
  simulate(only: [], () => tasks.map_index(sent.size, i => {
    wait(1ms * (head_start_ms * (i - leader)))
    sent[i].0.post_call(sent[i].1)
  }))
}

pub const decided = decisions.by_bea

// A February with nothing matched. Its ids count from 1, through the statement and then the books.
pub fn month_of(bank: [Str], books: [Str]) -> Month {
  var month = Month(february)
  for written in bank { month.add_line(:bank, details(written)) }
  for written in books { month.add_line(:books, details(written)) }
  month
}

// Reads a line that's written as "02-03 Office rent -900.50". With no year, it's of 2027.
pub fn details(written: Str) -> Details { details_in(february, written) }

fn details_in(period: Period, written: Str) -> Details {
  read_details(written, period.year) else panic("a test's line is wrong")
}

fn read_details(written: Str, year: Int) -> Details? {
  (day, rest) = written.cut(' ')
  (description, amount) = (try rest).cut_last(' ')
  Details {
    date: try (time.Date.parse(day) else time.Date.parse("{year}-{day}")),
    description: try Description.of(description),
    amount: try Amount.of(try Money.read(try amount)),
  }
}
