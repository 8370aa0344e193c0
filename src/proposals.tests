import ../share/ledger { Side }
import ../share/pasted
import ../share/periods { Period }
import ./fixtures { decided, details, month_of, stripe }
import ./month { Month }

pub fn proposed(month: Month, processors: [Processor] = []) -> List<Explanation> {
  for_month(History(month, []), processors)
}

// Writes each proposal as its kind, its lines' ids and its correction.
pub fn offered_by_id(month: Month, processors: [Processor] = []) -> List<Text> {
  proposed(month, processors)
    .map(it => "{it.kind.name} {it.lines.map(line => "{line.id}").join("+")} {it.correction}")
}

test "slips come with the corrections that mend them" {
  month = month_of(
    ["02-03 AWS -1254", "02-04 DELTA 64.20", "02-05 ZOOM -14.99", "02-06 WIRE KITE 4775"],
    ["02-02 AWS -1245", "02-04 Delta -64.20", "02-05 Zoom -149.90", "02-05 Kite 4800"],
  )
  expect offered_by_id(month) == [
    "swapped_digits 1+5 -9.00",
    "reversed_sign 2+6 128.40",
    "slipped_decimal 3+7 134.91",
    "small_difference 4+8 -25.00",
  ]
}

test "two or three entries may be deposited together, but not four" {
  books: [Str] = ["02-08 Ash 100", "02-08 Birch 220", "02-09 Cedar 470", "02-09 Dogwood 990"]
  expect offered_by_id(month_of(["02-10 DEPOSIT 320"], books))[0] == "combined 1+2+3 0.00"
  expect offered_by_id(month_of(["02-10 DEPOSIT 1680"], books))[0] == "combined 1+3+4+5 0.00"
  expect offered_by_id(month_of(["02-10 DEPOSIT 1780"], books))[0] == "unrecorded 1 1780.00"
}

test "a deposit isn't made up with a payment, or with an entry from weeks away" {
  expect offered_by_id(month_of(["02-20 DEPOSIT 70"], ["02-20 Ash 100", "02-20 Birch -30"]))[0]
    == "unrecorded 1 70.00"
  expect offered_by_id(month_of(["02-20 DEPOSIT 70"], ["02-20 Ash 40", "02-05 Birch 30"]))[0]
    == "unrecorded 1 70.00"
  expect offered_by_id(month_of(["02-20 DEPOSIT 70"], ["02-20 Ash 40", "02-06 Birch 30"]))
    == ["combined 1+2+3 0.00"]
}

test "between equal amounts, a shared name counts for more than a nearer date" {
  month =
    month_of(["02-10 POS 4471 -45", "02-11 FIGMA -45"], ["02-10 Figma -45", "02-11 Notion -45"])
  expect offered_by_id(month) == ["same_amount 2+3 0.00", "same_amount 1+4 0.00"]
}

test "a slip that shares a name comes before an equal amount, and that before any other slip" {
  (line, other) = ("02-10 AWS -54", "02-25 Pinyon -54")
  expect offered_by_id(month_of([line], ["02-09 AWS hosting -45", other]))
    == ["swapped_digits 1+2 -9.00", "outstanding 3 54.00"]
  expect offered_by_id(month_of([line], ["02-09 Hosting -45", other]))
    == ["same_amount 1+3 0.00", "outstanding 2 45.00"]
}

test "a slip is only sought within 14 days" {
  expect offered_by_id(month_of(["02-10 AWS -54"], ["02-24 Hosting -45"]))
    == ["swapped_digits 1+2 -9.00"]
  expect offered_by_id(month_of(["02-10 AWS -54"], ["02-25 Hosting -45"]))
    == ["unrecorded 1 -54.00", "outstanding 2 45.00"]
}

test "of two sums, entries that are banked together are the nearer, and a payout's the older" {
  expect offered_by_id(
    month_of(
      ["02-07 DEPOSIT 100"],
      ["02-03 Ash 30", "02-04 Birch 40", "02-05 Cedar 70", "02-06 Dogwood 60"],
    )
  )[0] == "combined 1+3+5 0.00"
  by_card = month_of(
    ["02-07 STRIPE 96.50"],
    [
      "02-03 Ash, Stripe 30",
      "02-04 Birch, Stripe 40",
      "02-05 Cedar, Stripe 70",
      "02-06 Dogwood, Stripe 60",
    ],
  )
  expect offered_by_id(by_card, [stripe])[0] == "payout 1+2+4 -3.50"
}

test "the nearer of two sums is the one whose furthest entry is nearer" {
  books: [Str] = ["02-03 Ash 30", "02-04 Birch 40", "02-05 Cedar 60", "02-06 Dogwood 70"]
  expect offered_by_id(month_of(["02-07 DEPOSIT 100"], books))[0] == "combined 1+3+4 0.00"
}

test "each rejection brings the next likeliest explanation, until there are none" {
  var month = month_of(["02-10 ACME 540"], ["02-09 Acme 450", "02-09 Birch 90"])
  var seen = List<Text>()
  while proposed(month).first() is some(proposal) {
    seen.push(offered_by_id(month)[0])
    month.reject(proposal, decided)
  }

  expect seen == [
    "swapped_digits 1+2 90.00",
    "combined 1+2+3 0.00",
    "unrecorded 1 540.00",
    "outstanding 2 -450.00",
    "outstanding 3 -90.00",
  ]
}

test "rejected swapped digits don't come back as a small difference" {
  var month = month_of(["02-03 AWS -1254"], ["02-02 AWS -1245"])
  month.reject(proposed(month)[0], decided)
  expect offered_by_id(month) == ["unrecorded 1 -1254.00", "outstanding 2 1245.00"]
}

test "of two like entries, only one is ever struck out" {
  var month = month_of([], ["02-25 Slack -87", "02-26 Slack plan -87"])
  expect offered_by_id(month) == ["duplicate 2 87.00", "outstanding 1 87.00"]
  month.accept(proposed(month)[0], decided)
  expect offered_by_id(month) == ["outstanding 1 87.00"]
}

test "an entry is a duplicate of a later one that the bank has" {
  month = month_of(["02-26 SLACK -87"], ["02-25 Slack -87", "02-26 Slack -87"])
  expect offered_by_id(month) == ["same_amount 1+3 0.00", "duplicate 2 87.00"]
}

test "a dash, a bullet or a currency's sign doesn't make two entries one" {
  mark = each("—", "•", "€")
  expect offered_by_id(
    month_of([], ["02-27 Alder {mark} rent -500", "02-28 Birch {mark} lease -500"])
  ) == ["outstanding 1 500.00", "outstanding 2 500.00"]
}

test "a name isn't hidden by a curly quote, a long dash or a no-break space" {
  payroll = each("Gusto’s payroll", "Gusto—payroll", "Gusto\u{a0}payroll")
  expect offered_by_id(
    month_of(["02-13 GUSTO NET -100", "02-13 GUSTO TAX -200"], ["02-13 {payroll} -300"])
  ) == ["split 1+2+3 0.00"]
  expect offered_by_id(month_of(["02-10 CAFÉ LUZ -20.50"], ["02-10 “Café” -20"]))
    == ["small_difference 1+2 -0.50"]
}

pub const sample_statement: [u8] = embed "../samples/statement.csv"
pub const sample_books: [u8] = embed "../samples/books.csv"

test "the sample month has every kind of explanation but a payout or a split" {
  var month = Month(Period { year: 2026, month: 12 })
  for side in Side.all {
    file = if side == :bank { sample_statement } else { sample_books }
    for line in pasted.read(file.utf8_lossy(), month.period, side).lines {
      month.add_line(side, line)
    }
  }

  month.pair_obvious([])
  expect month.matches.size == 7
  expect offered_by_id(month) == [
    "same_amount 5+22 0.00", "same_amount 6+23 0.00", "same_amount 13+32 0.00",
    "swapped_digits 3+20 -9.00", "slipped_decimal 8+27 134.91", "reversed_sign 9+28 824.80",
    "combined 7+24+25+26 0.00", "small_difference 12+31 -25.00", "duplicate 33 87.50",
    "unrecorded 16 -15.00", "unrecorded 17 0.01", "outstanding 36 2750.00",
  ]
}

// ## Generated months

// These few values make twins, slips and sums common.
const amounts: [Str] = ["12", "21", "-12", "120", "9", "33", "42", "11.50"]
const names: [Str] = ["Acme", "Birch"]

type Pick = Int where 0 <= it < 8

type Step =
  | add(side: Side, day: Pick, name: Pick, amount: Pick)
  | accept(Pick)
  | reject(Pick)
  | retype(Pick)
  | send_back_by_hand(Pick)

test "whatever is decided, proposals are fresh and apart, and can all be accepted" (
  steps: List<Step>,
) {
  var month = month_of(["02-05 Acme 33", "02-09 Birch 21"], ["02-04 Acme 12", "02-03 Birch 9"])
  var rejected = List<Text>(), sent_back = List<Text>()
  for step in steps {
    proposals = proposed(month)
    match step {
      :add(side, day, name, amount) =>
        month.add_line(side, details("02-1{day} {names[name % 2]} {amounts[amount]}"))
      :accept(pick) => if proposals.get(pick) is some(proposal) { month.accept(proposal, decided) }
      :reject(pick) => if proposals.get(pick) is some(proposal) {
        month.reject(proposal, decided)
        rejected.push(in_full(proposal))
      }
      :retype(pick) => if month.unmatched().get(pick) is some(line) {
        month.remove_line(line)
        month.add_line(line.side, line.details())
      }
      :send_back_by_hand(pick) => if proposals.get(pick) is some(proposal) {
        month.reject(Explanation(:by_hand, proposal.lines), decided)
        sent_back.push(lines_in_full(proposal))
      }
    }

    month.pair_obvious([])
    expect proposed(month).all(proposal => not rejected.has(in_full(proposal)))

    // Whatever it's called, nothing but a carry has just the lines that were sent back.
    pairs = month.matches.filter(made => made.decision is none).map(made => copy made.explanation)
    for unasked in proposed(month) + pairs {
      expect unasked.kind == :outstanding or not sent_back.has(lines_in_full(unasked))
    }
  }

  for proposal in proposed(month) { month.accept(proposal, decided) }
  expect month.unexplained() == 0 or not month.rejections.is_empty()
}

// An explanation as a person would read it, without the ids.
fn in_full(explanation: Explanation) -> Text {
  "{explanation.kind.name} {lines_in_full(explanation)}"
}

fn lines_in_full(explanation: Explanation) -> Text {
  lines = explanation.lines.map(it => "{it.side.name} {it.date} {it.description} {it.amount}")
  lines.sorted().join(", ")
}
