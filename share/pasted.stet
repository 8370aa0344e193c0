// Reads lines that were pasted from a spreadsheet, or exported by a bank as CSV.
import csv
import unicode
import ./ledger { Description, Details, Side }
import ./money { Amount, Money }
import ./periods { Period }
import ./written

pub data Reading { lines: List<Details> = [], problems: List<Text> = [] }

// `number` is the one that a spreadsheet shows beside it.
data Row { number: Int, cells: List<Text> }

// Where each part of a line is. These are the places in a table that has no header.
data Columns {
  date: Int = 0,
  description: Int = 1,
  amount: AmountColumns = :signed(2),
  statuses: List<Int> = [],
}

type AmountColumns = signed(Int) | apart(money_in: Int, money_out: Int)
type Unreadable { why: Text }

pub fn read(text: Str, period: Period, side: Side) -> Reading {
  separator = csv.guess_separator(text)
  rows = filled_rows(text, separator) catch e {
    return Reading { problems: ["Row {e.line} can't be read."] }
  }

  if rows.is_empty() { return Reading {} }
  header = find_columns(rows[0].cells, side) catch e {
    return Reading { problems: ["Row {rows[0].number}: {e.why}"] }
  }

  columns = header else Columns {}
  body = if header is none { rows[..] } else { rows[1..] }
  width = if header is none { none } else { some(width_under(rows[0], body)) }
  has_payments = body.any(row => is_plain_payment(row.cells, columns.amount))

  var reading = Reading {}
  for row in body {
    details = {
      check_cells(row.cells, width, separator)
      if side == :bank { check_status(row.cells, columns) }
      check_sign(row.cells, columns, side, has_payments)
      read_row(row.cells, columns, period, side)
    } catch e {
      reading.problems.push("Row {row.number}: {e.why}")
      continue
    }

    reading.lines.push(details)
  }

  reading
}

fn filled_rows(text: Str, separator: csv.Separator) -> List<Row> {
  repaired = csv.repair(text, separator, csv.Leniency { quotes: :allow_bare })
  var reader = csv.reader(repaired, separator), rows = List<Row>()
  while reader.next() {
    if reader.row.all(cell => cell.is_blank()) { continue }
    rows.push(Row { number: reader.row_number, cells: reader.row })
  }

  rows
}

// ## The header

// A name that a column may have, in any letter case.
type Name =
  | exactly(Str)
  | plainly(Str)     // "Date", "Dates" or "Date amount"
  | containing(Str)  // "Due date" too

// `heading` is in lower case. A space from outside ASCII, such as a no-break one, may be beside an
// exact name, but makes a name less plain than its rivals.
fn Name.fits(self, heading: Str) -> Bool {
  match self {
    :exactly(name) => unicode.trim(heading) == name
    :plainly(word) =>
      heading.trim().strip_prefix(word) is some(rest) and rest is "" | "s" | " amount"
    :containing(word) => heading.contains(word)
  }
}

// Each of these lists has the best name first.
const date_names: [Name] = [:plainly("date"), :containing("date")]
const status_names: [Name] = [:exactly("status")]

const description_names: [Name] = [
  :exactly("description"),
  :exactly("transaction description"),
  :exactly("memo/description"),
  :exactly("payee"),
  :exactly("name"),
  :exactly("memo"),
  :plainly("description"), :containing("description"),
  :plainly("payee"), :containing("payee"),
  :plainly("name"), :containing("name"),
  :plainly("memo"), :containing("memo"),
]

// A column with any other name, such as "Fee amount", may hold just a part of what was paid.
const whole_amount_names: [Name] = [
  :exactly("amount"), :exactly("amount (usd)"), :exactly("transaction amount"),
]

// A plain "Amount" comes first, so a column that only has the word is no rival to that one.
const rival_amount_names: [Name] = [:plainly("amount"), :containing("amount")]

// The columns that have the first of the names that any has.
fn find(headings: [Text], names: [Name]) -> List<Int> {
  var found = List<Int>()
  for name in names {
    for at, heading in headings {
      if name.fits(heading) { found.push(at) }
    }

    if not found.is_empty() { break }
  }

  found
}

// Returns none if the row isn't a header.
fn find_columns(row: [Text], side: Side) -> Columns? {
  if row.any(is_date) { return none }

  headings = row.map(heading => heading.lower_ascii())
  Columns {
    date: try find(headings, date_names).first(),
    description: try find(headings, description_names).first(),
    amount: find_amounts(headings, side) else fail Unreadable {
      why: "It isn't clear which columns have the amounts. Keep just one, named “Amount”, or two, named “Deposit” and “Withdrawal”.",
    },
    statuses: find(headings, status_names),
  }
}

// A pair of columns is taken before a single one, and a balance is never taken.
fn find_amounts(all_headings: [Text], side: Side) -> AmountColumns? {
  headings = all_headings.map(it => if it.contains("balance") { Text("") } else { copy it })

  // A debit is money out on a bank's statement, but money in on the company's own cash account.
  (inward, outward) = if side == :bank { ("credit", "debit") } else { ("debit", "credit") }
  (in_words, out_words) = (["deposit", "money in", inward], ["withdrawal", "money out", outward])
  match (find(headings, pair_names(in_words)), find(headings, pair_names(out_words))) {
    ([], []) => {
      named = find(headings, whole_amount_names)
      :signed(try named.first_where(at => not has_rival(headings, [at])))
    }
    ([in_at], [out_at]) if in_at != out_at => {
      // Beside an "Amount", such a name as "Debit account" isn't likely to hold money.
      is_plain = in_words.any(word => Name.plainly(word).fits(headings[in_at]))
        and out_words.any(word => Name.plainly(word).fits(headings[out_at]))
      if is_plain or not has_rival(headings, [in_at, out_at]) {
        :apart(in_at, out_at)
      } else {
        none
      }
    }
    else => none
  }
}

// For one of a pair, any plain name is better than any that only has one of the words.
fn pair_names(words: [Str]) -> List<Name> {
  words.map(word => Name.plainly(word)) + words.map(word => Name.containing(word))
}

// Whether a column besides those that are taken could be the amount.
fn has_rival(headings: [Text], taken: [Int]) -> Bool {
  find(headings, rival_amount_names).any(at => not taken.has(at))
}

// The most cells that a row may have. Some banks end every row with a comma.
fn width_under(header: Row, body: [Row]) -> Int {
  named = header.cells.size
  if body.all(row => row.cells.get(named)?.is_blank() == true) { named + 1 } else { named }
}

// ## A row

// A stray comma or quote moves cells into the wrong columns, where they may still be readable.
// `width` is none if there's no header.
fn check_cells(row: [Text], width: Int?, separator: csv.Separator) {
  if row.any(text => has_swallowed_row(text, separator)) {
    fail Unreadable { why: "A quote here runs on into the next row. Take it out, or close it." }
  }

  // Without a header, there's no telling whether a fourth column is for deposits or a balance.
  if width is none and row.size != 3 {
    fail Unreadable {
      why: "Give a date, a description and an amount, or a header that names them.",
    }
  }

  if width is some(most) and row.size > most {
    fail Unreadable {
      why: "This has more cells than the header. Put quotes around any that has a comma.",
    }
  }
}

fn has_swallowed_row(text: Str, separator: csv.Separator) -> Bool {
  text.has('\n')
    and text.has(separator)
    and text.lines().any(line => line.split(separator).list().any(is_date))
}

fn is_date(text: Str) -> Bool { written.date(text.trim()) is not none }

const unsettled: [Str] = ["failed", "pending", "declined", "canceled", "cancelled"]

// A bank's export may list payments that moved no money. In the books, a pending entry is real.
fn check_status(row: [Text], columns: Columns) {
  for at in columns.statuses {
    status = Text(unicode.trim(cell(row, at)))
    if unsettled.has(status.lower_ascii()) {
      fail Unreadable {
        why: "Its status is “{status}”, so it isn't on the statement. Take it out.",
      }
    }
  }
}

// Whether the row has money going out as it's usually written, as a negative amount or a positive
// withdrawal.
fn is_plain_payment(row: [Text], columns: AmountColumns) -> Bool {
  match columns {
    :signed(at) => is_negative(cell(row, at))
    :apart(_, out_at) => written.amount(cell(row, out_at)) is some(amount) and amount > 0
  }
}

fn is_negative(text: Str) -> Bool { written.amount(text) is some(amount) and amount < 0 }

// What a sign means, or the lack of one, depends on whether the sheet has any plain payments.
fn check_sign(row: [Text], columns: Columns, side: Side, has_payments: Bool) {
  match columns.amount {
    :signed(_) if not has_payments => if outward_mark(row, columns, side) is some(mark) {
      fail Unreadable {
        why: "This is marked “{mark}”, but no amount has a minus sign. Give one to each that's money out.",
      }
    }
    :apart(_, out_at) if has_payments and is_negative(cell(row, out_at)) => fail Unreadable {
      why: "Only some withdrawals are negative. Give any that was reversed as a deposit.",
    }
    else => {}
  }
}

// Finds a cell which says that the row is money out.
fn outward_mark(row: [Text], columns: Columns, side: Side) -> Text? {
  marks = if side == :bank { ["withdrawal", "debit", "dr"] } else { ["withdrawal", "credit", "cr"] }
  for at in 0..row.size {
    if at != columns.description and marks.has(cell(row, at).lower_ascii()) { return cell(row, at) }
  }

  none
}

fn read_row(row: [Text], columns: Columns, period: Period, side: Side) -> Details {
  date = written.date(cell(row, columns.date))
    else fail Unreadable { why: "Write the date as 2027-02-28 or 2/28/2027." }
  if periods.date_problem(period, side, date) is some(why) { fail Unreadable { why } }

  description = Description.of(cell(row, columns.description))
    else fail Unreadable { why: "Give a description of up to 200 characters." }
  amount = read_amount(row, columns.amount)
    else fail Unreadable { why: "Give one amount other than zero, such as -89.50." }
  Details { date, description, amount }
}

fn read_amount(row: [Text], columns: AmountColumns) -> Amount? {
  match columns {
    :signed(at) => Amount.of(try written.amount(cell(row, at)))
    :apart(in_at, out_at) => {
      (money_in, money_out) =
        (try amount_or_zero(cell(row, in_at)), try amount_or_zero(cell(row, out_at)))
      if money_in != 0 and money_out != 0 { return none }

      // Some banks give a withdrawal a minus sign as well.
      Amount.of(money_in - money_out.abs())
    }
  }
}

fn amount_or_zero(text: Str) -> Money? {
  if text.is_empty() { 0 } else { written.amount(text) }
}

fn cell(row: [Text], at: Int) -> Text { (row.get(at) else "").trim() }
