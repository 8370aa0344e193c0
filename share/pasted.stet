// Reads lines that were pasted from a spreadsheet, or exported by a bank as CSV.
import csv
import unicode
import ./ledger { Description, Details, Side }
import ./money { Amount, Money }
import ./periods { Period }
import ./written

pub data Reading { lines: List<Details> = [], problems: List<Text> = [] }

// `number` is the one that a spreadsheet shows beside it.
data Row { number: Int, cells: List<Text> }

// Where each part of a line is. These are the places in a table that has no header.
data Columns {
  date: Int = 0,
  description: Int = 1,
  amount: AmountColumns = :signed(2),
  statuses: List<Int> = [],
}

type AmountColumns = signed(Int) | apart(money_in: Int, money_out: Int)
type Unreadable { why: Text }

pub fn read(text: Str, period: Period, side: Side) -> Reading {
  separator = csv.guess_separator(text)
  rows = filled_rows(text, separator) catch e {
    return Reading { problems: ["Row {e.line} can't be read."] }
  }

  if rows.is_empty() { return Reading {} }
  header = find_columns(rows[0].cells, side) catch e {
    return Reading { problems: ["Row {rows[0].number}: {e.why}"] }
  }

  columns = header else Columns {}
  body = if header is none { rows[..] } else { rows[1..] }
  width = if header is none { none } else { some(width_under(rows[0], body)) }
  has_payments = body.any(row => is_plain_payment(row.cells, columns.amount))

  var reading = Reading {}
  for row in body {
    details = {
      check_cells(row.cells, width, separator)
      if side == :bank { check_status(row.cells, columns) }
      check_sign(row.cells, columns, side, has_payments)
      read_row(row.cells, columns, period, side)
    } catch e {
      reading.problems.push("Row {row.number}: {e.why}")
      continue
    }

    reading.lines.push(details)
  }

  reading
}

fn filled_rows(text: Str, separator: csv.Separator) -> List<Row> {
  repaired = csv.repair(text, separator, csv.Leniency { quotes: :allow_bare })
  var reader = csv.reader(repaired, separator), rows = List<Row>()
  while reader.next() {
    if reader.row.all(cell => cell.is_blank()) { continue }
    rows.push(Row { number: reader.row_number, cells: reader.row })
  }

  rows
}

// ## The header

// Returns none if the row isn't a header.
fn find_columns(row: [Text], side: Side) -> Columns? {
  if row.any(is_date) { return none }

  names = row.map(name => name.trim().lower_ascii())
  Columns {
    date: try find_column(names, ["date"]),
    description: try find_description(names),
    amount: find_amount_columns(names, side) else fail Unreadable {
      why: "It isn't clear which columns have the amounts. Keep just one, named “Amount”, or two, named “Deposit” and “Withdrawal”.",
    },
    statuses: find_status_columns(names),
  }
}

// The best comes first. Any of these is taken before a name such as "Account name".
const description_names: [Str] = [
  "description",
  "transaction description",
  "memo/description",
  "payee",
  "name",
  "memo",
]

fn find_description(names: [Text]) -> Int? {
  description_names
      .filter_map(wanted => names.find_where(name => unicode.trim(name) == wanted))
      .first()
    else find_column(names, ["description", "payee", "name", "memo"])
}

fn find_status_columns(names: [Text]) -> List<Int> {
  var found = List<Int>()
  for at, name in names {
    if unicode.trim(name) == "status" { found.push(at) }
  }

  found
}

fn find_column(names: [Text], words: [Str]) -> Int? {
  words.filter_map(word => candidates(names, [word]).first()).first()
}

// A column with any other name, such as "Fee amount", may hold just a part of what was paid.
const amount_names: [Str] = ["amount", "amount (usd)", "transaction amount"]

// A debit is money out on a bank's statement, but money in on the company's own cash account.
fn find_amount_columns(all_names: [Text], side: Side) -> AmountColumns? {
  names = all_names.map(name => if name.contains("balance") { Text("") } else { copy name })
  (inward, outward) = if side == :bank { ("credit", "debit") } else { ("debit", "credit") }
  (in_words, out_words) = (["deposit", "money in", inward], ["withdrawal", "money out", outward])
  signed = candidates(names, ["amount"])
  match (candidates(names, in_words), candidates(names, out_words)) {
    ([], []) => if signed is [at] and amount_names.has(unicode.trim(names[at])) {
      :signed(at)
    } else {
      none
    }
    ([in_at], [out_at]) if in_at != out_at => {
      // Beside an "Amount", such a name as "Debit account" isn't likely to hold money.
      is_plain = is_named(names[in_at], in_words) and is_named(names[out_at], out_words)
      has_rival = signed.any(at => at != in_at and at != out_at)
      if has_rival and not is_plain { none } else { :apart(in_at, out_at) }
    }
    else => none
  }
}

// The columns that are plainly named by the first word that any is, or else those whose names have
// the first word that any has.
fn candidates(names: [Text], words: [Str]) -> List<Int> {
  for must_be_plain in [true, false] {
    for word in words {
      var found = List<Int>()
      for at, name in names {
        if is_named(name, [word]) or (not must_be_plain and name.contains(word)) { found.push(at) }
      }

      if not found.is_empty() { return found }
    }
  }

  []
}

fn is_named(name: Str, words: [Str]) -> Bool {
  words.any(word => name == word or name == "{word}s" or name == "{word} amount")
}

// The most cells that a row may have. Some banks end every row with a comma.
fn width_under(header: Row, body: [Row]) -> Int {
  named = header.cells.size
  if body.all(row => row.cells.get(named)?.is_blank() == true) { named + 1 } else { named }
}

// ## A row

// A stray comma or quote moves cells into the wrong columns, where they may still be readable.
// `width` is none if there's no header.
fn check_cells(row: [Text], width: Int?, separator: csv.Separator) {
  if row.any(text => has_swallowed_row(text, separator)) {
    fail Unreadable { why: "A quote here runs on into the next row. Take it out, or close it." }
  }

  // Without a header, there's no telling whether a fourth column is for deposits or a balance.
  if width is none and row.size != 3 {
    fail Unreadable {
      why: "Give a date, a description and an amount, or a header that names them.",
    }
  }

  if width is some(most) and row.size > most {
    fail Unreadable {
      why: "This has more cells than the header. Put quotes around any that has a comma.",
    }
  }
}

fn has_swallowed_row(text: Str, separator: csv.Separator) -> Bool {
  text.has('\n')
    and text.has(separator)
    and text.lines().any(line => line.split(separator).list().any(is_date))
}

fn is_date(text: Str) -> Bool { written.date(text.trim()) is not none }

const unsettled: [Str] = ["failed", "pending", "declined", "canceled", "cancelled"]

// A bank's export may list payments that moved no money. In the books, a pending entry is real.
fn check_status(row: [Text], columns: Columns) {
  for at in columns.statuses {
    status = Text(unicode.trim(cell(row, at)))
    if unsettled.has(status.lower_ascii()) {
      fail Unreadable {
        why: "Its status is “{status}”, so it isn't on the statement. Take it out.",
      }
    }
  }
}

// Whether the row has money going out as it's usually written, as a negative amount or a positive
// withdrawal.
fn is_plain_payment(row: [Text], columns: AmountColumns) -> Bool {
  match columns {
    :signed(at) => is_negative(cell(row, at))
    :apart(_, out_at) => written.amount(cell(row, out_at)) is some(amount) and amount > 0
  }
}

fn is_negative(text: Str) -> Bool { written.amount(text) is some(amount) and amount < 0 }

// What a sign means, or the lack of one, depends on whether the sheet has any plain payments.
fn check_sign(row: [Text], columns: Columns, side: Side, has_payments: Bool) {
  match columns.amount {
    :signed(_) if not has_payments => if outward_mark(row, columns, side) is some(mark) {
      fail Unreadable {
        why: "This is marked “{mark}”, but no amount has a minus sign. Give one to each that's money out.",
      }
    }
    :apart(_, out_at) if has_payments and is_negative(cell(row, out_at)) => fail Unreadable {
      why: "Only some withdrawals are negative. Give any that was reversed as a deposit.",
    }
    else => {}
  }
}

// Finds a cell which says that the row is money out.
fn outward_mark(row: [Text], columns: Columns, side: Side) -> Text? {
  marks = if side == :bank { ["withdrawal", "debit", "dr"] } else { ["withdrawal", "credit", "cr"] }
  for at in 0..row.size {
    if at != columns.description and marks.has(cell(row, at).lower_ascii()) { return cell(row, at) }
  }

  none
}

fn read_row(row: [Text], columns: Columns, period: Period, side: Side) -> Details {
  date = written.date(cell(row, columns.date))
    else fail Unreadable { why: "Write the date as 2027-02-28 or 2/28/2027." }
  if periods.date_problem(period, side, date) is some(why) { fail Unreadable { why } }

  description = Description.of(cell(row, columns.description))
    else fail Unreadable { why: "Give a description of up to 200 characters." }
  amount = read_amount(row, columns.amount)
    else fail Unreadable { why: "Give one amount other than zero, such as -89.50." }
  Details { date, description, amount }
}

fn read_amount(row: [Text], columns: AmountColumns) -> Amount? {
  match columns {
    :signed(at) => Amount.of(try written.amount(cell(row, at)))
    :apart(in_at, out_at) => {
      (money_in, money_out) =
        (try amount_or_zero(cell(row, in_at)), try amount_or_zero(cell(row, out_at)))
      if money_in != 0 and money_out != 0 { return none }

      // Some banks give a withdrawal a minus sign as well.
      Amount.of(money_in - money_out.abs())
    }
  }
}

fn amount_or_zero(text: Str) -> Money? {
  if text.is_empty() { 0 } else { written.amount(text) }
}

fn cell(row: [Text], at: Int) -> Text { (row.get(at) else "").trim() }
