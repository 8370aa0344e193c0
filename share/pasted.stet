// Reads lines that were pasted from a spreadsheet, or exported by a bank as CSV.
import csv
import ./ledger { Description, Details, Side }
import ./money { Amount, Money }
import ./periods { Period }
import ./written

pub data Reading { lines: List<Details> = [], problems: List<Text> = [] }

// Where each part of a line is. These are the places in a table that has no header.
data Columns { date: Int = 0, description: Int = 1, amount: AmountColumns = :signed(2) }

type AmountColumns = signed(Int) | apart(money_in: Int, money_out: Int)
type Unreadable { why: Text }

pub fn read(text: Str, period: Period, side: Side) -> Reading {
  separator = csv.guess_separator(text)
  repaired = csv.repair(text, separator, csv.Leniency { quotes: :allow_bare })
  rows = csv.rows(repaired, separator) catch e {
    return Reading { problems: ["Row {e.line} can't be read."] }
  }

  header = find_columns(rows.first() else [], side)
  width = if header is none { none } else { some(width_of(rows)) }

  var reading = Reading {}
  for i, row in rows {
    if (i == 0 and header is not none) or is_blank(row) { continue }
    details = {
      check_cells(row, width, separator)
      read_row(row, header else Columns {}, period, side)
    } catch e {
      reading.problems.push("Row {i + 1}: {e.why}")
      continue
    }

    reading.lines.push(details)
  }

  reading
}

fn find_columns(header: [Text], side: Side) -> Columns? {
  names = header.map(name => name.lower_ascii())
  Columns {
    date: try find_column(names, ["date"]),
    description: try find_column(names, ["description", "payee", "name", "memo"]),
    amount: try find_amount_columns(names, side),
  }
}

// A debit is money out on a bank's statement, but money in on the company's own cash account.
fn find_amount_columns(names: [Text], side: Side) -> AmountColumns? {
  (inward, outward) = if side == :bank { ("credit", "debit") } else { ("debit", "credit") }
  money_in = find_column(names, ["deposit", "money in", inward])
  money_out = find_column(names, ["withdrawal", "money out", outward])
  match (money_in, money_out) {
    (none, none) => :signed(try find_column(names, ["amount"]))
    (some(first), some(second)) if first != second => :apart(first, second)
    else => none
  }
}

fn find_column(names: [Text], words: [Str]) -> Int? {
  words.filter_map(word => names.find_where(name => name.contains(word))).first()
}

// The most cells that a row may have under the header. Some banks end every row with a comma.
fn width_of(rows: [List<Text>]) -> Int {
  named = rows[0].size
  has_spare = rows[1..].all(row => is_blank(row) or row.get(named)?.is_blank() == true)
  if has_spare { named + 1 } else { named }
}

fn is_blank(row: [Text]) -> Bool { row.all(text => text.is_blank()) }

// A stray comma or quote moves cells into the wrong columns, where they may still be readable.
// `width` is none if there's no header.
fn check_cells(row: [Text], width: Int?, separator: csv.Separator) {
  if row.any(text => has_swallowed_row(text, separator)) {
    fail Unreadable { why: "A quote here runs on into the next row. Take it out, or close it." }
  }

  // Without a header, there's no telling whether a fourth column is for deposits or a balance.
  if width is none and row.size != 3 {
    fail Unreadable {
      why: "Give a date, a description and an amount, or a header that names them.",
    }
  }

  if width is some(most) and row.size > most {
    fail Unreadable {
      why: "This has more cells than the header. Put quotes around any that has a comma.",
    }
  }
}

fn has_swallowed_row(text: Str, separator: csv.Separator) -> Bool {
  text.has('\n')
    and text.has(separator)
    and text.lines().any(line => line.split(separator).list().any(is_date))
}

fn is_date(text: Str) -> Bool { written.date(text.trim()) is not none }

fn read_row(row: [Text], columns: Columns, period: Period, side: Side) -> Details {
  date = written.date(cell(row, columns.date))
    else fail Unreadable { why: "Write the date as 2027-02-28 or 2/28/2027." }
  if periods.date_problem(period, side, date) is some(why) { fail Unreadable { why } }

  description = Description.of(cell(row, columns.description))
    else fail Unreadable { why: "Give a description of up to 200 characters." }
  amount = read_amount(row, columns.amount)
    else fail Unreadable { why: "Give one amount other than zero, such as -89.50." }
  Details { date, description, amount }
}

fn read_amount(row: [Text], columns: AmountColumns) -> Amount? {
  match columns {
    :signed(at) => Amount.of(try written.amount(cell(row, at)))
    :apart(in_at, out_at) => {
      (money_in, money_out) =
        (try amount_or_zero(cell(row, in_at)), try amount_or_zero(cell(row, out_at)))
      if money_in != 0 and money_out != 0 { return none }

      // Some banks give a withdrawal a minus sign as well.
      Amount.of(money_in - money_out.abs())
    }
  }
}

fn amount_or_zero(text: Str) -> Money? {
  if text.is_empty() { 0 } else { written.amount(text) }
}

fn cell(row: [Text], at: Int) -> Text { (row.get(at) else "").trim() }
