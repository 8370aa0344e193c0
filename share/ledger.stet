// The lines of a bank statement, and the entries in the books. Both are called lines here.
import fields
import time
import ./money { Amount, Money }

pub table Side | label: Str       | noun: Str | plural: Str {
  bank         | "Bank statement" | "line"    | "lines"
  books        | "Books"          | "entry"   | "entries"
}

pub type Description = Text
  where not it.is_blank() and it.char_count() <= 200, "Enter a description of up to 200 characters."

// What a person types for a line.
pub data Details { date: time.Date, description: Description, amount: Amount }

// No two lines of a month ever have the same id, even if one has been deleted.
pub data Line {
  key id: Int,
  side: Side,
  date: time.Date,
  description: Description,
  amount: Amount,
  carried_from: Int? = none,  // its id in the month before, if it was outstanding there
}

pub Line is fields.Fields

pub fn Line.new(id: Int, side: Side, details: Details, carried_from: Int? = none) -> Line {
  Details { date, description, amount } = details
  Line { id, side, date, description, amount, carried_from }
}

pub fn Line.details(self) -> Details {
  Details { date: @date, description: @description, amount: @amount }
}

pub fn Line.reads_like(self, other: Line) -> Bool {
  (@side, @date, @amount) == (other.side, other.date, other.amount)
    and @description == other.description
}

pub fn Line.is_copy_of(self, entry: Line) -> Bool {
  @carried_from == entry.id and @side == :books and @details() == entry.details()
}

pub fn Line.days_from(self, other: Line) -> Int { time.days_between(@date, other.date).abs() }

pub fn on_side(lines: [Line], side: Side) -> List<Line> { lines.filter(line => line.side == side) }

pub fn total(lines: [Line], side: Side) -> Money {
  claim result == lines.filter(line => line.side == side).sum(line => line.amount)

  lines.sum(line => if line.side == side { line.amount } else { 0 })
}
