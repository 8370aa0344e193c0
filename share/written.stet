// Dates and amounts as American banks and spreadsheets write them.
import time
import ./money { Money }

// Reads 2027-02-03, 2/3/2027 or 2/3/27.
pub fn date(cell: Str) -> time.Date? {
  if time.Date.parse(cell) is some(found) { return found }
  [month, day, year] = cell.split('/').list() else return none
  full_year = if year.size == 2 { "20{year}" } else { "{year}" }
  time.Date.parse("{full_year}-{month.pad_start(2, fill: '0')}-{day.pad_start(2, fill: '0')}")
}

// Reads 1250, $1,250.00, -89.50 or (89.50).
pub fn amount(cell: Str) -> Money? {
  if cell.strip_prefix("(")?.strip_suffix(")") is some(inside) { return -(try unsigned(inside)) }
  if (cell.strip_prefix("-") else cell.strip_prefix("−")) is some(rest) {
    return -(try unsigned(rest))
  }

  unsigned(cell.strip_prefix("+") else cell)
}

fn unsigned(text: Str) -> Money? {
  number = text.strip_prefix("$") else text
  (whole, cents) = number.cut('.')
  groups = whole.split(',').list()

  // A comma may only part thousands, or 12,50 would be read as 1250.
  for i, group in groups {
    if i > 0 and group.size != 3 { return none }
  }

  digits = groups.join("")
  if not "{digits}{cents else ""}".bytes.all(byte => byte.is_digit()) { return none }
  Money.read(number.replace(",", ""))
}

expect date(each("2027-02-03", "2/3/2027", "02/03/27")) == time.Date.of(2027, 2, 3)
expect date(each("2/30/2027", "13/2/2027", "2/3", "soon", "")) is none
expect amount(each("1250.5", "$1,250.50", "+1,250.50")) == 1250.5
expect amount(each("-89.50", "(89.50)", "($89.5)", "−$89.50")) == -89.5
expect amount(each("12,50", "1.250,00", "1e3", "--5", "(-5)", "0.005", "$", "")) is none
