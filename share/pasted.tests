const february = Period { year: 2027, month: 2 }

fn lines_in(text: Str, side: Side = :bank) -> List<Text> {
  reading = read(text, february, side)
  reading.lines.map(it => "{it.date} {it.description} {it.amount}") + reading.problems
}

test "rows from a spreadsheet need no header" {
  expect lines_in("2/3/27\tAcme, Inc.\t$1,250.00\n\t\t\n2027-02-04\t27\" monitor\t(389)\n")
    == ["2027-02-03 Acme, Inc. 1250.00", "2027-02-04 27\" monitor -389.00"]
  expect lines_in("").is_empty()
}

test "a header may put the columns in any order, among others" {
  expect lines_in("Balance,Amount,Posting Date,Description\n900,-45.5,02/03/2027,ZOOM")
    == ["2027-02-03 ZOOM -45.50"]
}

test "a debit is money out at the bank, and money in on the books" {
  text = "Date,Memo,Debit amount,Credit amount\n2/3/27,A,10,\n2/4/27,B,,20"
  expect lines_in(text, :bank) == ["2027-02-03 A -10.00", "2027-02-04 B 20.00"]
  expect lines_in(text, :books) == ["2027-02-03 A 10.00", "2027-02-04 B -20.00"]
}

test "an amount isn't guessed at when its sign may be in another column" {
  text = each("Date,Name,Amount,Debit/Credit\n2/3/27,A,10,DR", "2/3/27,A,10,")
  expect read(text, february, :bank).lines.is_empty()
}

test "each row that can't be read is named, with the reason" {
  expect lines_in("2/3/27,A,1\nsoon,B,1\n3/1/27,C,1\n2/3/27,,1\n2/3/27,E,0") == [
    "2027-02-03 A 1.00",
    "Row 2: Write the date as 2027-02-28 or 2/28/2027.",
    "Row 3: A statement line has to be dated in February 2027.",
    "Row 4: Give a description of up to 200 characters.",
    "Row 5: Give one amount other than zero, such as -89.50.",
  ]
}

test "a row's number counts the blank rows above it" {
  expect lines_in("2/3/27,A,1\n\n\n2/3/27,,1")[1].starts_with("Row 4: ")
}

test "no cell makes the reader panic" (date: Text, amount: Text) {
  _ = lines_in("{date},A,1\n2/3/27,B,{amount}")
}

test "an amount reads back as it's shown" (amount: Amount) {
  expect written.amount(money.dollars(amount)) == amount
}

// ## Rows that don't line up

test "a comma in a cell isn't taken for the end of it" {
  row = each("2/3/27, Office rent, -3,200.00", "2/3/27,Invoices 2041, 2044,4350.00")
  expect lines_in("Date,Description,Amount\n{row}")
    == ["Row 2: This has more cells than the header. Put quotes around any that has a comma."]
}

test "a bank may end every row with a comma" {
  expect lines_in("Date,Description,Amount,Check\n2/3/27,A,-5.00,,\n2/4/27,B,-6.00,1042,\n,")
    == ["2027-02-03 A -5.00", "2027-02-04 B -6.00"]
}

test "two ditto marks don't make one row out of two" {
  expect lines_in("2/3/27\t\"\t-5\n2/4/27\t\"\t-6")
    == ["Row 1: A quote here runs on into the next row. Take it out, or close it."]
}

test "a description may have several lines" {
  expect lines_in("2/3/27,\"Acme, Inc.\nBoston, MA\",-5")
    == ["2027-02-03 Acme, Inc.\nBoston, MA -5.00"]
}

// ## Columns that are named alike

const unclear = "Row 1: It isn't clear which columns have the amounts. Keep just one, named “Amount”, or two, named “Deposit” and “Withdrawal”."

test "a column that's named plainly is taken before one that only has the word" {
  expect lines_in(
    "Due date,Date,Account name,Name,Orig amount,Amount\n2/27/27,2/3/27,Main,Acme,100,-108"
  ) == ["2027-02-03 Acme -108.00"]
  expect lines_in("Date,Memo,Deposit ID,Debit,Credit\n2/3/27,Acme,4411,,50")
    == ["2027-02-03 Acme 50.00"]
}

test "of two dates that are named no more plainly, the first is taken" {
  expect lines_in(
    "Posting date,Transaction date,Vendor name,Memo,Amount\n2/4/27,2/2/27,Okafor,Retainer,-500.00"
  ) == ["2027-02-04 Retainer -500.00"]
}

test "a deposit and a withdrawal are taken before an amount" {
  expect lines_in("Date,Description,Amount,Deposit,Withdrawal\n2/4/27,Rent,999.00,,900.00")
    == ["2027-02-04 Rent -900.00"]
}

test "a name's plural is taken before a name that only has the word" {
  expect lines_in("Date,Category description,Descriptions,Amount\n2/4/27,Office,Rent,-900.00")
    == ["2027-02-04 Rent -900.00"]
}

test "a name that has a no-break space beside it doesn't win over a rival by being plain" {
  expect lines_in("Due date,\u{a0}Date,Memo,Amount\n2/27/27,2/3/27,Rent,-900")
    == ["2027-02-27 Rent -900.00"]
  expect lines_in("Date,Memo,Amount\u{a0},Fee amount\n2/3/27,Rent,-900,5") == [unclear]
}

test "a transaction's description is taken before a memo" {
  expect lines_in("Date,Memo,Transaction description,Amount\n2/3/27,,Acme,-5")
    == ["2027-02-03 Acme -5.00"]
}

test "a description isn't taken from a column about the account or the category" {
  columns = each(
    "Account name,Memo",
    "Category description,Payee",
    "Account description,Name",
    "Memo,Transaction description",
    "Account,Vendor name",
  )
  expect lines_in("Date,{columns},Amount\n2/3/27,Operating,Acme,-5") == ["2027-02-03 Acme -5.00"]
}

test "a balance or an account's number isn't taken for the amount" {
  expect lines_in("Date,Memo,Balance amount,Transaction amount\n2/3/27,Rent,9000,-3200")
    == ["2027-02-03 Rent -3200.00"]
  expect lines_in("Date,Memo,Debit account,Credit account,Amount\n2/3/27,Rent,6100,,50", :books)
    == [unclear]
}

test "a paste is refused if either of two columns could be the amount" {
  expect lines_in("Date,Memo,Foreign amount,Local amount\n2/3/27,Acme,-100,-108") == [unclear]
}

test "a fee, a tax or a net figure isn't taken for the amount" {
  amounts = each(
    "Gross,Fee amount,Net",
    "Total,Tax amount",
    "Net amount",
    "Transaction amount,Billing amount",
  )
  cells = amounts.split(',').list().map(_ => "3.20").join(",")
  expect lines_in("Date,Description,{amounts}\n2/4/27,Alder,{cells}", :books) == [unclear]
}

test "a column that's named as the whole amount is taken" {
  expect lines_in("Date,Description,Amount,Fee amount\n2/4/27,Alder,100.00,3.20", :books)
    == ["2027-02-04 Alder 100.00"]
  name = each("Amount (USD)", "Transaction amount")
  expect lines_in("Date,Description,{name}\n2/4/27,Alder,100.00", :books)
    == ["2027-02-04 Alder 100.00"]
}

test "a first row isn't taken for a header because of its description" {
  expect lines_in("2/3/27,Update payee amount,-5") == ["2027-02-03 Update payee amount -5.00"]
}

// ## Signs

test "money out isn't read as money in because only another column says which it is" {
  text = "Date,Description,Type,Amount\n2/3/27,Rent,Debit,3200.00\n2/4/27,Stripe,CR,500.00"
  advice = "but no amount has a minus sign. Give one to each that's money out."
  expect read(text, february, :bank).problems == ["Row 2: This is marked “Debit”, {advice}"]
  expect read(text, february, :books).problems == ["Row 3: This is marked “CR”, {advice}"]
}

test "where amounts have signs, a refund may be marked as a debit" {
  expect lines_in("Details,Date,Description,Amount\nDEBIT,2/3/27,Delta,-40\nDEBIT,2/4/27,Delta,40")
    == ["2027-02-03 Delta -40.00", "2027-02-04 Delta 40.00"]
}

test "a withdrawal that's reversed isn't read as a second one" {
  expect lines_in("Date,Memo,Withdrawal,Deposit\n2/3/27,Fee,25.00,\n2/4/27,Fee reversed,(25.00),")
    == [
      "2027-02-03 Fee -25.00",
      "Row 3: Only some withdrawals are negative. Give any that was reversed as a deposit.",
    ]
}

test "a bank may give every withdrawal a minus sign" {
  expect lines_in("Date,Memo,Withdrawal,Deposit\n2/3/27,Fee,-25,\n2/4/27,Sale,0.00,9")
    == ["2027-02-03 Fee -25.00", "2027-02-04 Sale 9.00"]
}

// ## Generated sheets

const descriptions: [Str] = [
  "Rent",
  "Acme, Inc.",
  "Invoices 2041, 2044",
  "\"",
  "27\" monitor",
  "Monitor 27\"",
]

type Pick = Int where 0 <= it < 6
data Payment { description: Pick, amount: Amount }
type Payments = List<Payment> where 1 <= it.size <= 4

// A sheet needs the first three. The others are named like those, and hold something else.
table Column  | title: Str {
  date        | "Date"
  description | "Description"
  amount      | "Amount"
  due_date    | "Due date"
  category    | "Category description"
  foreign     | "Orig amount"
  balance     | "Balance amount"
}

// How a sheet is written. It has the columns in `first`, and then any others that it needs.
data Layout { first: List<Column>, has_tabs: Bool, has_quotes: Bool }

fn Layout.columns(self) -> List<Column> {
  var all = List<Column>()
  for column in @first + [Column.date, :description, :amount] {
    if not all.has(column) { all.push(column) }
  }

  all
}

fn Layout.row(self, cell_of: fn(Column) -> Text) -> Text {
  cells = @columns().map(column => cell_of(column))
  quoted = cells.map(text => if @has_quotes { "\"{text.replace("\"", "\"\"")}\"" } else { text })
  quoted.join(if @has_tabs { "\t" } else { "," })
}

fn Payment.cell(self, column: Column) -> Text {
  match column {
    :date => "2/3/27"
    :description => descriptions[@description]
    :amount => money.dollars(@amount)
    :due_date => "2/27/27"
    :category => "Office"
    :foreign | :balance => "900.00"
  }
}

test "a sheet is read as it was meant, or else it's refused" (layout: Layout, payments: Payments) {
  header = layout.row(column => column.title)
  rows = payments.map(payment => layout.row(column => payment.cell(column)))
  text = "{header}\n{rows.join("\n")}"
  if not layout.has_quotes and not read(text, february, :bank).problems.is_empty() { return }

  expect lines_in(text)
    == payments.map(it => "2027-02-03 {descriptions[it.description]} {it.amount}")
}

// The ways in which a sheet says which way money went.
table Notation | header: Str {
  signed       | "Amount,Type"
  marked       | "Amount,Type"
  apart        | "Deposit,Withdrawal"
  apart_signed | "Deposit,Withdrawal"
}

// A reversal is written in the other column, with the other sign.
data Movement { amount: Amount, is_reversal: Bool }

fn Movement.cells(self, notation: Notation, side: Side) -> Text {
  mark = if (@amount < 0) == (side == :bank) { "Debit" } else { "Credit" }
  match notation {
    :signed => "{@amount},{mark}"
    :marked => "{@amount.abs()},{mark}"
    :apart | :apart_signed if (@amount > 0) != @is_reversal => "{@amount},"
    :apart => ",{-@amount}"
    :apart_signed => ",{@amount}"
  }
}

test "money is read as going the way that it went, or else it's refused" (
  notation: Notation,
  side: Side,
  others: List<Movement>,
) {
  // Without one ordinary payment, nobody could tell how the sheet writes them.
  movements = [Movement { amount: -900, is_reversal: false }] + others
  rows = movements.map(movement => "2/3/27,Acme,{movement.cells(notation, side)}")
  reading = read("Date,Memo,{notation.header}\n{rows.join("\n")}", february, side)
  may_be_refused = notation == :marked or (notation != :signed and others.any(it => it.is_reversal))
  if may_be_refused and not reading.problems.is_empty() { return }

  expect reading.lines.map(line => line.amount) == movements.map(movement => movement.amount)
}

// ## Statuses

table Status | word: Str        | is_refused: Bool {
  failed     | "Failed"         | true
  pending    | "Pending"        | true
  declined   | "Declined"       | true
  canceled   | "Canceled"       | true
  cancelled  | "Cancelled"      | true
  sent       | "Sent"           | false
  blank      | ""               | false
  other      | "Pending review" | false
}

type Spelling = plain | upper | lower | spaced | hard_spaced

fn Spelling.of(self, word: Str) -> Text {
  match self {
    :plain => word
    :upper => word.upper_ascii()
    :lower => word.lower_ascii()
    :spaced => "  {word} "
    :hard_spaced => "\u{a0}{word}\u{a0}"
  }
}

type Place = Int where 0 <= it <= 3

fn row_with(cells: [Str], status: Str, at: Place) -> Text {
  var all = cells.map(text => Text(text))
  all.insert(at, status)
  all.join(",")
}

test "just the rows that didn't go through are refused, and only on the statement" (
  side: Side,
  at: Place,
  heading: Spelling,
  statuses: List<(Status, Spelling)>,
) {
  var text = row_with(["Date", "Description", "Amount"], heading.of("Status"), at)
  var refusals = List<Text>()
  for i, (status, spelling) in statuses {
    text.add("\n{row_with(["2/3/27", "Pending", "-5"], spelling.of(status.word), at)}")
    if status.is_refused and side == :bank {
      refusals.push("row {i + 2}: its status is “{status.name}”")
    }
  }

  reading = read(text, february, side)
  expect reading.problems.map(problem => problem.cut(',').0.lower_ascii()) == refusals
  expect reading.lines.size == statuses.size - refusals.size
}

test "only a column that's named just Status is looked at, and each that is" {
  expect lines_in("Date,Memo,Amount,{each("Receipt status", "Statuses")}\n2/3/27,A,-5,Pending")
    == ["2027-02-03 A -5.00"]
  expect read("Date,Memo,Amount,Status,Status\n2/3/27,A,-5,,Failed", february, :bank).lines
    .is_empty()
}

test "a pending row is to be taken out, and not mended, if it has no date or amount yet" {
  expect lines_in("Date,Memo,Amount,Status\n,Figma,,Pending")
    == ["Row 2: Its status is “Pending”, so it isn't on the statement. Take it out."]
}

// ## Generated headers

// The columns of figures that a sheet may have, and whether each is the whole of what was paid.
table Figure  | title: Str           | is_whole: Bool {
  amount      | "Amount"             | true
  in_dollars  | "Amount (USD)"       | true
  transaction | "Transaction amount" | true
  in_euros    | "Amount (EUR)"       | false
  fee         | "Fee amount"         | false
  due         | "Amount due"         | false
  plural      | "Amounts"            | false
  gross       | "Gross"              | false
  balance     | "Balance amount"     | false
}

type Figures = List<(Figure, Spelling)> where 1 <= it.size <= 4

test "an amount only comes from a column that's named as the whole, and isn't in doubt" (
  side: Side,
  figures: Figures,
) {
  header = figures.map(((figure, spelling)) => spelling.of(figure.title)).join(",")
  cells = figures.map(((figure, _)) => if figure.is_whole { "100" } else { "3.20" }).join(",")
  found = lines_in("Date,Memo,{header}\n2/3/27,Alder,{cells}", side)
  rivals = figures.map(it => it.0).filter(figure => figure is not :gross | :balance)
  if rivals is [only] and only.is_whole {
    expect found == ["2027-02-03 Alder 100.00"]
  } else {
    expect found == [unclear] or (rivals.has(:amount) and found == ["2027-02-03 Alder 100.00"])
  }
}

// The columns of text that a sheet may have. The first six are taken in this order. Of the rest,
// one with "description" in its name is taken before one with "name".
table Label   | title: Str {
  description | "Description"
  transaction | "Transaction description"
  either      | "Memo/Description"
  payee       | "Payee"
  name        | "Name"
  memo        | "Memo"
  category    | "Category description"
  account     | "Account name"
}

type Labels = List<(Label, Spelling)> where 1 <= it.size <= 4

test "the description comes from the best column there is, wherever that stands" (labels: Labels) {
  header = labels.map(((label, spelling)) => spelling.of(label.title)).join(",")
  cells = labels.map(((label, _)) => label.title).join(",")
  best = Label.all.first_where(label => labels.any(it => it.0 == label)) else panic("there's one")
  expect lines_in("Date,{header},Amount\n2/3/27,{cells},-5") == ["2027-02-03 {best.title} -5.00"]
}
