// Compares the guide's payouts with a slow, plain reading of the rules, which counts in cents.
import time
import ../share/ledger { Line }
import ../share/money { Money }
import ./fixtures { decided, details, february, stripe }
import ./month { Month }
import ./proposals { proposed }

fn net_cents(entry: Line) -> Int {
  cents = entry.amount.units
  if cents < 0 { return cents }

  thousandths = cents * 29
  cents - thousandths / 1000 - (if thousandths % 1000 >= 500 { 1 } else { 0 }) - 30
}

fn age(entry: Line, deposit: Line) -> Int { time.days_between(entry.date, deposit.date) }

// Every set of entries that the rules try, in their order.
fn tries(deposit: Line, candidates: [Line]) -> List<List<Line>> {
  var runs = List<List<Line>>()
  for oldest in reverse 0..=14 {
    for newest in reverse 0..=oldest {
      runs.push(candidates.filter(entry => newest <= age(entry, deposit) <= oldest))
    }
  }

  var nearest = candidates.sorted_by(entry => (age(entry, deposit), entry.id))
  nearest.truncate(40)
  var few: List<List<Line>> = [[]]
  for entry in nearest.sorted_by(entry => (entry.date, entry.id)) {
    few += few.filter(some_of => some_of.size < 3).map(some_of => some_of + [entry])
  }

  runs + few.sorted_by(it => (it.size, it.map(entry => entry.date), it.map(entry => entry.id)))
}

// Reading the same is all that makes two lines alike here, since none is edited or deleted.
fn are_alike(ours: [Line], theirs: [Line]) -> Bool {
  ours.size == theirs.size
    and ours.all(a => theirs.any(b => a.reads_like(b)))
    and theirs.all(b => ours.any(a => a.reads_like(b)))
}

// The ids in each payout, where `taken` are those that an earlier proposal has.
fn expected_payouts(month: Month, take taken: List<Int>) -> List<List<Int>> {
  lines = month.lines.values().sorted_by(line => (line.date, line.id))
  var found = List<List<Int>>()
  for deposit in lines {
    if deposit.side != :bank or deposit.amount < 0 or taken.has(deposit.id) { continue }
    candidates = lines.filter(entry => {
      entry.side == :books
        and entry.description.ends_with(", Stripe")
        and 0 <= age(entry, deposit) <= 14
        and not taken.has(entry.id)
    })

    all = tries(deposit, candidates)
    entries = all.first_where(entries => {
      entries.sum(net_cents) == deposit.amount.units
        and not month.rejections.any(it => are_alike(it.explanation.lines, entries + [deposit]))
    }) else continue

    ids = (entries + [deposit]).map(line => line.id).sorted()
    taken += ids
    found.push(ids)
  }

  found
}

// These few values make twins and equal sums common. The fee on 0.20 is more than the sale.
const days: [Str] = ["01", "02", "02", "03", "03", "09", "16", "17"]
const amounts: [Str] = ["100", "100", "100", "200", "300", "5", "-96.80", "0.20"]
const names: [Str] = ["Ash, Stripe", "Ash, Stripe", "Birch, Stripe", "Pinstripe"]

type Pick = Int where 0 <= it < 8
type Sales = List<(Pick, Pick, Pick)> where 4 <= it.size <= 16

// A deposit is made from the sales whose bits are set, so that most have some explanation.
type Deposits = List<(Pick, u16)> where 1 <= it.size <= 4

fn month_from(sales: Sales, deposits: Deposits) -> Month {
  var month = Month(february)
  for (day, name, amount) in sales {
    month.add_line(:books, details("02-{days[day]} {names[name % 4]} {amounts[amount]}"))
  }

  for (day, bits) in deposits {
    var paid =
      month.lines.values().filter(it => it.side == :books and (bits >> (it.id - 1)) & 1 == 1)
    if bits % 2 == 0 { paid.truncate(3) }
    cents = paid.sum(net_cents)
    if cents != 0 {
      month.add_line(:bank, details("02-{days[3 + day % 5]} STRIPE {Money.units(cents)}"))
    }
  }

  month
}

test "the guide finds the payouts that the rules give, as each is rejected in turn" (
  sales: Sales,
  deposits: Deposits,
) {
  var month = month_from(sales, deposits)
  for _ in 0..5 {
    all = proposed(month, [stripe])
    first = all.find_where(proposal => proposal.kind != :same_amount) else all.size
    earlier = all[..first].filter(pair => pair.lines[0].description != "Pinstripe")
    payouts = all.filter(proposal => proposal.kind == :payout)
    expect payouts.map(payout => payout.lines.map(line => line.id))
      == expected_payouts(month, earlier.flat_map(pair => pair.lines.map(line => line.id)))
    if payouts.is_empty() { return }
    month.reject(payouts[0], decided)
  }
}
