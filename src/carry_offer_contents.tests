// Which entries the guide offers to carry in one go.
import ../share/carry_offer
import ../share/explanations { Explanation }
import ./fixtures { decided, details, month_of, stripe }
import ./month { Month }
import ./proposals { proposed }

// For each proposal, the ids of the entries that are offered beside it.
fn offered_ids(month: Month) -> List<List<Int>> {
  all = proposed(month, [stripe])
  all.map(shown => carry_offer.beside(shown, all)?.entries.map(entry => entry.id) else [])
}

test "an offer has its entry's whole day and all after it, oldest first" {
  month = month_of(
    ["02-28 FEE -15"],
    ["02-28 Birch 250", "02-12 Okafor -2750", "02-28 Pinyon -600", "02-27 Alder 100"],
  )
  expect offered_ids(month) == [[], [3, 5, 2, 4], [5, 2, 4], [2, 4], [2, 4]]
}

test "one entry is no offer" {
  expect offered_ids(month_of([], ["02-26 Ash 10", "02-27 Birch 25"])) == [[1, 2], []]
}

test "an entry from an earlier month goes by its own date" {
  month = month_of([], ["02-01 Ash 10", "01-31 Birch 25", "2026-12-31 Cedar 70"])
  expect offered_ids(month) == [[3, 2, 1], [2, 1], []]
}

test "an offer leaves out what's matched, or explained in another way" {
  var month = month_of(
    ["02-28 STRIPE PAYOUT 96.80", "02-28 RENT -900"],
    ["02-12 Okafor -2750", "02-27 Alder, Stripe 100", "02-27 Rent -900"],
  )
  for _ in 0..2 { month.add_line(:books, details("02-28 Pinyon -600")) }
  month.pair_obvious([])
  expect proposed(month, [stripe]).map(proposal => proposal.kind)
    == [:payout, :duplicate, :outstanding, :outstanding]
  expect offered_ids(month) == [[], [], [3, 6], []]
}

test "an offer leaves out an entry whose carry has been rejected" {
  var month = month_of([], ["02-25 Ash 10", "02-26 Birch 25", "02-27 Cedar 70"])
  month.reject(Explanation(:outstanding, [month.line(2)]), decided)
  expect offered_ids(month) == [[1, 3], []]
}

// These few values make twins, slips, payouts and sums common.
const amounts: [Str] = ["100", "96.80", "-100", "12", "21", "33", "70", "500"]
const names: [Str] = ["Acme", "Stripe", "Birch", "Cedar"]

type Pick = Int where 0 <= it < 8

type Step =
  | add_line(day: Pick, name: Pick, amount: Pick)
  | add_entry(day: Pick, name: Pick, amount: Pick)
  | accept(Pick)
  | reject(Pick)

test "whatever is decided, each offer is the one that a slow model makes" (steps: List<Step>) {
  var month = month_of([], ["02-14 Oak 7", "02-12 Elm 900", "02-14 Fir -3"])
  for step in steps {
    before = proposed(month, [stripe])
    match step {
      :add_line(day, name, amount) =>
        month.add_line(:bank, details("02-1{day} {names[name % 4]} {amounts[amount]}"))
      :add_entry(day, name, amount) =>
        month.add_line(:books, details("02-1{day} {names[name % 4]} {amounts[amount]}"))
      :accept(pick) => if before.get(pick) is some(proposal) { month.accept(proposal, decided) }
      :reject(pick) => if before.get(pick) is some(proposal) { month.reject(proposal, decided) }
    }

    month.pair_obvious([])
  }

  all = proposed(month, [stripe])
  expect offered_ids(month) == all.map(shown => slowly_offered(month, shown, all))
}

// This starts from the month's lines, where the code starts from the proposals.
fn slowly_offered(month: Month, shown: Explanation, all: [Explanation]) -> List<Int> {
  entries = month.lines_by_date().filter(line => {
    line.side == :books
      and line.date >= shown.lines[0].date
      and not month.is_matched(line.id)
      and not all.any(other => other.kind != :outstanding and other.has(line.id))
      and not month.rejections.any(rejection => {
        rejection.explanation.kind == :outstanding
          and rejection.explanation.lines[0].reads_like(line)
      })
  })

  if shown.kind == :outstanding and entries.size >= 2 { entries.map(line => line.id) } else { [] }
}
