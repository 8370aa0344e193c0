import ./fixtures { details }

test "each slip is named" {
  expect slip(-1254, -1245) == :swapped_digits and slip(10.25, 12.05) == :swapped_digits
  expect slip(123, 321) == :swapped_digits and slip(0.45, 4.05) == :swapped_digits
  expect slip(64.2, -64.2) == :reversed_sign
  expect slip(-45, -450) == :slipped_decimal and slip(1999, 19.99) == :slipped_decimal
}

test "a difference that only looks like a slip isn't one" {
  expect slip(12, 12) is none
  expect slip(100, 109) is none    // a multiple of nine
  expect slip(123, 231) is none    // three digits moved
  expect slip(1212, 2121) is none  // two swaps
  expect slip(-54, 45) is none and slip(-45, 450) is none and slip(4, 4000) is none
}

type Place = Int where 0 <= it < 5
type FiveDigits = Int where 10_000 <= it <= 99_999

test "swapping any two unequal digits is noticed" (cents: FiveDigits, i: Place, j: Place) {
  var digits = "{cents}".into_bytes()
  digits.swap(i, j)
  swapped = digits.utf8_lossy().to_int() else panic("those are digits")
  if swapped == cents or swapped < 10_000 { return }
  expect slip(money.Money.units(cents), money.Money.units(swapped)) == :swapped_digits
}

test "a small difference is up to a dollar either way, or up to 5% against the company" {
  expect is_small_difference(11, 10) and not is_small_difference(11.01, 10)
  expect is_small_difference(950, 1000) and not is_small_difference(949.99, 1000)
  expect is_small_difference(-1025, -1000) and not is_small_difference(1025, 1000)
  expect not is_small_difference(0.4, -0.4) and not is_small_difference(5, 5)
}

fn lines_for(descriptions: [Text]) -> List<Line> {
  List.filled_by(descriptions.size, i => Line(i, :bank, details("02-01 {descriptions[i]} 1")))
}

fn share_a_name(a: Str, b: Str) -> Bool {
  lines = lines_for([a, b])
  Names(lines).are_shared(lines[0], lines[1])
}

test "descriptions share a name whatever its case, but not by a bank's usual words" {
  expect share_a_name("ACH*GUSTO-8841", "Gusto payroll") and share_a_name("CAFÉ LUZ", "Café")
  expect share_a_name("CHECK 1042", "Lawyer, check #1042") and share_a_name("HP", "HP")
  expect not share_a_name("ACH PAYMENT TO ACME INC", "Payment to Birch Inc")
}

type Term = acme | birch | cedar | dogwood | inc | hp
type Terms = List<Term> where 1 <= it.size <= 4

test "two lines share a name if they read the same, or both have a telling word" (
  all: List<Terms>,
) {
  lines = lines_for(all.map(words => words.map(word => word.name).join(" ")))
  names = Names(lines)
  for i, a in all {
    for j, b in all {
      has_common = a.any(word => word is not :inc | :hp and b.has(word))
      expect names.are_shared(lines[i], lines[j]) == (a == b or has_common)
    }
  }
}

// ## What ends a word

// Every punctuation character, symbol and space that Unicode has, and signs made of several parts.
fn all_signs() -> List<Text> {
  var signs: List<Text> = ["❤️", "ℹ️", "#️⃣", "👨‍👩‍👧", "👍🏽", "🏳️‍🌈", "=\u{338}", "\u{200b}", "\u{200e}"]
  for code in 0..0x20000 {
    c = Char.of(code) else continue
    if unicode.is_punctuation_or_symbol(c) or c.is_space() { signs.push("{c}") }
  }

  signs
}

test "no sign is a name, or hides the one that's beside it" {
  for sign in all_signs() {
    run = sign.repeat(3)
    expect (sign, share_a_name("Alder {run} rent", "Birch {run} lease")) == (sign, false)
    expect (sign, share_a_name("my{sign}Gusto{sign}payroll", "GUSTO NET")) == (sign, true)
    expect (sign, keys_in("Alder{sign}Stripe{sign}88").has("stripe")) == (sign, true)
  }
}

// Some of these have the same letters, marks or endings, and none has another's name.
const names_of_the_world: [Str] = [
  "Café",
  "Cafe\u{301}s",
  "ΟΔΟΣ",
  "Сбер",
  "東京電力",
  "林",
  "삼성",
  "שלום",
  "किताब",
  "किसान",
  "น้ำ",
  "မြန်မာ",
  "کتاب\u{200c}ها",
  "میز\u{200c}ها",
  "ශ්\u{200d}රී",
  "٢٠٤١",
]

test "a name in any script is shared with itself and no other, whatever is around it" {
  (before, after) = each(("", ""), ("“", "”"), ("❤️", "’s"), ("—", "\u{a0}—"), ("「", "」、"))
  for ours in names_of_the_world {
    for theirs in names_of_the_world {
      expect share_a_name("{before}{ours}{after} rent", "{theirs} {before}lease{after}")
        == (ours == theirs)
    }
  }
}

test "descriptions with no name in them are alike only if they read exactly the same" {
  expect share_a_name("— €", "— €") and not share_a_name("— €", "€ —")
  expect not share_a_name("1️⃣ Alder", "1️⃣ Birch")
}
