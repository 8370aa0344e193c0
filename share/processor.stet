// A payment processor, such as Stripe, pays out sales in batches, less its fees.
import unicode
import ./ledger { Line }
import ./money { Amount, Money, dollars }
import ./words { words_in }

pub type ProcessorName = Text
  where 2 <= it.char_count() <= 30 and is_letters_and_digits(it),
    "Enter one word of 2 to 30 letters or digits."

pub type Percent = Decimal(2)
  where 0 <= it <= 30, "Enter a percentage from 0 to 30, with up to two decimals."

pub type FixedFee = Money where 0 <= it <= 50, "Enter an amount from 0.00 to 50.00."

pub data Processor { name: ProcessorName, percent: Percent, fixed: FixedFee }
  where percent != 0 or fixed != 0, "The percentage and the fixed amount can't both be zero."

// Saved names are checked by these two. Stet can't see that a plainer form says the same, so with
// one, an earlier build would no longer open the data.
fn is_letters_and_digits(text: Str) -> Bool { cut_at_others(text).size == 1 }

fn cut_at_others(text: Str) -> List<Str> {
  unicode.split_where(text, c => not unicode.is_word_char(c))
}

// The name without its case.
pub fn Processor.key(self) -> Text { unicode.name_key(@name) }

// A description names a processor if one of these is its key. A name has no joiner, so each part of
// a word counts by itself.
pub fn keys_in(description: Str) -> List<Text> {
  key = unicode.name_key(description)
  var keys = List<Text>()
  for word in words_in(key) {
    for part in word.parts { keys.push(part) }
  }

  keys
}

// A negative amount is a refund, and has no fee.
pub fn Processor.fee(self, amount: Amount) -> Money {
  // The percentage is rounded to the nearest cent, with halves up. These are 10,000ths of a cent.
  spec error = (result.units - @fixed.units) * 10_000 - amount.units * @percent.units
  claim if amount < 0 { result == 0 } else { -5_000 < error <= 5_000 }

  // A fee never adds money to the books, or takes more than the sale and the fixed amount.
  claim 0 <= result <= amount.abs() + @fixed

  if amount < 0 { return 0 }
  Money.units((amount.units * @percent.units + 5_000) / 10_000) + @fixed
}

// What the processor pays out for an entry.
pub fn Processor.net(self, amount: Amount) -> Money { amount - @fee(amount) }

pub fn Processor.fees(self, lines: [Line]) -> Money {
  lines.sum(line => if line.side == :books { @fee(line.amount) } else { 0 })
}

// Such as "2.9% plus $0.30".
pub fn Processor.terms(self) -> Text {
  written = @percent.text()
  "{written.strip_suffix(".00") else written.strip_suffix("0") else written}% plus {dollars(@fixed)}"
}
