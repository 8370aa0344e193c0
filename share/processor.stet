// A payment processor, such as Stripe, pays out sales in batches, less its fees.
import unicode
import ./money { Money, dollars }

pub type ProcessorName = Text
  where 2 <= it.char_count() <= 30 and is_one_word(it),
    "Enter one word of 2 to 30 letters or digits."

pub type Percent = Decimal(2)
  where 0 <= it <= 30, "Enter a percentage from 0 to 30, with up to two decimals."

pub type FixedFee = Money where 0 <= it <= 50, "Enter an amount from 0.00 to 50.00."

pub data Processor { name: ProcessorName, percent: Percent, fixed: FixedFee }
  where percent != 0 or fixed != 0, "The percentage and the fixed amount can't both be zero."

fn is_one_word(text: Str) -> Bool { words_of(text).size == 1 }

fn words_of(text: Str) -> List<Str> { unicode.split_where(text, c => not unicode.is_word_char(c)) }

// The name without its case.
pub fn Processor.key(self) -> Text { unicode.name_key(@name) }

// Such as "2.9% plus $0.30".
pub fn Processor.terms(self) -> Text {
  written = @percent.text()
  "{written.strip_suffix(".00") else written.strip_suffix("0") else written}% plus {dollars(@fixed)}"
}
