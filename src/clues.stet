// Signs that two lines are the same payment.
import unicode
import ../share/explanations { Explanation, Kind }
import ../share/ledger { Line }
import ../share/money { Amount }
import ../share/processor { Processor, keys_in }
import ../share/words { Word, words_in }

// Names the slip of the hand that would turn one amount into the other, if there is one.
pub fn slip(bank: Amount, books: Amount) -> Kind? {
  if bank == -books { return :reversed_sign }
  if has_slipped_decimal(bank, books) or has_slipped_decimal(books, bank) {
    return :slipped_decimal
  }

  if has_swapped_digits(bank, books) { return :swapped_digits }
  none
}

fn has_slipped_decimal(smaller: Amount, larger: Amount) -> Bool {
  smaller * 10 == larger or smaller * 100 == larger
}

fn has_swapped_digits(a: Amount, b: Amount) -> Bool {
  // Swapping two digits always changes a number by a multiple of nine.
  if (a < 0) != (b < 0) or (a.units - b.units) % 9 != 0 { return false }

  (first, second) = ("{a.abs()}", "{b.abs()}")
  if first.size != second.size { return false }
  var differing = List<(u8, u8)>()
  for i in 0..first.size {
    if first[i] != second[i] { differing.push((first[i], second[i])) }
  }

  differing is [(x, y), other] and other == (y, x)
}

// Whether the difference could be rounding, at up to a dollar, or a fee, at up to 5% of the entry.
// A fee always leaves less in the bank.
pub fn is_small_difference(bank: Amount, books: Amount) -> Bool {
  if bank == books or (bank < 0) != (books < 0) { return false }
  difference = (bank - books).abs()
  difference <= 1 or (bank < books and difference * 20 <= books.abs())
}

// The names in a month's descriptions. The guide may compare every line with every other, so each
// description is only read once.
pub type Names { by_line: Map<Int, List<Int>> }  // Each name has a number, and these are sorted.

pub fn Names.new(lines: [Line], leaving_out: [Processor] = []) -> Names {
  keys = leaving_out.map(processor => processor.key())
  var numbers = Map<Text, Int>(), by_line = Map<Int, List<Int>>()
  for line in lines {
    // A whole description counts too, so that "HP" shares a name with "HP". No word has a space.
    var found = List<Int>()
    for name in telling_words(line.description, keys) + [Text(" {line.description}")] {
      found.push(numbers.get_or_insert(name, numbers.size))
    }

    by_line[line.id] = found.sorted()
  }

  Names { by_line }
}

// Whether two lines share a name or a number, as "ACH GUSTO 8841" and "Gusto payroll" do.
pub fn Names.are_shared(self, a: Line, b: Line) -> Bool {
  ours = @by_line.get(a.id) else panic("the line is one of the month's")
  theirs = @by_line.get(b.id) else panic("the line is one of the month's")
  var i = 0, j = 0
  while i < ours.size and j < theirs.size {
    if ours[i] == theirs[j] { return true }
    if ours[i] < theirs[j] { i += 1 } else { j += 1 }
  }

  false
}

const filler: [Str] = [
  "ach", "and", "card", "check", "com", "corp", "credit", "debit", "deposit", "for", "from", "inc",
  "inv", "invoice", "llc", "ltd", "online", "payment", "pos", "purchase", "the", "transfer", "wire",
]

// One or two English letters or digits, as in "to" or "12", are shared by chance, but "林" and
// "東京" are whole names. Such a character takes three bytes, so one limit in bytes serves for
// both.
const min_name_bytes = 3

// The words that could be names, in lower case, but for those that only name these processors.
fn telling_words(description: Str, processor_keys: [Text]) -> List<Text> {
  names_processor =
    not processor_keys.is_empty() and keys_in(description).any(key => processor_keys.has(key))
  words_in(description).filter_map(word => {
    if names_processor and is_made_of(processor_keys, word) { return none }

    // Each is lowered by itself, since a Greek word's last letter would depend on what follows it.
    name = unicode.lower(word.text)
    if name.size >= min_name_bytes and not filler.has(name) { some(name) } else { none }
  })
}

fn is_made_of(keys: [Text], word: Word) -> Bool {
  word.parts.all(part => keys.has(unicode.name_key(part)))
}

// ## Duplicates

const max_days_between_duplicates = 5

pub fn looks_alike(entry: Line, other: Line, names: Names) -> Bool {
  (other.side, other.amount) == (entry.side, entry.amount)
    and other.id != entry.id
    and entry.days_from(other) <= max_days_between_duplicates
    and names.are_shared(entry, other)
}

// Adds the ids of any entries that the explanation takes out of the books.
pub fn add_struck(edit struck: Set<Int>, explanation: Explanation) {
  claim every id: Int {
    struck.has(id)
      == ((old struck).has(id) or (explanation.has(id) and not explanation.speaks_of_statement()))
  }

  if explanation.speaks_of_statement() { return }
  for line in explanation.lines { struck.add(line.id) }
}
