// Finds the words in a description, in any script.
import unicode

// Any punctuation, symbol or space ends a word, and isn't part of one. None is empty.
pub fn words_in(text: Str) -> List<Str> {
  from text

  // A mark or a joiner belongs to what comes before it, which here is a symbol.
  unicode
    .split_where(text, c => not is_in_word(c))
    .map(run => unicode.split_prefix_where(run, is_attached).1)
    .filter(word => not word.is_empty())
}

fn is_in_word(c: Char) -> Bool {
  (unicode.is_word_char(c) or is_joiner(c)) and not is_of_emoji(c)
}

fn is_attached(c: Char) -> Bool { unicode.mark_category(c) is not none or is_joiner(c) }

// Persian and Sinhala, among others, have these inside words.
fn is_joiner(c: Char) -> Bool { c is '\u{200c}' | '\u{200d}' }

// Unicode calls these a letter and two marks, but they make the symbols ℹ️ and 1️⃣.
fn is_of_emoji(c: Char) -> Bool { c is '\u{2139}' | '\u{fe0f}' | '\u{20e3}' }
