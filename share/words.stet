// Finds the words in a description, in any script.
import unicode

// A word nearly always has one part. Persian and Sinhala, among others, have invisible joiners
// inside words, and `parts` has what's between those. No part is empty.
pub data Word { text: Str, parts: List<Str> }

// Any punctuation, symbol or space ends a word, and isn't part of one.
pub fn words_in(text: Str) -> List<Word> {
  from text

  var words = List<Word>(), rest = text
  loop {
    rest = unicode.split_prefix_where(rest, c => not begins_word(c)).1
    if rest.is_empty() { return words }
    word = first_word(rest)
    rest = rest[word.text.size..]
    words.push(word)
  }
}

fn first_word(text: Str) -> Word {
  from text

  var parts = List<Str>(), rest = text
  loop {
    (part, after) = unicode.split_prefix_where(rest, is_in_part)
    if part.is_empty() { return Word { text: text[..text.size - rest.size], parts } }
    parts.push(part)
    rest = unicode.split_prefix_where(after, is_joiner).1
  }
}

// A mark, such as an accent, belongs to what comes before it, even if that's a symbol.
fn begins_word(c: Char) -> Bool { is_in_part(c) and unicode.mark_category(c) is none }

fn is_in_part(c: Char) -> Bool { unicode.is_word_char(c) and not is_of_emoji(c) }

fn is_joiner(c: Char) -> Bool { c is '\u{200c}' | '\u{200d}' }

// Unicode calls these a letter and two marks, but they make the symbols ℹ️ and 1️⃣.
fn is_of_emoji(c: Char) -> Bool { c is '\u{2139}' | '\u{fe0f}' | '\u{20e3}' }
