// A browser may break a line between a sign and its amount, which would make a payment look like a
// deposit. This draws a sentence with each signed amount in one piece.
pub view Sentence(text: Str) {
  for i, word in text.split(' ').list() key i {
    if i > 0 { " " }
    if word.starts_with("−") or word.starts_with("+") {
      <span style.white-space="nowrap">{word}</span>
    } else {
      "{word}"
    }
  }
}
