// Explanations in plain words, for the screens and for the spreadsheet of corrections.
import ./explanations { Explanation }
import ./ledger { on_side, total }
import ./money { dollars, signed_dollars }

// What an explanation is about. An entry's description is usually clearer than the bank's.
pub fn subject(explanation: Explanation) -> Text {
  entries = on_side(explanation.lines, :books)
  if explanation.processor is some(processor) {
    return "{processor.name} payout of {entries.size.with_noun("entry", "entries")}"
  }

  named = if entries.is_empty() { explanation.lines } else { entries }
  named.map(line => line.description).join(" + ")
}

// Why the guide believes it.
pub fn reasoning(explanation: Explanation) -> Text {
  lines = explanation.lines
  (bank, books) = (dollars(total(lines, :bank).abs()), dollars(total(lines, :books).abs()))
  match explanation.kind {
    :same_amount => "Both are for {bank}, so they're probably the same payment."
    :swapped_digits =>
      "The bank has {bank} and the books have {books}. Two digits seem to have changed places."
    :reversed_sign if total(lines, :bank) > 0 =>
      "The bank has {bank} coming in, but the books have it going out."
    :reversed_sign => "The bank has {bank} going out, but the books have it coming in."
    :slipped_decimal =>
      "The bank has {bank} and the books have {books}. The decimal point seems to have moved."
    :combined =>
      "These {lines.size - 1} entries add up to exactly {bank}, which the bank shows as one line."
    :split => "These {lines.size - 1} statement lines add up to exactly {books}, which the books show as one entry."
    :payout => {
      entries = (lines.size - 1).with_noun("entry", "entries")
      "The books have {books} in {entries}. Less the fees, that's exactly the {bank} that came in."
    }
    :small_difference =>
      "The names agree, and the amounts are only {dollars(explanation.correction.abs())} apart."
    :duplicate => "The books have another entry for {books}, with much the same name and date."
    :unrecorded => "The guide found nothing in the books to account for this {bank}."
    :outstanding =>
      "The guide found nothing on the statement for this {books}, so it may clear next month."
    :by_hand => "Someone chose these lines themselves."
  }
}

// What has to be done to the books.
pub fn correction(explanation: Explanation) -> Text {
  lines = explanation.lines
  (bank, books) = (dollars(total(lines, :bank)), dollars(total(lines, :books)))
  if explanation.kind == :outstanding { return "Carry {books} into next month." }
  if explanation.correction == 0 { return "No correction is needed." }
  if explanation.processor is some(processor) {
    fees = dollars(-explanation.correction)
    return "Record {fees} of {processor.name} fees, and leave the sales as they are."
  }

  match (on_side(lines, :bank).size, on_side(lines, :books).size) {
    (_, 0) => "Add {bank} to the books."
    (0, _) => "Take {books} out of the books."
    (_, 1) => "Change the entry from {books} to {bank}."
    else => "Adjust these entries by {signed_dollars(explanation.correction)}."
  }
}
