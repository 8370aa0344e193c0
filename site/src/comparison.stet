// An explanation's lines face to face, and the sum that shows that they balance.
import locale
import ../../share/explanations { Explanation }
import ../../share/ledger { Line, Side, on_side, total }
import ../../share/money { dollars, signed_dollars }

pub view Comparison(explanation: Explanation) {
  <div class="comparison">
    for side in Side.all { <Half explanation={explanation} side={side}/> }
    if explanation.processor is some(processor) {
      <p class="terms">"{processor.name} takes {processor.terms()} of each sale."</p>
    }
    <dl class="equation">
      <div><dt>"Bank"</dt><dd>{dollars(total(explanation.lines, :bank))}</dd></div>
      <div><dt>"Books"</dt><dd>{dollars(total(explanation.lines, :books))}</dd></div>
      <div>
        <dt>
          if explanation.kind == :outstanding { "Set aside" } else { "Correction" }
        </dt>
        <dd>{signed_dollars(explanation.correction)}</dd>
      </div>
    </dl>
  </div>
}

view Half(explanation: Explanation, side: Side) {
  live lines = on_side(explanation.lines, side)

  <div class="half">
    <h3>{side.label}</h3>
    if @lines.is_empty() { <p class="muted">"No {side.noun}"</p> }
    for line in @lines {
      <div class="line">
        <div>{line.description}<small>{locale.date(line.date)}</small></div>
        <div class="figures">
          <span class="amount"><MarkedAmount line={line} explanation={explanation}/></span>
          if side == :books and explanation.processor is some(processor) {
            <small class="fee">
              if line.amount < 0 { "No fee" } else { "Fee {dollars(processor.fee(line.amount))}" }
            </small>
          }
        </div>
      </div>
    }
  </div>
}

// Marks the two digits that were swapped, which are hard to spot.
view MarkedAmount(line: Line, explanation: Explanation) {
  if explanation.kind == :swapped_digits {
    amounts = explanation.lines.map(other => characters(dollars(other.amount)))
    for i, character in characters(dollars(line.amount)) key i {
      if amounts.all(other => other.get(i) == character) {
        "{character}"
      } else {
        <mark>"{character}"</mark>
      }
    }
  } else {
    "{dollars(line.amount)}"
  }
}

fn characters(text: Str) -> List<Char> {
  var all = List<Char>()
  for character in text.chars { all.push(character) }
  all
}
