// The last few matches that people made, so that a slip is quick to undo.
import ../../share/wording
import ../../src/matching
import ../../src/months { Sheet }
import ./signer { Signer }

const max_shown = 5

pub view RecentMatches(sheet: Sheet) {
  live chosen = sheet.matches.filter(made => made.signature is not none).reversed()

  <h3>"Just explained"</h3>
  if @chosen.is_empty() { <p class="muted">"Nothing has been accepted yet."</p> }
  <ul class="list recent" tabindex="-1">
    for made in @chosen[..min(@chosen.size, max_shown)] key made.explanation.id() {
      signature = made.signature else continue
      explanation = made.explanation
      subject = wording.subject(explanation)
      <li>
        <div>
          {subject}
          <small>
            "{explanation.date()} · {explanation.kind.title} · "<Signer signature={signature}/>
          </small>
        </div>
        if sheet.may_reconcile {
          <button
            class="ghost small"
            aria-label="Undo {subject}"
            on.click={await Server.matching.undo(sheet.period, explanation)}
          >
            "Undo"
          </button>
        }
      </li>
    }
  </ul>
}
