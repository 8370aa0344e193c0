// The last few matches that people made, so that a slip is quick to undo.
import ../../share/money { dollars }
import ../../share/wording
import ../../src/matching
import ../../src/months { Sheet }

const max_shown = 3

pub view RecentMatches(sheet: Sheet) {
  live chosen = sheet.matches.filter(made => made.signature is not none).reversed()

  if sheet.may_reconcile and not @chosen.is_empty() {
    <h3>"Just explained"</h3>
    <ul class="list recent" tabindex="-1">
      for made in @chosen[..min(@chosen.size, max_shown)] key made.explanation.id() {
        explanation = made.explanation
        subject = wording.subject(explanation)
        <li>
          <div>
            {subject}
            <small>
              "{explanation.kind.title} · {dollars(explanation.explains())} explained by {made.signature?.name else ""}"
            </small>
          </div>
          <button
            class="ghost small"
            aria-label="Undo {subject}"
            on.click={await Server.matching.undo(sheet.period, explanation)}
          >
            "Undo"
          </button>
        </li>
      }
    </ul>
  }
}
