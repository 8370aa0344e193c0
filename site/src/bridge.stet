// The sum that leads from the books' total to the bank's.
import ../../share/ledger { total }
import ../../share/money { dollars, signed_dollars }
import ../../src/months { Sheet }
import ./balances_bar { BalancesBar }

pub view Bridge(sheet: Sheet) {
  live accepted = sheet.matches.map(made => made.explanation)
  live corrections = @accepted.filter(it => it.corrects_books())
  live outstanding = @accepted.filter(it => it.kind == :outstanding)
  live unmatched = sheet.lines.filter(line => sheet.unmatched_ids.has(line.id))

  <div class="card stack">
    <h2>"From the books to the bank"</h2>
    <dl class="bridge">
      <Term label="The books, as entered" value={dollars(total(sheet.lines, :books))}/>
      <Term
        label={@corrections.size.with_noun("correction", "corrections")}
        value={signed_dollars(@corrections.sum(it => it.correction))}
      />
      <Term label="Not cleared yet" value={signed_dollars(@outstanding.sum(it => it.correction))}/>
      if not @unmatched.is_empty() {
        <Term
          label="Unmatched lines, net"
          value={signed_dollars(total(@unmatched, :bank) - total(@unmatched, :books))}
        />
      }
      <Term label="The bank statement" value={dollars(total(sheet.lines, :bank))}/>
    </dl>
    <BalancesBar sheet={sheet}/>
  </div>
}

view Term(label: Str, value: Str) { <div><dt>{label}</dt><dd>{value}</dd></div> }
