// What each processor took from the month's accepted payouts.
import ../../share/money { Money, dollars }
import ../../src/months { Sheet }

data Total { key key: Text, name: Text, fees: Money }

// This goes by the names that the payouts kept, since a processor may have changed or gone.
fn totals(sheet: Sheet) -> List<Total> {
  var by_key = Map<Text, Total>()
  for made in sheet.matches {
    processor = made.explanation.processor else continue
    key = processor.key()
    edit total = by_key.get_or_insert(key, Total { key, name: processor.name, fees: 0 })
    total.fees -= made.explanation.correction
  }

  by_key.values().sorted_by(total => copy total.key)
}

pub view FeeTotals(sheet: Sheet) {
  live all = totals(sheet)

  if not @all.is_empty() {
    <dl class="stats fees">
      for total in @all {
        <div><dt>"{total.name} fees"</dt><dd>{dollars(total.fees)}</dd></div>
      }
    </dl>
  }
}
