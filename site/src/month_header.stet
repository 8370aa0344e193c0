// The top of each of a month's screens.
import ../../share/periods { title }
import ../../src/months { Sheet }

pub view MonthHeader(sheet: Sheet) {
  <title>"{title(sheet.period)} · Chasing the Last Cent"</title>
  <h1>{title(sheet.period)}</h1>
}
