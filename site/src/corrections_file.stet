// The corrections as a spreadsheet, for the bookkeeper to post in her own books.
import csv
import ../../share/ledger { total }
import ../../share/wording
import ../../src/months { Sheet, Verdict }

pub fn download(sheet: Sheet) {
  var writer = csv.Writer.for_people(',', [:general, :words])
  writer.write_row([
    "Date", "What", "Explanation", "Bank", "Books", "Correction", "Decided by", "Note", "Account",
  ])
  for made in sheet.matches {
    if made.explanation.needs_posting() { writer.write_row(cells(made)) }
  }

  // Excel needs the byte-order mark to read the file as UTF-8.
  text = "\u{feff}{writer.take_text()}"
  Files.download(Files.from_bytes("corrections-{sheet.period}.csv", "text/csv", text))
}

fn cells(made: Verdict) -> List<Text> {
  explanation = made.explanation
  terms = explanation.processor.map(processor => " at {processor.terms()}") else ""
  [
    "{explanation.date()}",
    wording.subject(explanation) + terms,
    explanation.kind.title,
    "{total(explanation.lines, :bank)}",
    "{total(explanation.lines, :books)}",
    "{explanation.correction}",
    made.signature?.name else "",
    made.signature?.note else "",
    made.signature?.address else "",
  ]
}
