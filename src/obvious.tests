import ./fixtures { decided, details, month_of }
import ./month { Month }

fn paired_ids(edit month: Month) -> List<List<Int>> {
  month.pair_obvious([])
  month.matches.map(made => made.explanation.lines.map(line => line.id))
}

test "equal amounts are paired up to five days apart, in either direction" {
  var month = month_of(
    ["02-10 A -1", "02-10 B -2", "02-10 C -3", "02-10 D -4", "02-10 E -5"],
    ["02-05 A -1", "02-15 B -2", "02-04 C -3", "02-10 D 4", "02-10 E -5.01"],
  )
  expect paired_ids(edit month) == [[1, 6], [2, 7]]
}

test "a pair stops being obvious when a rival is entered on either side" {
  var month = month_of(["02-10 FIGMA -45"], ["02-09 Figma -45"])
  expect paired_ids(edit month) == [[1, 2]]
  month.add_line(each(:bank, :books), details("02-11 Notion -45"))
  expect paired_ids(edit month).is_empty()
}

test "a paired line can still be mended, which parts the pair" {
  var month = month_of(["02-10 FIGMA -45"], ["02-09 Figma -45"])
  month.pair_obvious([])
  month.change_line(2, details("02-09 Figma -54"))
  expect paired_ids(edit month).is_empty()
}

test "the app neither makes a pair that was rejected, nor parts one that a person made" {
  var month =
    month_of(["02-10 FIGMA -45", "02-20 ZOOM -15"], ["02-09 Notion -45", "02-01 Zoom -15"])
  month.reject(Explanation(:same_amount, [month.line(1), month.line(3)]), decided)
  month.accept(Explanation(:same_amount, [month.line(2), month.line(4)]), decided)
  expect paired_ids(edit month) == [[2, 4]]
}
