// "Split by the bank" explains one entry by two or three statement lines.
import test_tabs { css }
import server/scenarios
import ./fixtures {
  accepting, at_once, bookkeeper, decided, entered, month_of, november, proposals_for,
}
import ./main { play }
import ./months
import ./proposals { offered_by_id, proposed }

fn splits(bank: [Str], books: [Str]) -> List<Text> {
  offered_by_id(month_of(bank, books)).filter(proposal => proposal.starts_with("split"))
}

test "each part has the entry's sign, shares a name with it, and is within 14 days" {
  (pay, entry) = ("02-13 GUSTO NET PAY -13610.40", "02-13 Gusto payroll -18940.52")
  for tax in ["02-16 GUSTO TAX -5330.12", "02-27 GUSTO TAX -5330.12", "02-01 GUSTO -5330.12"] {
    expect offered_by_id(month_of([pay, tax], [entry])) == ["split 1+2+3 0.00"]
  }

  for tax in ["02-16 IRS TAX -5330.12", "02-28 GUSTO TAX -5330.12", "02-16 GUSTO TAX -5330.13"] {
    expect splits([pay, tax], [entry]).is_empty()
  }

  expect splits(["02-13 GUSTO -130", "02-13 GUSTO 30"], ["02-13 Gusto -100"]).is_empty()
}

test "an entry may be split in two or three, but not four" {
  bank: [Str] = ["02-08 ACME 100", "02-08 ACME 220", "02-09 ACME 470", "02-09 ACME 990"]
  expect splits(bank, ["02-10 Acme 320"]) == ["split 1+2+5 0.00"]
  expect splits(bank, ["02-10 Acme 1680"]) == ["split 2+3+4+5 0.00"]
  expect splits(bank, ["02-10 Acme 1780"]).is_empty()
}

test "the parts are among the 40 nearest lines that could be parts, however large" {
  nearer = each(38, 39)
  var bank: List<Str> = ["02-01 GUSTO -70", "02-02 GUSTO -30", "02-10 IRS -7", "02-10 GUSTO 7"]
  for _ in 0..nearer { bank.push("02-10 GUSTO -5003") }
  expect splits(bank, ["02-10 Gusto -100"]).size == if nearer == 38 { 1 } else { 0 }
}

test "a split comes after an equal amount that shares a name, and before any other" {
  bank: List<Str> = ["02-13 GUSTO -70", "02-13 GUSTO -50"]
  entry = "02-13 Gusto -120"
  expect offered_by_id(month_of(bank + ["02-27 GUSTO -120"], [entry]))[0] == "same_amount 3+4 0.00"
  other = each("02-27 CHECK -120", "02-13 GUSTO -210")
  expect offered_by_id(month_of(bank + [other], [entry]))[0] == "split 1+2+4 0.00"
}

test "a rejected split gives way to the next, and then to the older explanations" {
  var month = month_of(
    ["02-13 GUSTO -70", "02-13 GUSTO -50", "02-14 GUSTO -20", "02-14 GUSTO -30"],
    ["02-13 Gusto -120"],
  )
  for expected in ["split 1+2+5 0.00", "split 1+3+4+5 0.00", "unrecorded 1 -70.00"] {
    expect offered_by_id(month)[0] == expected
    month.reject(proposed(month)[0], decided)
  }
}

test "a rejection of lines that read the same leaves a later one that doesn't" {
  bank: List<Str> = List.filled(5, "02-13 GUSTO -40")
  var month = month_of(bank + ["02-13 GUSTO TAX -40"], ["02-13 Gusto -120"])
  for expected in ["split 1+2+3+7 0.00", "split 1+2+6+7 0.00", "unrecorded 1 -40.00"] {
    expect offered_by_id(month)[0] == expected
    month.reject(proposed(month)[0], decided)
  }
}

const payroll: [Str] = ["11-13 Gusto payroll -18940.52"]
const withdrawals: [Str] = ["11-13 GUSTO NET PAY -13610.40", "11-16 GUSTO TAX -5330.12"]

test "two people accept a split at once, and there's one match" with scenarios {
  play(() => {
    bea = entered(bookkeeper(), withdrawals, payroll, november)
    [split] = proposals_for(bea, november) else panic("there's just one proposal")
    call = accepting(split, november)
    replies = at_once([(copy bea, copy call), (bookkeeper("cal"), call)])
    expect replies.count(reply => reply.contains("has just been matched")) == 1
    matches = bea.send(Server.months.sheet(november)).matches
    expect matches.map(made => (made.explanation.kind, made.explanation.correction))
      == [(:split, 0)]
  })
}

test "a split is accepted, undone and rejected in the guide" with scenarios, test_tabs {
  play(() => {
    bea = entered(bookkeeper(), withdrawals, payroll, november)
    tab = bea.open_tab("/months/2026-11/guide")
    expect tab.is_visible("Split by the bank?") and tab.is_visible("No correction is needed.")
    expect tab.texts(css(".reasoning")) == [
      "These 2 statement lines add up to exactly $18,940.52, which the books show as one entry.",
    ]
    tab.click("Accept")
    expect tab.is_visible("That was the last cent")
    tab.click("Undo Gusto payroll")
    tab.click("Reject")
    expect proposals_for(bea, november).map(proposal => proposal.kind)
      == [:unrecorded, :unrecorded, :outstanding]
  })
}
