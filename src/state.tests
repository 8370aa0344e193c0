// These tests break each rule in `State.rules` on purpose. The mutations never do, so nothing else
// would notice if a rule were weakened or removed.
import ../share/balances { Balances }
import ./fixtures { april, decided, details, february, january, march, month_of, stripe }
import ./month { untraceable_months }

// Returns whether the rules let Ann, in this role, make the edit.
fn is_allowed(role: Role, before: State, make_edit: fn(edit State)) -> Bool {
  broken_rule(role, before, make_edit) is none
}

// Names the first rule that refuses the edit, so that a later one can't stand in for it.
fn broken_rule(role: Role, before: State, make_edit: fn(edit State)) -> Text? {
  var after = copy before, tx = saved_state.fake_tx("ann", Moment.epoch(), role.rank())
  make_edit(edit after)
  saved_state.run_rules(before, after, edit tx)
  tx.broken_rule.map(rule => "{rule}")
}

test "only a founder can set someone else's name" {
  expect is_allowed(:waiting, State {}, db => db.names.put("ann", "Ann"))
  expect not is_allowed(:bookkeeper, State {}, db => db.names.put("bo", "Bo"))
  expect is_allowed(:founder, State {}, db => db.names.put("bo", "Bo"))
}

test "an account's address is the one that it signs in with" {
  expect broken_rule(:founder, State {}, db => db.addresses.put("ann", "admin@example.com"))
    == "an account's address is the one that it signs in with"
}

test "only a bookkeeper or a founder changes a month" {
  expect is_allowed(each(:bookkeeper, :founder), State {}, db => db.save(Month(february)))
  expect not is_allowed(each(:waiting, :viewer), State {}, db => db.save(Month(february)))
}

fn add_stripe(edit db: State) {
  db.processors.put("1", Private(company, SavedProcessor { processor: stripe }))
}

test "only a bookkeeper or a founder changes a processor" {
  expect is_allowed(each(:bookkeeper, :founder), State {}, add_stripe)
  expect not is_allowed(each(:waiting, :viewer), State {}, add_stripe)
}

test "a change of processors changes no month" {
  rule = broken_rule(:founder, State {}, db => {
    add_stripe(edit db)
    db.save(Month(february))
  })

  expect rule == "a change of processors changes no month"
}

fn holding(month: Month) -> State {
  var db = State {}
  db.months.put(month.period, Private(company, month))
  db
}

test "a rejection is never forgotten" {
  fresh = month_of(["02-03 FEE -5"], [])
  var rejected = copy fresh
  rejected.reject(Explanation(:unrecorded, [fresh.line(1)]), decided)
  expect is_allowed(:bookkeeper, holding(fresh), db => db.save(rejected))
  rule = "a rejection is never forgotten"
  expect broken_rule(:founder, holding(rejected), db => db.save(fresh)) == rule
  expect broken_rule(:founder, holding(rejected), db => db.months.remove(february)) == rule
}

fn settled_month() -> Month {
  var month = month_of(["02-03 RENT -900"], ["02-03 Rent -900"])
  month.pair_obvious([])
  month
}

test "with no caller, the app may take back its own pair, and do nothing else" {
  var paired = settled_month()
  paired.add_line(:bank, details("02-28 FEE -5"))
  fee = Explanation(:unrecorded, [paired.line(3)])
  paired.accept(fee, decided)
  var parted = copy paired
  _ = parted.undo(paired.matches[0].explanation)
  expect may_save("", paired, parted) and not may_save("ann", paired, parted)

  var undone = copy parted, longer = copy parted
  _ = undone.undo(fee)
  longer.add_line(:bank, details("02-28 INTEREST 2"))
  expect not may_save("", paired, each(undone, longer)) and not may_save("", parted, paired)
}

// Whether the rules let someone who has no role put one month in another's place.
fn may_save(user_id: Str, was: Month, now: Month) -> Bool {
  var after = holding(was), tx = saved_state.fake_tx(user_id, Moment.epoch(), 0)
  after.save(now)
  saved_state.run_rules(holding(was), after, edit tx)
  tx.broken_rule is none
}

fn closed_month() -> Month {
  var month = settled_month()
  month.close(decided)
  month
}

test "a closed month never changes" {
  rule = "a closed month never changes"
  expect broken_rule(:founder, holding(closed_month()), db => db.save(settled_month())) == rule
  expect broken_rule(:founder, holding(closed_month()), db => db.months.remove(february)) == rule
}

test "only a founder closes a month, with nothing left over" {
  expect is_allowed(:founder, holding(settled_month()), db => db.save(closed_month()))
  expect not is_allowed(:bookkeeper, holding(settled_month()), db => db.save(closed_month()))

  var unfinished = closed_month()
  unfinished.add_line(:bank, details("02-28 FEE -5"))
  expect broken_rule(:founder, holding(settled_month()), db => db.save(unfinished))
    == "only a founder closes a month, with nothing left over"
}

test "a month is never deleted, and each change raises its revision" {
  (before, rule) =
    (holding(Month(february)), "a month is never deleted, and each change raises its revision")
  uncounted = Private(company, settled_month())
  expect broken_rule(:founder, before, db => db.months.put(february, uncounted)) == rule
  expect broken_rule(:founder, before, db => db.months.remove(february)) == rule
}

test "closing a month changes nothing else in it" {
  before = each(State {}, holding(month_of(["02-03 RENT -900"], ["02-03 Rent -900"])))
  expect broken_rule(:founder, before, db => db.save(closed_month()))
    == "closing a month changes nothing else in it"
}

// `Month.close` has checks of its own, so this closes the month with balances that agree with it,
// and then puts these in their place.
fn rule_against_closing(take month: Month, agreeing: Balances, printed: Balances?) -> Text? {
  var closed = copy month
  closed.set_balances(agreeing)
  closed.close(decided)
  closed.set_balances(printed)
  month.set_balances(printed)
  broken_rule(:founder, holding(month), db => db.save(closed))
}

test "a month closes in agreement with its balances" {
  rule = "a month closes in agreement with its balances"
  (paid, idle) = (Balances { opening: 1000, closing: 100 }, Balances { opening: 7, closing: 7 })
  expect rule_against_closing(settled_month(), paid, paid) is none
  expect rule_against_closing(settled_month(), paid, Balances { ..paid, closing: 100.01 }) == rule
  expect rule_against_closing(Month(february), idle, idle) is none
  expect rule_against_closing(Month(february), idle, none) == rule
}

// `Month.close` has checks of its own, so this undoes the original's match once it has passed them.
test "a month doesn't close with an entry's only copy struck out" {
  var month = month_of(["02-03 RENT -900"], ["02-03 Rent -900", "02-04 Rent -900"])
  pair = Explanation(:same_amount, [month.line(1), month.line(2)])
  month.accept(Explanation(:duplicate, [month.line(3)]), decided)
  month.accept(pair, decided)
  var closed = copy month
  closed.close(decided)
  expect is_allowed(:founder, holding(month), db => db.save(closed))

  expect broken_rule(:founder, holding(parted(month, pair)), db => db.save(parted(closed, pair)))
    == "a month doesn't close with an entry's only copy struck out"
}

// Undoes a match, and explains each of its lines by itself.
fn parted(take month: Month, matched: Explanation) -> Month {
  _ = month.undo(matched)
  for line in matched.lines { month.accept(Explanation(:by_hand, [line]), decided) }
  month
}

test "months close in order" {
  (period, has_lines) = (each(january, march), each(true, false))
  var other = Month(period), before = holding(settled_month())
  if has_lines { other.add_line(:books, details("01-30 Check -70")) }
  before.save(other)
  expect broken_rule(:founder, before, db => db.save(closed_month()))
    == if period == january and has_lines { "months close in order" } else { none }
}

// February's first entry, which has a twin, is outstanding, and March has no copy of it yet.
fn before_copying() -> (Month, Explanation) {
  var month = month_of(["02-26 Check -700"], ["02-26 Check -700", "02-26 Check -700"])
  carry = Explanation(:outstanding, [month.line(2)])
  month.accept(carry, decided)
  (month, carry)
}

// Whether a new build would start on these months.
fn may_start_on(months: [Month]) -> Bool {
  is_allowed(:founder, State {}, db => for month in months { db.save(month) })
}

fn with_copies(period: Period, entries: [Line]) -> Month {
  var month = Month(period)
  for entry in entries { month.add_carried(Explanation(:outstanding, [entry])) }
  month
}

test "an outstanding entry needs one true copy, in the next month" {
  (month, carry) = before_copying()
  entry = carry.lines[0]
  expect may_start_on([month, with_copies(march, [entry])])
  expect not may_start_on([month])
  expect not may_start_on([month, with_copies(march, [])])
  expect not may_start_on([month, with_copies(april, [entry])])
  expect not may_start_on([month, with_copies(march, [entry, entry])])
  expect not may_start_on([month, with_copies(march, [Line { ..entry, amount: -700.01 }])])
}

test "a copy needs an outstanding entry, in the month before" {
  (month, carry) = before_copying()
  expect not may_start_on([with_copies(march, carry.lines)])
  expect not may_start_on([month, with_copies(march, [month.line(2), month.line(3)])])

  var with_bank_line = copy month
  with_bank_line.accept(Explanation(:outstanding, [month.line(1)]), decided)
  expect not may_start_on([with_bank_line, with_copies(march, [month.line(1), month.line(2)])])
}

test "a build doesn't start on a month whose lines can't be traced" {
  expect not is_allowed(
    :founder,
    State {},
    db => db.months.put(march, Private(company, Month(february))),
  )
  for month in untraceable_months() { expect not may_start_on([month]) }
}
