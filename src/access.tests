import calls { Edit, Seen }
import server/access_test { Customer }
import server/scenarios { TestClient, anonymous, checkpoint }
import server/two_worlds
import ../share/balances { Balances }
import ../share/explanations { Explanation }
import ../share/ledger { Line }
import ../share/periods { Period }
import ./account { joined, mailed_code, signed_in }
import ./fixtures {
  accepting, add_lines, closing, confirming, details, editing, january, lines_of, march,
  matching_by_hand, proposals_for, rejecting, removing_processor, sending_back, stripe,
}
import ./main { play }
import ./people { invited }
import ./months
import ./lines
import ./matching
import ./review
import ./guide
import ./processors { Listed }
import ./reset

// Everyone who has been let in works on the same books, so this tests the roles. It finds each
// export by itself, and fails if someone can use one that their role shouldn't.
test "each route refuses the roles that may not use it" with scenarios {
  set_time_limit(5m)
  access_test.run(play, set_up_users, [:shared("/*")])
}

// This plays a scene twice, changing only a secret, and fails if any route then sends an outsider
// something different.
test "only a founder can tell the email address of a member who has decided nothing"
    with scenarios {
  set_time_limit(5m)
  two_worlds.run(play, worlds => {
    (admin, (bo, _)) = (signed_in("admin"), invited("bo"))
    _ = worlds.secretly_either(
      owner: admin,
      outsiders: [bo, anonymous()],
      () => admin.post_call(Server.people.invite("Ann", "ann@example.com", :viewer)),
      () => admin.post_call(Server.people.invite("Ann", "amy@example.com", :viewer)),
    )
    for outsider in [copy bo, anonymous()] { try_every_export(outsider) }
    bo.send(Server.reset.send_link("ann@example.com"))
    reset_password(bo)
  })
}

test "someone who hasn't been let in can't tell what's in the books" with scenarios {
  set_time_limit(5m)
  two_worlds.run(play, worlds => {
    (admin, stranger) = (signed_in("admin"), joined("mal"))
    _ = worlds.secretly(owner: admin, outsiders: [stranger, anonymous()], () => {
      admin.send(Server.months.start(january))
      admin.send(Server.processors.add(stripe))
      admin.post_call(Server.lines.add(january, :bank, [details("01-15 PAYROLL -9000")]))
    })

    for outsider in [copy stranger, anonymous()] { try_every_export(outsider) }
    reset_password(stranger)
  })
}

// Sends a wrong code, then one that works, and then that one again. A reset signs its account out,
// so the outsider makes a second one for this.
fn reset_password(outsider: TestClient) {
  _ = joined("max")
  since = checkpoint()
  outsider.send(Server.reset.send_link("max@example.com"))
  code = mailed_code("max", since)
  expect outsider.send(Server.reset.set_password("a-guess", "a-new-password")) fails _
  outsider.send(Server.reset.set_password(code, "a-new-password"))
  expect outsider.send(Server.reset.set_password(code, "a-third-password")) fails _
  expect outsider.send(Server.account.my_name()) succeeds
}

// two_worlds can't make up a period or a mailed code, so this sends the calls that need one.
fn try_every_export(outsider: TestClient) {
  line = Line(1, :bank, details("01-15 PAYROLL -9000"))
  guess = Explanation(:unrecorded, [line])
  _ = outsider.post_call(Server.months.sheet(january))
  _ = outsider.post_call(Server.guide.proposed(january))
  _ = outsider.post_call(Server.review.obstacles(january))
  _ = outsider.post_call(Server.months.start(january))
  _ = outsider.post_call(Server.lines.add(january, :bank, [line.details()]))
  _ = outsider.post_call(editing(line, "01-15 PAYROLL -9000", january))
  _ = outsider.post_call(Server.lines.remove(january, [line]))
  _ = outsider.post_call(Server.lines.set_balances(january, Edit<Balances?>.of(none, none)))
  _ = outsider.post_call(accepting(guess, january))
  _ = outsider.post_call(rejecting(guess, january))
  _ = outsider.post_call(confirming([line, line], january))
  _ = outsider.post_call(matching_by_hand(guess, "A guess", january))
  _ = outsider.post_call(Server.matching.undo(january, guess))
  _ = outsider.post_call(sending_back(guess, "A guess", january))
  _ = outsider.post_call(Server.review.close(january, Seen.of(2)))
  _ = outsider.post_call(Server.processors.list())
  _ = outsider.post_call(Server.processors.add(stripe))
  _ = outsider.post_call(Server.processors.change("a-guess", Edit.of(stripe, stripe)))
  _ = outsider.post_call(Server.processors.remove(Seen.of(Listed {
    id: "a-guess",
    processor: stripe,
  })))

  _ = outsider.post_call(Server.reset.set_password("a-guess", "a-password"))
}

// Each of these lists what a role may use after `except`, so a route that's added later is refused.
const own_account = "/_calls/account/* /_calls/reset/* /_calls/session /_calls/sign_out /_calls/months/may_start /_calls/processors/may_change"

const not_while_waiting = "/_calls/* except {own_account}"

const not_for_viewers = "{not_while_waiting} /_calls/months/list /_calls/months/sheet /_calls/guide/proposed /_calls/review/obstacles /_calls/processors/list"

const not_for_bookkeepers = "/_calls/people/* /_calls/review/* except /_calls/review/obstacles"

// This is called twice on one server, with different names.
fn set_up_users(name: Str) -> Customer {
  (waiting, signed_out, admin) = (joined("new-{name}"), joined("old-{name}"), signed_in("admin"))
  expect signed_out.post("/_calls/sign_out", "").status() == 204
  ((keeper, _), (reader, _)) = (invited(name, :bookkeeper), invited("viewer-{name}", :viewer))
  (leaver, leaver_id) = invited("left-{name}", :founder)
  admin.send(Server.people.set_disabled(leaver_id, true))
  period = if name == access_test.names[0] { january } else { march }
  work_through(period, keeper, admin)
  Customer {
    people: [copy keeper],
    staff: [admin],
    staff_only: ["/_calls/people/*"],
    refused: [
      (signed_out, "/_calls/account/my_name"),
      (leaver, not_while_waiting),
      (waiting, not_while_waiting),
      (reader, not_for_viewers),
      (keeper, not_for_bookkeepers),
    ],
  }
}

// Sends each export a request that works, for the test to copy.
fn work_through(period: Period, keeper: TestClient, admin: TestClient) {
  day = "{Int(period.month).zero_pad(2)}-01"
  keeper.send(Server.processors.add(stripe))
  id = copy keeper.send(Server.processors.list())[0].id
  _ = keeper.send(Server.processors.change(id, Edit.of(stripe, stripe)))
  keeper.send(removing_processor(keeper))
  keeper.send(Server.months.start(period))
  keeper.send(
    Server.lines.add(period, :bank, List.filled_by(3, i => details("{day} Fee -{i + 1}")))
  )
  line = copy lines_of(keeper, period)[0]
  _ = keeper.send(editing(line, "{day} Fee -1", period))
  _ = keeper.send(Server.lines.set_balances(period, Edit<Balances?>.of(none, none)))
  keeper.send(Server.lines.remove(period, [line]))
  keeper.send(rejecting(proposals_for(keeper, period)[0], period))
  proposal = copy proposals_for(keeper, period)[0]
  keeper.send(accepting(proposal, period))
  keeper.send(Server.matching.undo(period, proposal))
  rest = Explanation(:by_hand, lines_of(keeper, period))
  keeper.send(matching_by_hand(rest, "Fees", period))
  admin.send(sending_back(rest, "Which fees?", period))
  keeper.send(matching_by_hand(rest, "Wire fees", period))
  add_lines(keeper, :books, ["{day} Ash 70", "{day} Elm 500"], period)
  entries = lines_of(keeper, period).filter(entry => entry.side == :books)
  keeper.send(confirming(entries, period))
  for entry in entries {
    keeper.send(Server.matching.undo(period, Explanation(:outstanding, [entry])))
  }

  keeper.send(Server.lines.remove(period, entries))
  admin.send(closing(admin, period))
}
