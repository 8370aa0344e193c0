#!/usr/bin/env python3
"""Times the guide on large months with rejections, and checks that accepting is still saved.

    stet build && PROGRAM=tmp/main PORT=8090 URL=http://127.0.0.1:8090 slow/rejections.py

It needs an optimized build, so the gate, which gives scripts a development build, can't run it.
"""
import collections, contextlib, io, os, pathlib, random, sys, tempfile, time, urllib.error

sys.path.insert(0, str(pathlib.Path(__file__).resolve().parent.parent / "test"))
from built_server import call, match_by_hand, server

NOVEMBER = "2026-11"


def add(side, lines, period=NOVEMBER):
    """Each line is its day, its description and its cents."""
    typed = [{"date": f"{period}-{day:02}", "description": text, "amount": cents / 100} for day, text, cents in lines]
    call("lines/add", period=period, side=side, typed=typed)


def reject_first(kind, times=1, period=NOVEMBER):
    for _ in range(times):
        first = next(proposal for proposal in call("guide/proposed", period=period) if proposal["kind"] == kind)
        call("guide/reject", period=period, seen=first)


# Each of these fills November, and gives how many proposals of each kind it should have.

def many_rejected_pairs():
    checks = [(2, f"CHECK {letter}", -500) for letter in "ABCDEFGHIJKLM"]
    vendors = [(1, f"Vendor {letter}", -500) for letter in "ABCDEFGHIJKLM"]
    add("bank", checks)
    add("books", vendors)
    reject_first("same_amount", times=169)
    add("bank", checks * 75)
    add("books", vendors * 75)
    return {"duplicate": 987, "unrecorded": 988, "outstanding": 1}


def one_rejected_pair():
    add("bank", [(2, "CHECK", -500)] * 1000)
    add("books", [(1, "Okafor", -500)] * 1000)
    reject_first("same_amount")
    return {"duplicate": 999, "unrecorded": 1000, "outstanding": 1}


def rejected_daily_payouts():
    call("processors/add", processor={"name": "Stripe", "percent": 2.9, "fixed": 0.3})
    nets, draw = {1900: 1815, 4900: 4728, 9900: 9583}, random.Random(1)
    sales = [(1 + i // 60, f"Customer{i}, Stripe", draw.choice(list(nets))) for i in range(30 * 60)]
    add("books", sales)
    add("bank", [(day + 2, "STRIPE PAYOUT", sum(nets[cents] for sold, _, cents in sales if sold == day))
                 for day in range(1, 29)])
    reject_first("payout", times=20)
    return {"payout": 8, "unrecorded": 20, "outstanding": 22 * 60}


def rejected_in_january():
    periods = [f"2026-{month:02}" for month in range(1, 11)]
    call("months/start", period=periods[0])
    add("books", [(20, f"Vendor{i // 2}", 500 + i // 2 * 100) for i in range(2000)], periods[0])
    reject_first("duplicate", times=20, period=periods[0])
    for period in periods:
        match_by_hand(period, call("months/sheet", period=period)["lines"], kind="outstanding")
    return {"duplicate": 980, "outstanding": 1020}


def rejected_huge_payout():
    names = [f"Proc{letter}" for letter in "abcdefghijklmnopqrst"]
    for name in names:
        call("processors/add", processor={"name": name, "percent": 0, "fixed": 0.3})
    deposit = (5, " ".join(names), 1_000_000)
    add("books", [(3, " ".join(names), 1030)] * 1000)
    add("bank", [deposit])
    reject_first("payout")
    add("bank", [deposit] * 999)
    return {"duplicate": 999, "unrecorded": 1000, "outstanding": 1}


def timed(export, **arguments):
    began = time.monotonic()
    return call(export, period=NOVEMBER, **arguments), time.monotonic() - began


def work(fill):
    """Says whether accepting was saved, and how long each call took."""
    call("months/start", period=NOVEMBER)
    expected = fill()
    proposals, to_propose = timed("guide/proposed")
    assert collections.Counter(proposal["kind"] for proposal in proposals) == expected

    try:
        _, to_accept = timed("guide/accept", seen=proposals[-1])
    except urllib.error.HTTPError as refusal:
        return False, f"the guide {to_propose:.3f} s, accepting refused: {refusal.read().decode()}"
    assert [made["explanation"] for made in call("months/sheet", period=NOVEMBER)["matches"]] == proposals[-1:]
    return True, f"the guide {to_propose:.3f} s, accepting {to_accept:.3f} s"


refusals = 0
for fill in [many_rejected_pairs, one_rejected_pair, rejected_daily_payouts, rejected_in_january, rejected_huge_payout]:
    with tempfile.TemporaryDirectory() as folder, contextlib.redirect_stdout(io.StringIO()):
        os.environ["DATA"] = folder
        with server():
            is_saved, report = work(fill)
    print(f"{fill.__name__}: {report}")
    refusals += not is_saved
sys.exit(refusals)
