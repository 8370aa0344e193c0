#!/usr/bin/env python3
"""Puts months of the largest size through the built server, and then restarts it."""
import itertools, urllib.error
from built_server import call, match_by_hand, server

LINES_A_SIDE = 1000


def add_lines(period, side, cents_of, count=LINES_A_SIDE):
    typed = [
        {"date": f"{period}-{i % 28 + 1:02}", "description": f"{side}{i} {side} ".ljust(200, side[1]),
         "amount": cents_of(i) / 100}
        for i in range(count)
    ]
    call("lines/add", period=period, side=side, typed=typed)


def check_month(period, bank_cents, books_cents, unmatched):
    call("months/start", period=period)
    add_lines(period, "bank", bank_cents)
    add_lines(period, "books", books_cents)
    proposed = [line["id"] for proposal in call("guide/proposed", period=period) for line in proposal["lines"]]
    assert len(proposed) == len(set(proposed)) == unmatched


def carry_through_year(year):
    """Rejects "Entered twice" in a month that's full of entries, and carries them all to December."""
    periods = [f"{year}-{month:02}" for month in range(1, 13)]
    call("months/start", period=periods[0])
    add_lines(periods[0], "books", lambda i: 500 + i // 2, count=2 * LINES_A_SIDE)
    rejected = duplicates(periods[0])[:5]
    for proposal in rejected:
        call("guide/reject", period=periods[0], seen=proposal)
    for period in periods[:-1]:
        match_by_hand(period, call("months/sheet", period=period)["lines"], kind="outstanding")
    return {proposal["lines"][0]["description"] for proposal in rejected}


def words(numbers):
    return " ".join(f"{number:05x}" for number in numbers)


# Each of these gives a part of a month's line number i.
DAYS = {"one": lambda i: 1, "falling": lambda i: 28 - i * 28 // (2 * LINES_A_SIDE)}
AMOUNTS = {"equal": lambda i: 4900, "near": lambda i: 4900 + (i >= LINES_A_SIDE)}
DESCRIPTIONS = {
    "strangers": lambda i: words(range(33 * i, 33 * (i + 1))),
    "namesakes": lambda i: words(range(32 * i, 32 * (i + 1))) + " plan",
    "twins": lambda i: words(range(33)),
}


def check_can_be_worked(period, bank_count, day_of, cents_of, description_of):
    """The server refuses a change that takes it over ten seconds, and takes no other meanwhile."""
    typed = [
        {"date": f"{period}-{day_of(i):02}", "description": description_of(i), "amount": cents_of(i) / 100}
        for i in range(2 * LINES_A_SIDE)
    ]
    call("months/start", period=period)
    call("lines/add", period=period, side="bank", typed=typed[:bank_count])
    call("lines/add", period=period, side="books", typed=typed[bank_count:])
    for decision in ["reject", "accept"]:
        call(f"guide/{decision}", period=period, seen=call("guide/proposed", period=period)[0])


def duplicates(period):
    return [proposal for proposal in call("guide/proposed", period=period) if proposal["kind"] == "duplicate"]


def check_closes_among_duplicates(period, struck):
    """Each entry that's struck out is compared with the rest of a full month, to find its original."""
    def add(descriptions):
        typed = [{"date": f"{period}-01", "description": text, "amount": -49} for text in descriptions]
        call("lines/add", period=period, side="books", typed=typed)

    twin = DESCRIPTIONS["twins"](0)
    call("months/start", period=period)
    add([twin] * (struck + 1))
    for proposal in duplicates(period):
        call("guide/accept", period=period, seen=proposal)
    call("lines/remove", period=period, seen=call("months/sheet", period=period)["lines"][:1])
    add(DESCRIPTIONS["strangers"](i) for i in range(1, 2 * LINES_A_SIDE - struck))
    assert sum("Undo" in obstacle for obstacle in call("review/obstacles", period=period)) == struck

    add([twin])
    match_by_hand(period, call("months/sheet", period=period)["lines"][struck:], kind="outstanding")
    call("review/close", period=period, revision=call("months/sheet", period=period)["revision"])


PROCESSORS = [f"Pay{number}" for number in range(20)]
NET_OF_49 = 4728  # at 2.9% plus $0.30


def fill(period, bank, books):
    """Each line is its day, its description and its cents."""
    call("months/start", period=period)
    for side, lines in [("bank", bank), ("books", books)]:
        typed = [{"date": f"{period}-{day:02}", "description": text.ljust(200, "."), "amount": cents / 100}
                 for day, text, cents in lines]
        call("lines/add", period=period, side=side, typed=typed)


def of_kind(kind, period):
    return [proposal for proposal in call("guide/proposed", period=period) if proposal["kind"] == kind]


def check_found(kind, period, bank, books, count, after_rejecting):
    fill(period, bank, books)
    found = of_kind(kind, period)
    assert len(found) == count, len(found)
    call("guide/reject", period=period, seen=found[0])
    assert len(of_kind(kind, period)) == after_rejecting
    call("guide/accept", period=period, seen=call("guide/proposed", period=period)[0])


def check_payouts_and_splits():
    for name in PROCESSORS:
        call("processors/add", processor={"name": name, "percent": 2.9, "fixed": 0.3})
    side, everyone = range(LINES_A_SIDE), " ".join(PROCESSORS)
    sales = [(1 + i % 14, f"Customer{i}, Pay0", 4900) for i in range(2 * LINES_A_SIDE - 1)]

    # One payout has the whole month, and then each sale has its own.
    check_found("payout", "1960-01", [(15, "PAY0", NET_OF_49 * len(sales))], sales, 1, 0)
    check_found("payout", "1961-01", [(15, f"PAY0 {i}", NET_OF_49) for i in side], sales[:1000], 1000, 1000)

    # Every line names every processor, and nothing adds up.
    fill("1962-01", [(15, everyone, 9_000_001 + i) for i in side], [(1 + i % 14, everyone, 1000 + i) for i in side])
    assert not of_kind("payout", "1962-01")

    # Lines that read the same share a rejection, so one rules out every choice of them.
    check_found("payout", "1963-01", [(2, everyone, 3 * NET_OF_49)] * 1000, [(1, everyone, 4900)] * 1000, 333, 0)
    check_found("payout", "1964-01", [(15, "PAY0", 1000 * NET_OF_49)] * 1000, sales[:1000], 1, 0)
    check_found("split", "1965-01", [(2, "GUSTO", -100)] * 1000, [(1, "Gusto", -300)] * 1000, 333, 0)
    check_found("combined", "1966-01", [(2, "DEPOSIT", 300)] * 1900, [(1, "Sale", 100)] * 100, 33, 0)


def check_carried_together(year, bank, books, next_bank, paired):
    """Carries all of January's entries in one go, and then undoes one."""
    period, following = f"{year}-01", f"{year}-02"
    fill(period, bank, books)
    fill(following, next_bank, [])
    carries = of_kind("outstanding", period)
    assert len(carries) == len(books), len(carries)
    call("guide/carry", period=period, seen={"entries": [carry["lines"][0] for carry in carries]})
    assert [made["explanation"] for made in call("months/sheet", period=period)["matches"]] == carries
    assert len(call("months/sheet", period=following)["matches"]) == paired
    assert not of_kind("outstanding", period)
    call("matching/undo", period=period, seen=carries[0])
    assert len(call("months/sheet", period=following)["lines"]) == len(next_bank) + len(books) - 1


def check_carrying_in_one_go():
    side = range(LINES_A_SIDE)
    sales = [(30 + i % 2, f"Customer{i}, Pay0", 100_000 + i) for i in range(2 * LINES_A_SIDE)]
    check_carried_together(1950, [], sales, [], paired=0)

    # Both months are full. The guide tries every deposit as a payout, and every copy is paired.
    deposits = [(31, "PAY0", 900_000_001 + i) for i in side]
    check_carried_together(1951, deposits, sales[:1000], [(1, "SALE", 100_000 + i) for i in side], paired=1000)


def send_back_by_hand(period, lines):
    call("review/send_back", period=period, seen=match_by_hand(period, lines, "I checked."), note="No.")


def check_sending_back():
    # Each of the app's pairs is compared with what's sent back, and they all stay.
    rest = range(1, LINES_A_SIDE)
    fill("1940-01", [(20, "CHECK", 100)] + [(1, "BANK", 100 + i) for i in rest],
         [(10, "Okafor", 100)] + [(1, "Books", 100 + i) for i in rest])
    send_back_by_hand("1940-01", of_kind("same_amount", "1940-01")[0]["lines"])
    assert len(call("months/sheet", period="1940-01")["matches"]) == len(rest)

    # Lines that read the same share it, so the guide tries every line with every entry.
    fill("1941-01", [(2, "CHECK", -500)] * LINES_A_SIDE, [(1, "Okafor", -500)] * LINES_A_SIDE)
    send_back_by_hand("1941-01", of_kind("same_amount", "1941-01")[0]["lines"])
    assert not of_kind("same_amount", "1941-01")
    call("guide/accept", period="1941-01", seen=call("guide/proposed", period="1941-01")[0])


with server():
    check_month("2020-01", lambda i: 500 + i, lambda i: 500 + i, unmatched=0)

    # The guide has most to do when every line could go with every entry, or when none adds up.
    check_month("2020-02", lambda i: 999, lambda i: 999, unmatched=2000)
    check_month("2020-03", lambda i: 9_000_001 + 2 * i, lambda i: 1000 + 2 * i, unmatched=2000)

    # Each line that's typed again is sought among all those that were deleted.
    call("lines/remove", period="2020-01", seen=call("months/sheet", period="2020-01")["lines"])
    for side in ["bank", "books"]:
        add_lines("2020-01", side, lambda i: 500 + i)

    try:
        add_lines("2020-01", "bank", lambda i: 1, count=1)
        raise AssertionError("a full month took another line")
    except urllib.error.HTTPError as refusal:
        assert b"more than 2,000 lines" in refusal.read()

with server():
    assert [month["unmatched_count"] for month in call("months/list")] == [2000, 2000, 0]
    kept = carry_through_year(2021)

with server():
    struck = {proposal["lines"][0]["description"] for proposal in duplicates("2021-12")}
    assert len(struck) == LINES_A_SIDE - 5 and not struck & kept

    # The guide compares lines by their dates, amounts and names, so this tries each mix of those.
    shapes = itertools.product([0, LINES_A_SIDE], DAYS.values(), AMOUNTS.values(), DESCRIPTIONS.values())
    for year, shape in enumerate(shapes, start=1990):  # a year each, since a carry starts a month
        check_can_be_worked(f"{year}-01", *shape)

    check_closes_among_duplicates("1980-01", struck=200)
    check_payouts_and_splits()
    check_carrying_in_one_go()
    check_sending_back()

with server():
    assert len(call("months/sheet", period="1940-01")["matches"]) == LINES_A_SIDE - 1
