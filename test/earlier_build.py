#!/usr/bin/env python3
"""Starts the built server on data that earlier builds saved."""
import contextlib, http.cookiejar, json, os, pathlib, shutil, subprocess, time, urllib.request, uuid

URL = os.environ["URL"]
browser = urllib.request.build_opener(
    urllib.request.ProxyHandler({}), urllib.request.HTTPCookieProcessor(http.cookiejar.CookieJar()))


def call(export, **arguments):
    headers = {"content-type": "application/json", "origin": URL, "idempotency-key": str(uuid.uuid4())}
    request = urllib.request.Request(f"{URL}/_calls/{export}", json.dumps(arguments).encode(), headers)
    return json.loads(browser.open(request, timeout=60).read() or "null")


def signer(signature):
    return signature["name"], signature["address"]


@contextlib.contextmanager
def server(saved=None):
    """With no data named, this starts again on what the last server left."""
    if saved:
        shutil.rmtree("data", ignore_errors=True)
        subprocess.run(["tar", "-xzof", pathlib.Path(__file__).parent / f"data/{saved}.tar.gz"], check=True)
    process = subprocess.Popen([os.environ["PROGRAM"]])
    try:
        for _ in range(300):
            with contextlib.suppress(OSError):
                browser.open(f"{URL}/healthz")
                break
            time.sleep(0.1)
        call("account/sign_in", email="admin@example.com", password="a-long-password")
        yield
    finally:
        process.kill()
        process.wait()


# Bea called herself "Founder", accepted two corrections and was disabled. One is an "Entered twice"
# whose original she then deleted, and that build let the founder close the month all the same.
with server("before_addresses"):
    sheet = call("months/sheet", period="2026-11")

assert signer(sheet["closed_by"]) == ("Founder", "admin@example.com")
assert [line["description"] for line in sheet["lines"]] == ["ATM WITHDRAWAL", "Okafor Law retainer"]
assert [
    (made["explanation"]["kind"], made["explanation"]["correction"], signer(made["signature"]))
    for made in sheet["matches"]
] == [("duplicate", 2750, ("Founder", "bea@example.com")), ("unrecorded", -900, ("Founder", "bea@example.com"))]

# Each of two sales has a Stripe payout of its own. "Fee or rounding" was rejected for the first.
with server("before_processors"):
    call("processors/add", processor={"name": "Stripe", "percent": 2.9, "fixed": 0.3})
    proposals = call("guide/proposed", period="2026-11")

assert [(proposal["kind"], [line["description"] for line in proposal["lines"]]) for proposal in proposals] == [
    ("payout", ["Birchwood, Stripe", "STRIPE PAYOUT"]),
    ("unrecorded", ["STRIPE PAYOUT"]),
    ("outstanding", ["Alder, Stripe"]),
]


def standing(period):
    sheet = call("months/sheet", period=period)
    matches = [" + ".join(line["description"] for line in made["explanation"]["lines"]) for made in sheet["matches"]]
    return sheet["revision"], matches, sheet["summary"]["unexplained"]


# A founder sent back "CHECK 1040" with "Okafor", that build paired them, and November was closed.
with server("sent_back_closed"):
    assert standing("2026-11") == (9, ["Pinyon", "Okafor + CHECK 1040", "SERVICE FEE"], 0)

# Here November is open. A check was sent back in May too, and then a person accepted it. In July,
# one was sent back with "Elm", which was then typed again in June, edited, carried and paired.
# The revisions were 6, 8, 8 and 7. A second start changes nothing more.
for saved in ["sent_back_open", None]:
    with server(saved):
        assert standing("2026-05") == (6, ["Rent + RENT", "Fir + CHECK 1001"], 0)
        assert standing("2026-06") == (8, ["Elm Street"], 0)
        assert standing("2026-07") == (9, ["RENT + Rent"], 140), standing("2026-07")
        assert standing("2026-11") == (8, ["Pinyon"], 1015)
        assert [line["description"] for line in call("months/sheet", period="2026-12")["lines"]] == ["Pinyon"]
