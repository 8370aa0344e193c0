#!/usr/bin/env python3
"""Starts the built server on data that earlier builds saved."""
import pathlib, shutil, subprocess
from built_server import call, server


def signer(signature):
    return signature["name"], signature["address"]


def server_on(saved=None):
    """With no data named, this starts again on what the last server left."""
    if saved:
        shutil.rmtree("data", ignore_errors=True)
        subprocess.run(["tar", "-xzof", pathlib.Path(__file__).parent / f"data/{saved}.tar.gz"], check=True)
    return server(saved_login={"email": "admin@example.com", "password": "a-long-password"})


# Bea called herself "Founder", accepted two corrections and was disabled. One is an "Entered twice"
# whose original she then deleted, and that build let the founder close the month all the same.
with server_on("before_addresses"):
    sheet = call("months/sheet", period="2026-11")

assert signer(sheet["closed_by"]) == ("Founder", "admin@example.com")
assert [line["description"] for line in sheet["lines"]] == ["ATM WITHDRAWAL", "Okafor Law retainer"]
assert [
    (made["explanation"]["kind"], made["explanation"]["correction"], signer(made["signature"]))
    for made in sheet["matches"]
] == [("duplicate", 2750, ("Founder", "bea@example.com")), ("unrecorded", -900, ("Founder", "bea@example.com"))]

# Each of two sales has a Stripe payout of its own. "Fee or rounding" was rejected for the first.
with server_on("before_processors"):
    call("processors/add", processor={"name": "Stripe", "percent": 2.9, "fixed": 0.3})
    proposals = call("guide/proposed", period="2026-11")

assert [(proposal["kind"], [line["description"] for line in proposal["lines"]]) for proposal in proposals] == [
    ("payout", ["Birchwood, Stripe", "STRIPE PAYOUT"]),
    ("unrecorded", ["STRIPE PAYOUT"]),
    ("outstanding", ["Alder, Stripe"]),
]


def standing(period):
    sheet = call("months/sheet", period=period)
    matches = [" + ".join(line["description"] for line in made["explanation"]["lines"]) for made in sheet["matches"]]
    return sheet["revision"], matches, sheet["summary"]["unexplained"]


# A founder sent back "CHECK 1040" with "Okafor", that build paired them, and November was closed.
with server_on("sent_back_closed"):
    assert standing("2026-11") == (9, ["Pinyon", "Okafor + CHECK 1040", "SERVICE FEE"], 0)

# Here November is open. A check was sent back in May too, and then a person accepted it. In July,
# one was sent back with "Elm", which was then typed again in June, edited, carried and paired.
# The revisions were 6, 8, 8 and 7. A second start changes nothing more.
for saved in ["sent_back_open", None]:
    with server_on(saved):
        assert standing("2026-05") == (6, ["Rent + RENT", "Fir + CHECK 1001"], 0)
        assert standing("2026-06") == (8, ["Elm Street"], 0)
        assert standing("2026-07") == (9, ["RENT + Rent"], 140), standing("2026-07")
        assert standing("2026-11") == (8, ["Pinyon"], 1015)
        assert [line["description"] for line in call("months/sheet", period="2026-12")["lines"]] == ["Pinyon"]
