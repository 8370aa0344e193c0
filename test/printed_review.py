#!/usr/bin/env python3
"""Has Chromium print the review on sheets of paper, and reads back the text that it drew."""
import base64, collections, contextlib, itertools, json, math, os, pathlib, re, shutil
import subprocess, sys, time, unicodedata, zlib
from built_server import FOUNDER, URL, call, cookies, match_by_hand, server

CHROMIUM = os.environ.get("CHROME_PATH") or shutil.which("chromium")


@contextlib.contextmanager
def signed_in_tab():
    """Gives a function that sends a command of the DevTools protocol, which uses files 3 and 4."""
    options = ["--headless", "--no-sandbox", "--no-proxy-server", "--remote-debugging-pipe", "--user-data-dir=profile"]
    process = subprocess.Popen(
        ["sh", "-c", 'exec "$@" 3<&0 4>&1 >/dev/null 2>&1', "sh", CHROMIUM, *options],
        stdin=subprocess.PIPE, stdout=subprocess.PIPE, bufsize=0)
    numbers, session, unread = itertools.count(1), {}, b""

    def send(method, **params):
        nonlocal unread
        number = next(numbers)
        process.stdin.write(json.dumps({"id": number, "method": method, "params": params} | session).encode() + b"\0")
        while True:
            while b"\0" not in unread:
                unread += process.stdout.read(1 << 20) or sys.exit("Chromium has stopped")
            message, unread = unread.split(b"\0", 1)
            if (reply := json.loads(message)).get("id") == number:
                return reply["result"]

    try:
        target = send("Target.createTarget", url="about:blank")["targetId"]
        session |= send("Target.attachToTarget", targetId=target, flatten=True)
        for cookie in cookies:
            send("Network.setCookie", name=cookie.name, value=cookie.value, url=URL)
        yield send
    finally:
        process.terminate()
        process.wait()


# Text that's drawn in one go. Its place is in points, from the top left of its sheet.
Run = collections.namedtuple("Run", "sheet x y size text")


def runs_in(pdf):
    """This reads only as much of the format as Chromium uses for text."""
    objects = dict(re.findall(rb"(\d+) 0 obj\n(.*?)\nendobj", pdf, re.S))

    def stream(holder, key):
        body = objects[re.search(key + rb" (\d+) 0 R", holder)[1]]
        return zlib.decompress(body.split(b"stream\n", 1)[1]).decode("latin-1")

    def letters_of(font):
        letters, table = {}, stream(font, b"/ToUnicode").split("endcodespacerange")[1]
        for first, last, text in re.findall(r"^<(\w+)> (?:<(\w+)> )?<(\w+)>$", table, re.M):
            for step in range(int(last or first, 16) - int(first, 16) + 1):
                code = f"{int(first, 16) + step:0{len(first)}X}"
                letters[code] = (int(text, 16) + step).to_bytes(len(text) // 2, "big").decode("utf-16-be")
        return letters

    runs = []
    for sheet, page in enumerate(body for body in objects.values() if body.startswith(b"<</Type /Page\n")):
        fonts = {name.decode(): letters_of(objects[at]) for name, at in re.findall(rb"(/F\d+) (\d+) 0 R", page)}
        frames = [(1, -1, 0, float(re.search(rb"/MediaBox \[0 0 \S+ (\S+)\]", page)[1]))]
        for *values, operator in map(str.split, filter(None, stream(page, b"/Contents").splitlines())):
            across, down, left, top = frames[-1]
            if operator == "q":
                frames.append(frames[-1])
            elif operator == "Q":
                frames.pop()
            elif operator == "Tf":
                letters, size = fonts[values[0]], float(values[1])
            elif operator in ("cm", "Tm"):
                a, _, _, d, x, y = map(float, values)
                if operator == "cm":
                    frames[-1] = (across * a, down * d, left + across * x, top + down * y)
                else:
                    runs.append(Run(sheet, left + across * x, top + down * y, size * across, ""))
            elif operator == "Tj":
                codes = re.findall("." * len(next(iter(letters))), values[-1].strip("<>"))
                runs[-1] = runs[-1]._replace(text=runs[-1].text + "".join(letters[code] for code in codes))
    return runs


def squeezed(text):
    return "".join(unicodedata.normalize("NFKC", text).split())


def check_printout(send, rows, width, height, margin):
    """Each row is a list of what its first column says, and then a list of its other cells."""
    margins = {f"margin{side}": margin for side in ["Top", "Right", "Bottom", "Left"]}
    pdf = send("Page.printToPDF", paperWidth=width, paperHeight=height, **margins)["data"]
    runs = runs_in(base64.b64decode(pdf))
    header = next(run for run in runs if run.text == "What")
    runs = [run for run in runs if (run.sheet, run.y) > (header.sheet, header.y - header.size)]
    for run in runs:
        assert run.x < 72 * (width - margin) and run.size >= 6, f"off the paper, or too small: {run}"

    date_x = next((run.x for run in runs if run.text == "Date"), None) or sys.exit("“Date” is on no sheet")
    first_column = [run for run in runs if run.x < date_x - 1 and run.text != "What"]
    first_column.sort(key=lambda run: (run.sheet, round(run.y), run.x))
    for above, below in itertools.pairwise(first_column):
        assert above.sheet < below.sheet or not 1 < below.y - above.y < above.size, f"{above} is under {below}"

    said = squeezed("".join(run.text for run in first_column))
    others = squeezed("".join(run.text for run in runs if run.x >= date_x - 1))
    assert said == squeezed("".join("".join(what) for what, _ in rows)), "the first column is garbled"
    for cell, count in collections.Counter(cell for _, cells in rows for cell in cells).items():
        assert others.count(squeezed(cell)) >= count, f"“{cell}” is missing"


def dollars(amount, plus=""):
    return f"{'−' if amount < 0 else plus}${abs(amount):,.2f}"


def enter_match(period, bank, books, reason):
    """Enters a statement line and its entries, matches them, and gives the row that's expected."""
    for side, lines in [("bank", [bank]), ("books", books)]:
        typed = [{"date": f"{period}-04", "description": text, "amount": amount} for text, amount in lines]
        call("lines/add", period=period, side=side, typed=typed)
    sheet = call("months/sheet", period=period)
    lines = [line for line in sheet["lines"] if line["id"] in sheet["unmatched_ids"]]
    total = round(math.fsum(amount for _, amount in books), 2)
    correction = round(bank[1] - total, 2)
    match_by_hand(period, lines, reason)
    change = f"Adjust these entries by {dollars(correction, '+')}." if books else f"Add {dollars(correction)} to the books."
    return (
        [" + ".join(text for text, _ in books or [bank]), change, f"“{reason}”"],
        [f"{period}-04", "Matched by hand", "Founder", FOUNDER["email"], dollars(bank[1]), dollars(total), dollars(correction, "+")],
    )


LINK = "Receipt: https://files.example.com/r/" + "0123456789abcdef" * 8
MOST = 9_999_999_999.99
FEES = [((f"FEE {number}", -number), [], "The bank's") for number in range(1, 80)]
MONTHS = {
    "2020-01": [(("ATM", -900), [], LINK), (("w" * 200, -5), [], "W" * 300)],
    # The first row is taller than a sheet, and others follow it.
    "2020-02": [(("STRIPE", 5200), [(f"Customer {i} subscription, Stripe", 49) for i in range(110)], "A foreign card"), *FEES],
    # This has as many lines as a month can, and so the widest sums.
    "2020-03": [(("WIRE", -MOST), [(f"Sale {i}", MOST) for i in range(1999)], LINK)],
}

# A table only draws the rows in view until it's printed, and for its first moment it doesn't hear that.
ROWS_TO_PRINT = """{
    dispatchEvent(new Event("beforeprint"))
    const count = document.querySelectorAll(".row-link").length
    dispatchEvent(new Event("afterprint"))
    count
}"""

if not CHROMIUM:
    pathlib.Path(os.environ["SKIP_FILE"]).write_text("Chromium wasn't found.")
    sys.exit()

with server(), signed_in_tab() as send:
    for period, matches in MONTHS.items():
        call("months/start", period=period)
        rows = [enter_match(period, *match) for match in matches]
        send("Page.navigate", url=f"{URL}/months/{period}/review")
        for _ in range(600):
            if send("Runtime.evaluate", expression=ROWS_TO_PRINT)["result"].get("value") == len(rows):
                break
            time.sleep(0.1)
        for (width, height), margin in itertools.product([(8.5, 11), (8.27, 11.69)], [0.4, 1]):
            print(f"{period}, on {width} by {height} inches with margins of {margin}")
            check_printout(send, rows, width, height, margin)
