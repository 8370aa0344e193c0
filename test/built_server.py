"""What the scripts share. It has no #! line, so it isn't run as one of them."""
import contextlib, http.cookiejar, json, math, os, subprocess, time, urllib.request, uuid

URL = os.environ["URL"]
FOUNDER = {"email": "founder@example.com", "password": "a-long-password"}
cookies = http.cookiejar.CookieJar()
caller = urllib.request.build_opener(urllib.request.ProxyHandler({}), urllib.request.HTTPCookieProcessor(cookies))


def call(export, **arguments):
    """Calls an export as the page would, and prints how long that took."""
    headers = {"content-type": "application/json", "origin": URL, "idempotency-key": str(uuid.uuid4())}
    request = urllib.request.Request(f"{URL}/_calls/{export}", json.dumps(arguments).encode(), headers)
    began = time.monotonic()
    reply = caller.open(request, timeout=60).read()
    print(f"{export} {arguments.get('period', '')}: {time.monotonic() - began:.2f} s")
    return json.loads(reply or "null")


@contextlib.contextmanager
def server(saved_login=None):
    """Starts the built server, and signs in as its first founder, or else to an account that it has saved."""
    settings = {} if saved_login else {"ADMIN_EMAIL": FOUNDER["email"], "ADMIN_PASSWORD": FOUNDER["password"]}
    process = subprocess.Popen([os.environ["PROGRAM"]], env=os.environ | settings)
    try:
        for _ in range(300):
            with contextlib.suppress(OSError):
                caller.open(f"{URL}/healthz")
                break
            time.sleep(0.1)
        call("account/sign_in", **(saved_login or FOUNDER))
        yield
    finally:
        process.kill()
        process.wait()


def match_by_hand(period, lines, note="", kind="by_hand"):
    """Matches the lines with the correction that balances them, and gives the explanation."""
    correction = round(math.fsum(line["amount"] * (1 if line["side"] == "bank" else -1) for line in lines), 2)
    made = {"kind": kind, "lines": sorted(lines, key=lambda line: line["id"]), "correction": correction}
    call("matching/by_hand", period=period, seen=made, note=note)
    return made
