#!/usr/bin/env python3
"""Gives the built server ten years of months with subtotals and thousands of the largest corrections,
renames a whole month's lines, kills it, and checks what it then shows and publishes."""
import contextlib, http.client, json, os, pathlib, re, subprocess, time
from decimal import Decimal

LARGEST = Decimal("999999999999.99")
MONTHS = [f"{year}-{month:02}" for year in range(2014, 2024) for month in range(1, 13)]
LINE_COUNT, CORRECTION_COUNT = 300, 5000

# The last 100 lines are subtotals. The last of all is line 0, and each of the others is the one below
# it, plus one line and minus another.
SUBTOTALS = [dict(line=299, added=[0])] + [
    dict(line=i, added=[i + 1, i - 199], subtracted=[i - 99]) for i in range(200, 299)
]
OLD_NAMES = [f"{i:080}" for i in range(LINE_COUNT)]
NEW_NAMES = [f"{i:é>80}" for i in range(LINE_COUNT)]
PASSWORD = "a-long-test-password"
LOG = pathlib.Path("server.log")


class Client:
    def __init__(self):
        self.connection = http.client.HTTPConnection("127.0.0.1", os.environ["PORT"], timeout=60)
        self.headers = {"Content-Type": "application/json", "Origin": os.environ["URL"].rstrip("/")}

    def call(self, export, **arguments):
        body = json.dumps(arguments, default=float)
        self.connection.request("POST", f"/_calls/{export}", body, self.headers)
        reply = self.connection.getresponse()
        text = reply.read()
        assert reply.status == 200, (export, reply.status, text)
        if cookie := reply.getheader("Set-Cookie"):
            self.headers["Cookie"] = cookie.split(";")[0]
        return json.loads(text, parse_float=Decimal)


def signed_in(name):
    client = Client()
    client.call("account/sign_in", email=f"{name}@example.com", password=PASSWORD)
    return client


def wait_for_log(pattern):
    for _ in range(600):
        if found := re.search(pattern, LOG.read_text()):
            return found
        time.sleep(0.1)
    raise TimeoutError(LOG.read_text())


@contextlib.contextmanager
def running_server():
    settings = dict(os.environ, ADMIN_EMAIL="cleo@example.com", ADMIN_PASSWORD=PASSWORD, SMTP="log")
    server = subprocess.Popen(
        os.environ["PROGRAM"], env=settings, stdout=LOG.open("w"), stderr=subprocess.STDOUT
    )
    try:
        wait_for_log("listening")
        yield
    finally:
        server.kill()
        server.wait()


def invite_bookkeeper(cleo):
    cleo.call("people/invite", name="Bo", email="bo@example.com", role="bookkeeper")
    Client().call("reset/set_password", code=wait_for_log(r"/reset#([\w-]+)")[1], password=PASSWORD)
    return signed_in("bo")


def fill_register(cleo, bo):
    lines = [dict(id=i, name=OLD_NAMES[i], total=LARGEST, tolerance=LARGEST) for i in range(LINE_COUNT)]
    for month in MONTHS:
        cleo.call("months/record", entered=dict(month=month, lines=lines, subtotals=SUBTOTALS))

    found = dict(month=MONTHS[0], line=0, amount=LARGEST, reason="x" * 1000)
    for _ in range(CORRECTION_COUNT):
        number = bo.call("corrections/hand_in", found=found)
        cleo.call("corrections/accept", seen=dict(number=number, revision=1))

    for line, (was, now) in enumerate(zip(OLD_NAMES, NEW_NAMES)):
        cleo.call("months/rename_line", month=MONTHS[0], line=line, change=dict(was=was, now=now))


def check_register(cleo):
    levels = [summary["level"] for summary in cleo.call("months/list")]
    assert levels == ["clean"] * (len(MONTHS) - 1) + ["flagged"]
    assert [it["line_name"] for it in cleo.call("register/all")] == [NEW_NAMES[0]] * CORRECTION_COUNT
    history = cleo.call("history/of_month", month=MONTHS[0])
    assert len(history) == 1 + 2 * CORRECTION_COUNT + LINE_COUNT
    assert {(it["line_name"], it["new_name"]) for it in history[1:-LINE_COUNT]} == {(OLD_NAMES[0], NEW_NAMES[0])}

    preview = cleo.call("editions/preview", month=MONTHS[0])
    cleo.call("editions/reissue", seen=preview["basis"], note="Many mistakes")
    reports = cleo.call("editions/list", month=MONTHS[0])
    assert [[figure["line_name"] for figure in it["figures"]] for it in reports] == [OLD_NAMES, NEW_NAMES]
    for line in [0, *range(200, 300)]:
        totals = [it["figures"][line]["amount"] for it in reports]
        assert totals == [LARGEST, LARGEST * (CORRECTION_COUNT + 1)], (line, totals)


if __name__ == "__main__":
    with running_server():
        controller = signed_in("cleo")
        fill_register(controller, invite_bookkeeper(controller))

    with running_server():
        check_register(signed_in("cleo"))
