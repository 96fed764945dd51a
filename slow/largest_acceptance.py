#!/usr/bin/env python3
"""Accepts about the largest proposal that can be made, with the longest notes, and reads it back after a restart.

Usage: slow/largest_acceptance.py PROGRAM [CUTS]
"""
import contextlib, datetime, http.client, json, os, socket, subprocess, sys, tempfile, time
from concurrent.futures import ThreadPoolExecutor

program = sys.argv[1]
weeks = 60
each_week = (int(sys.argv[2]) if len(sys.argv) > 2 else 180_000) // weeks
today = datetime.date.today()
starts = today + datetime.timedelta(14 - today.weekday())
login = {"email": "admin@example.com", "password": "choose-a-long-one"}
cookie = ""
notes = {}  # by shipment id

with socket.create_server(("127.0.0.1", 0)) as free:
    port = free.getsockname()[1]


def connect():
    return contextlib.closing(http.client.HTTPConnection("127.0.0.1", port, timeout=300))


def call_on(connection, export, **arguments):
    global cookie
    # There's no Idempotency-Key, since one account may only use 100,000 a day.
    headers = {"Content-Type": "application/json", "Cookie": cookie}
    connection.request("POST", f"/_calls/{export}", json.dumps(arguments, separators=(",", ":")), headers)
    reply = connection.getresponse()
    body = reply.read()
    assert reply.status == 200, (export, reply.status, body[:300])
    cookie = reply.getheader("set-cookie", cookie).split(";")[0]
    return json.loads(body)


def call(export, **arguments):
    began = time.monotonic()
    with connect() as connection:
        result = call_on(connection, export, **arguments)
    print(f"{export}: {time.monotonic() - began:.2f} s", flush=True)
    return result


@contextlib.contextmanager
def server(data, log):
    settings = {
        "DATA": data, "PORT": str(port), "SMTP": "log",
        "ADMIN_EMAIL": login["email"], "ADMIN_PASSWORD": login["password"],
    }
    with subprocess.Popen([program], env=os.environ | settings, stdout=log, stderr=log) as process:
        try:
            for _ in range(600):
                with contextlib.suppress(ConnectionRefusedError), connect() as connection:
                    connection.connect()
                    break
                time.sleep(0.1)
            yield
        finally:
            process.kill()


@contextlib.contextmanager
def mail_sent(log, count):
    """Waits until the block has brought this many mails, each of which ends with the season's link."""
    with open(log.name, "rb") as reader:
        reader.seek(0, os.SEEK_END)
        yield
        printed, deadline = b"", time.monotonic() + 120
        while printed.count(f"/seasons/{season}\n".encode()) < count:
            assert time.monotonic() < deadline, "the mail wasn't sent"
            time.sleep(0.2)
            printed += reader.read()
    time.sleep(2)  # A mail is printed just before the server saves that it has gone.


def estimate(trays_each):
    return [{"week": week, "trays": trays_each * each_week} for week in range(weeks)]


def fill_week(week):
    arrives = str(starts + datetime.timedelta(7 * week + 14))
    booking = {"arrives": arrives, "sailing_days": 14, "trays": 10}
    with connect() as connection:
        for number in range(each_week):
            details = {"booking": booking, "note": f"{week:02}{number:04}".ljust(200, "🥝")}
            added = call_on(connection, "shipments/add", season_id=season, market_id=market, details=details)
            notes[added] = details["note"]


with tempfile.TemporaryDirectory() as data, tempfile.NamedTemporaryFile("ab") as log:
    with server(data, log):
        call("account/sign_in", **login)
        admin = call("people/list")[0]["id"]
        unmanaged = {"name": "Japan", "sailing_days": 14, "manager_ids": []}
        managed = unmanaged | {"manager_ids": [admin]}
        season = call("seasons/add", name="Gold", starts=str(starts), weeks=weeks)
        market = call("markets/add", details=managed)
        call("estimates/revise", id=season, change={"was": estimate(0), "now": estimate(10)}, reason="")
        with ThreadPoolExecutor(12) as pool:
            list(pool.map(fill_week, range(weeks)))

        # A planner who isn't sent the notes can open a larger plan.
        call("markets/update", id=market, change={"was": managed, "now": unmanaged})
        call("estimates/revise", id=season, change={"was": estimate(10), "now": estimate(5)}, reason="")
        shipments = call("plans/get", id=season)["shipments"]
        cuts = [
            {"shipment_id": it["id"], "market_id": market, "week": it["week"], "trays": 10, "off": 5}
            for it in shipments
        ]
        call("proposals/propose", season_id=season, spared=[], seen=cuts)
        proposal = call("standings/get", season_id=season)["id"]

        # The new manager gets a warning and a request. If the save that follows either had to wait
        # 10 seconds for the acceptance, that would be refused (NOTES.md).
        with mail_sent(log, 2):
            call("markets/update", id=market, change={"was": unmanaged, "now": managed})
        call("answers/accept", season_id=season, market_id=market, seen=proposal)

    with server(data, log):
        lines = call("history/list", before=None)["items"]
        assert [it["note"] for it in lines] == [notes[it["id"]] for it in shipments[::-1][:50]]
        assert call("seasons/list")[0]["supply"]["stock"] == [0] * weeks
