#!/usr/bin/env python3
"""Fills the built server with 300 attendees who have ten units each. It checks one player's list
of opponents against a plain search, and then has a crowd accept that player's challenges at once."""
import datetime, json, os, random, re, subprocess, tempfile, time, urllib.error, urllib.request, uuid
from concurrent.futures import ThreadPoolExecutor
from pathlib import Path

URL = os.environ["URL"].rstrip("/")
ATTENDEES, GAP, PASSWORD = 300, 2, "a-long-password"


class Client:
    def __init__(self):
        self.opener = urllib.request.build_opener(urllib.request.HTTPCookieProcessor())

    def call(self, path, **arguments):
        headers = {"content-type": "application/json", "origin": URL, "idempotency-key": str(uuid.uuid4())}
        request = urllib.request.Request(f"{URL}/_calls/{path}", json.dumps(arguments).encode(), headers)
        return json.load(self.opener.open(request, timeout=60))


def eventually(attempt):
    for _ in range(3000):
        try:
            if found := attempt():
                return found
        except OSError:
            pass
        time.sleep(0.02)
    raise TimeoutError("the server didn't get there in a minute")


def join(number, log, system_id, session_id):
    """Signs someone up with the code that the server logs, and returns their client and points."""
    client, email = Client(), f"player{number}@example.com"
    account = dict(name=str(number), email=email, password=PASSWORD)
    client.call("account/join", **account, code=None)
    mail = re.compile(f'to "{email}"' + r".*?mail: +(\w{4}-\w{4}-\w{4})", re.S)
    code = eventually(lambda: mail.search(log.read_text()))[1]
    client.call("account/join", **account, code=code)

    values = random.Random(number).choices(range(40, 400), k=10)
    for points in values:
        client.call("units/add", details=dict(name="Unit", system_id=system_id, points=points, figures=5))
    client.call("schedule/set_free", session_id=session_id, is_free=True)
    return client, values


def totals(values):
    found = {0}
    for points in values:
        found |= {total + points for total in found}
    return found - {0}


def largest(ours, theirs):
    their_totals = totals(theirs)
    fair = [(a, b) for a in totals(ours) for b in range(a - GAP, a + GAP + 1) if b in their_totals]
    return max(fair, key=sum)


def accepts(client):
    [challenge] = client.call("inbox/list")
    try:
        client.call("answering/accept", id=challenge["id"], seen=challenge["session"])
    except urllib.error.HTTPError as refusal:
        assert "no longer free" in json.load(refusal)["message"]
        return False
    return True


def run_convention(log):
    admin = Client()
    admin.call("account/sign_in", email="admin@example.com", password=PASSWORD)
    system_id = admin.call("systems/add", details=dict(name="Saga", gap=GAP))
    day = str(datetime.date.today() + datetime.timedelta(days=7))
    session_id = admin.call("sessions/add", details=dict(name="Day", day=day, starts="09:00", ends="17:00"))
    with ThreadPoolExecutor(4) as pool:
        players = list(pool.map(lambda number: join(number, log, system_id, session_id), range(ATTENDEES)))

    me, my_values = players[0]
    started = time.monotonic()
    matches = me.call("opponents/find", search={}, limit=ATTENDEES)["matches"]
    print(f"Finding {len(matches)} opponents took {(time.monotonic() - started) * 1000:.0f} ms.")
    assert len(matches) == ATTENDEES - 1
    for match in matches:
        expected = largest(my_values, players[int(match["opponent"])][1])
        assert (sum(match["ours"]), sum(match["theirs"])) == expected, match

    for match in matches[:40]:
        pairing = dict(system_id=system_id, opponent_id=match["opponent_id"])
        offer = me.call("opponents/offer", **pairing)
        seen = dict(battle=offer["battle"], session=offer["sessions"][0]["details"])
        me.call("challenging/send", **pairing, seen=seen, session_id=session_id)
    with ThreadPoolExecutor(40) as pool:
        assert sum(pool.map(accepts, [players[int(match["opponent"])][0] for match in matches[:40]])) == 1


with tempfile.TemporaryDirectory() as folder:
    log = Path(folder, "log")
    settings = dict(DATA=f"{folder}/data", ADMIN_EMAIL="admin@example.com", ADMIN_PASSWORD=PASSWORD, SMTP="log")
    server = subprocess.Popen([os.environ["PROGRAM"]], env=os.environ | settings, stdout=log.open("w"), stderr=subprocess.STDOUT)
    try:
        eventually(lambda: urllib.request.urlopen(f"{URL}/healthz"))
        run_convention(log)
    except BaseException:
        print(log.read_text()[-2000:])
        raise
    finally:
        server.terminate()
        server.wait()
