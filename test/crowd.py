#!/usr/bin/env python3
"""Fills the built server with 300 attendees who have ten units each. It checks one player's list
of opponents against a plain search, has a crowd accept that player's challenges at once, and then
suggest another session at once, and checks the list again with marked units and a points limit."""
import datetime, json, random, tempfile, time, urllib.error
from concurrent.futures import ThreadPoolExecutor
from support.server import joined, running_server, signed_in

ATTENDEES, GAP = 300, 2


def join(number, log, system_id, session_id):
    """Signs someone up with ten units, and returns their client and points."""
    client = joined(str(number), log)
    values = random.Random(number).choices(range(40, 400), k=10)
    for points in values:
        client.call("units/add", details=dict(name="Unit", system_id=system_id, points=points, figures=5))
    client.call("schedule/set_free", session_id=session_id, is_free=True)
    return client, values


def totals(values, marked):
    """The last `marked` units must play."""
    optional = len(values) - marked
    found = {sum(values[optional:])}
    for points in values[:optional]:
        found |= {total + points for total in found}
    return found - {0}


def largest(ours, theirs, marked=0, limit=1_000_000):
    their_totals = totals(theirs, marked)
    fair = [(a, b) for a in totals(ours, marked) for b in range(a - GAP, a + GAP + 1) if b in their_totals]
    return max((pair for pair in fair if max(pair) <= limit), key=sum, default=None)


def check_marks_and_limit(players):
    """Everyone marks their last two units, and the first player asks for 700 points."""
    for client, _ in players:
        for unit in client.call("units/mine")[-2:]:
            client.call("units/set_must_play", id=unit["id"], must_play=True)
    me, my_values = players[0]
    matches = me.call("opponents/find", search={}, limit=ATTENDEES, points_limit=700)["matches"]
    found = {int(match["opponent"]["name"]): (sum(match["ours"]), sum(match["theirs"])) for match in matches}
    assert 0 < len(found) < ATTENDEES - 1
    for number in range(1, ATTENDEES):
        assert found.get(number) == largest(my_values, players[number][1], marked=2, limit=700), number


def accepts(client):
    [challenge] = client.call("inbox/list")
    try:
        client.call("answering/accept", id=challenge["id"], seen=challenge["session"])
    except urllib.error.HTTPError as refusal:
        assert "no longer free" in json.load(refusal)["message"]
        return False
    return True


def challenge_each(me, system_id, matches, session_id):
    for match in matches:
        pairing = dict(system_id=system_id, opponent_id=match["opponent_id"])
        offer = me.call("opponents/offer", **pairing)
        seen = dict(battle=offer["battle"], session=offer["sessions"][0]["details"])
        me.call("challenging/send", **pairing, seen=seen, session_id=session_id)


def suggests(client):
    """Returns the new challenge's id, and the battle as the first one's sender saw it."""
    [challenge] = [it for it in client.call("inbox/list") if it["stage"] == "to_answer"]
    [session] = client.call("suggesting/choices", id=challenge["id"])
    sent_id = client.call("suggesting/send", id=challenge["id"], session_id=session["id"], seen=session["details"])
    return sent_id, dict(ours=challenge["battle"]["theirs"], theirs=challenge["battle"]["ours"])


def run_convention(log):
    admin = signed_in("admin")
    system_id = admin.call("systems/add", details=dict(name="Saga", gap=GAP))
    day = str(datetime.date.today() + datetime.timedelta(days=7))
    session_id = admin.call("sessions/add", details=dict(name="Day", day=day, starts="09:00", ends="17:00"))
    with ThreadPoolExecutor(4) as pool:
        players = list(pool.map(lambda number: join(number, log, system_id, session_id), range(ATTENDEES)))

    # They joined four at a time, after the admin.
    assert sorted(client.call("account/my_number") for client, _ in players) == list(range(2, ATTENDEES + 2))

    me, my_values = players[0]
    started = time.monotonic()
    matches = me.call("opponents/find", search={}, limit=ATTENDEES)["matches"]
    print(f"Finding {len(matches)} opponents took {(time.monotonic() - started) * 1000:.0f} ms.")
    assert len(matches) == ATTENDEES - 1
    for match in matches:
        expected = largest(my_values, players[int(match["opponent"]["name"])][1])
        assert (sum(match["ours"]), sum(match["theirs"])) == expected, match

    crowd = [players[int(match["opponent"]["name"])][0] for match in matches[:40]]
    challenge_each(me, system_id, matches[:40], session_id)
    with ThreadPoolExecutor(40) as pool:
        assert sum(pool.map(accepts, crowd)) == 1

    # Two of them now have a game, so this needs another session.
    session_id = admin.call("sessions/add", details=dict(name="Night", day=day, starts="18:00", ends="22:00"))
    for client, _ in players:
        client.call("schedule/set_free", session_id=session_id, is_free=True)

    challenge_each(me, system_id, matches[:40], session_id)
    session_id = admin.call("sessions/add", details=dict(name="Late", day=day, starts="22:00", ends="23:00"))
    for client in [me] + crowd:
        client.call("schedule/set_free", session_id=session_id, is_free=True)
    with ThreadPoolExecutor(40) as pool:
        expected = dict(pool.map(suggests, crowd))
    assert {it["id"]: it["battle"] for it in me.call("inbox/list") if it["stage"] == "to_answer"} == expected

    check_marks_and_limit(players)


with tempfile.TemporaryDirectory() as folder, running_server(folder) as log:
    run_convention(log)
