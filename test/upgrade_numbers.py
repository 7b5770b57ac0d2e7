#!/usr/bin/env python3
"""Starts the built server on data that was saved before there were player numbers, when two players
shared 100 messages. It has an admin, ann, bo, cy, who is disabled, and di, who is only invited. Ann
has challenged Bo for a session in 2099, and he has written all 100."""
import json, urllib.error
from support.old_data import old_data
from support.server import joined, running_server, signed_in

NUMBERS = {"Admin": 1, "ann": 2, "bo": 3, "cy": 4, "di": 5}


def numbers():
    return {person["tag"]["name"]: person["tag"]["number"] for person in signed_in("admin").call("people/list")}


def check_messages():
    ann, bo = signed_in("ann"), signed_in("bo")
    [challenge] = ann.call("inbox/list")
    try:
        bo.call("messages/send", challenge_id=challenge["id"], text="101")
        raise AssertionError("Bo's next message was saved")
    except urllib.error.HTTPError as refusal:
        assert json.load(refusal)["message"] == "You've used your 50 messages on this challenge."
    ann.call("messages/send", challenge_id=challenge["id"], text="Table 4")
    said = ann.call("messages/list", challenge_id=challenge["id"])
    assert [message["text"] for message in said] == [str(n) for n in range(1, 101)] + ["Table 4"]


with old_data("data_before_numbers.zip") as (folder, _):
    with running_server(folder) as log:
        assert numbers() == NUMBERS
        assert joined("ed", log).call("account/my_number") == 6
        check_messages()

    with running_server(folder):
        assert numbers() == NUMBERS | {"ed": 6}
