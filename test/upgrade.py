#!/usr/bin/env python3
"""Starts the built server on data that was saved before there were player numbers. It has an admin,
ann, bo, cy, who is disabled, and di, who is only invited. Ann has challenged Bo for a session in
2099, and he has written 100 messages about it."""
import tempfile, zipfile
from pathlib import Path
from support.server import joined, running_server, signed_in

NUMBERS = {"Admin": 1, "ann": 2, "bo": 3, "cy": 4, "di": 5}


def numbers():
    return {person["tag"]["name"]: person["tag"]["number"] for person in signed_in("admin").call("people/list")}


with tempfile.TemporaryDirectory() as folder:
    with zipfile.ZipFile(Path(__file__).parent / "support/data_before_numbers.zip") as saved:
        saved.extractall(f"{folder}/data")

    with running_server(folder) as log:
        assert numbers() == NUMBERS
        assert joined("ed", log).call("account/my_number") == 6

    with running_server(folder):
        assert numbers() == NUMBERS | {"ed": 6}
