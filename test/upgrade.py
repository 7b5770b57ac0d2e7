#!/usr/bin/env python3
"""Starts the built server on data that was saved before there were player numbers. It has an admin,
ann, bo, cy, who is disabled, and di, who is only invited. Ann has challenged Bo for a session in
2099, and he has written 100 messages about it."""
import tempfile, zipfile
from pathlib import Path
from support.server import joined, running_server, signed_in


def numbers(names):
    return [signed_in(name).call("account/my_number") for name in names]


with tempfile.TemporaryDirectory() as folder:
    with zipfile.ZipFile(Path(__file__).parent / "support/data_before_numbers.zip") as saved:
        saved.extractall(f"{folder}/data")

    with running_server(folder) as log:
        assert numbers(["admin", "ann", "bo"]) == [1, 2, 3]
        assert joined("ed", log).call("account/my_number") == 6

    with running_server(folder):
        assert numbers(["admin", "ann", "bo", "ed"]) == [1, 2, 3, 6]
