#!/usr/bin/env python3
"""Starts the built server on data that was saved before there were marks and points limits. Ann has
sent Bo 850 points against 855 for three sessions in 2099, and he has accepted one and declined
another."""
from support.old_data import old_data
from support.server import running_server, signed_in


def check_nothing_has_changed(shown):
    for name, earlier in shown.items():
        player = signed_in(name)
        assert player.call("units/marked") == []
        assert player.call("inbox/list") == [challenge | {"left_out": []} for challenge in earlier]


def set_limit(admin):
    [saga] = admin.call("systems/list")
    assert saga["details"] == dict(name="Saga", gap=10)
    limited = saga["details"] | dict(points_limit=800)
    impact = admin.call("systems/update_impact", id=saga["id"], details=limited)
    assert (impact["games"], impact["challenges"]) == (1, 1)
    admin.call("systems/update", id=saga["id"], change=dict(was=saga["details"], now=limited), confirmed=impact)


with old_data("data_before_limits.zip") as (folder, shown):
    with running_server(folder):
        check_nothing_has_changed(shown)
        set_limit(signed_in("admin"))

    with running_server(folder):
        assert [challenge["stage"] for challenge in signed_in("bo").call("inbox/list")] == ["lapsed", "lapsed", "declined"]
