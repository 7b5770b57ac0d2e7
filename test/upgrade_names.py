#!/usr/bin/env python3
"""Starts the built server on data that was saved before names were checked for invisible characters.
Cy, his Bows and the game system have names that end in U+202E, and the session and the convention
are each named with a lone U+200B. He has a game with Di in 2099 that fields the Bows."""
from support.old_data import old_data
from support.server import running_server, signed_in


def change(details, **fields):
    return dict(was=details, now=details | fields)


def check_challenges(shown):
    for name, earlier in shown.items():
        assert [challenge["stage"] for challenge in earlier] == ["accepted"]
        assert signed_in(name).call("inbox/list") == earlier


def edit_all_but_names(admin, cy):
    [saga], [session] = admin.call("systems/list"), admin.call("sessions/list")
    admin.call("systems/update", id=saga["id"], change=change(saga["details"], gap=20))
    admin.call("sessions/update", id=session["id"], change=change(session["details"], ends="13:00:00"))
    admin.call("convention/update", change=change(admin.call("convention/details"), zone="Europe/Paris"))
    bows = cy.call("units/mine")[1]
    assert bows["details"]["name"] == "Bows\u202e"
    cy.call("units/update", id=bows["id"], change=change(bows["details"], points=125), warned=1)


with old_data("data_with_bad_names.zip") as (folder, shown):
    with running_server(folder):
        check_challenges(shown)
        cy = signed_in("cy")
        cy.call("units/add", details=dict(name="Slings", system_id=shown["cy"][0]["system_id"], points=50))

    with running_server(folder):
        check_challenges(shown)
        cy = signed_in("cy")
        edit_all_but_names(signed_in("admin"), cy)
        assert cy.call("account/rename", change=dict(was="Cy\u2069\u202e", now="Cy")) == "Cy"
