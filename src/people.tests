import test_tabs { open_tab }
import server/scenarios { TestClient, anonymous, checkpoint }
import ./account { mailed_code, signed_in }
import ./fixtures { open_warbands }
import ./main { play }
import ./opponents { Search }
import ./people
import ./reset
import ./roles { Role }
import ./schedule
import ./units

// Returns someone whom the admin has invited, and their account's id.
pub fn invited(name: Str, role: Role = :attendee) -> (TestClient, Text) {
  (admin, since) = (signed_in("admin"), checkpoint())
  admin.send(Server.people.invite(name, "{name}@example.com", role))
  anonymous().send(Server.reset.set_password(mailed_code(name, since), "a-password"))
  (signed_in(name), id_of(admin, name))
}

pub fn id_of(staff: TestClient, name: Str) -> Text {
  everyone = staff.send(Server.people.list())
  copy (everyone.first_where(it => it.email == "{name}@example.com") else panic("not listed")).id
}

test "an admin invites an organizer, demotes them, and disables them" with scenarios, test_tabs {
  play(() => {
    (office, since) = (signed_in("admin").open_tab("/organize/systems"), checkpoint())
    office.click("People")
    office.type("Their name", "ann")
    office.type("Their email", "ann@example.com")
    office.type("Their role", "organizer")
    office.click("Invite")
    anonymous().send(Server.reset.set_password(mailed_code("ann", since), "a-password"))

    ann = signed_in("ann")
    expect ann.send(Server.people.list()).size == 2
    office.click("Manage ann@example.com")
    office.click("Make attendee")
    expect ann.send(Server.people.list()) fails e and e.kind is :forbidden
    office.click("Manage ann@example.com")
    office.click("Disable account")
    office.click("Disable")
    expect ann.send(Server.people.list()) fails e and e.kind is :signed_out
  })
}

test "organizers can't give a role, or change their equals or an admin" with scenarios {
  play(() => {
    ((ann, _), _) = (invited("ann", :organizer), invited("bo", :organizer))
    inviting = Server.people.invite("cy", "cy@example.com", :organizer)
    expect ann.send(inviting) fails e and e.kind is :forbidden
    for person in ann.send(Server.people.list()) {
      expect ann.send(Server.people.set_disabled(person.id, true)) fails e and e.kind is :forbidden
    }
  })
}

test "an admin can disable another, even the first, but not themselves" with scenarios {
  play(() => {
    ((ann, ann_id), first) = (invited("ann", :admin), signed_in("admin"))
    ann.send(Server.people.set_disabled(id_of(ann, "admin"), true))
    expect first.send(Server.people.list()) fails e and e.kind is :signed_out
    expect ann.send(Server.people.set_disabled(ann_id, true)) fails e and e.kind is :forbidden
  })
}

test "someone who is enabled again has their units, but no free session or game" with scenarios {
  play(() => {
    (hall, ann, bo) = open_warbands()
    id = ann.client.send(hall.challenge(ann, bo, hall.morning))
    bo.client.send(bo.acceptance(id))
    for is_disabled in [true, false] {
      hall.admin.send(Server.people.set_disabled(bo.id, is_disabled))
    }

    back = signed_in("bo")
    expect back.send(Server.units.mine()).size == 4
    expect not back.send(Server.schedule.mine()).any(slot => slot.is_free)
    expect ann.client.send(Server.opponents.find(Search {}, 10)).total == 0
    expect ann.sees(id).explanation == "bo is no longer free in this session."

    back.send(Server.schedule.set_free(hall.morning, true))
    found = ann.client.send(Server.opponents.find(Search {}, 10))
    expect found.matches.map(it => (it.ours.sum(), it.theirs.sum())) == [(850, 855)]
    expect ann.sees(id).stage is :lapsed
  })
}
