// The rules in share/names.stet.
import calls { Edit }
import test_tabs { css }
import unicode
import server/scenarios { anonymous, checkpoint, wait }
import ../share/army { UnitDetails }
import ../share/game_system { SystemDetails }
import ../share/names { is_readable, Name, UserName }
import ./account
import ./convention { ConventionDetails }
import ./fixtures { Hall, open_hall, Player, session, warnings }
import ./main { play }
import ./people
import ./sessions
import ./systems
import ./units

with scenarios

fn chars_in(property: Str) -> List<Char> {
  ranges = unicode.property_ranges(property) else panic("Unicode has that property")
  var found = List<Char>()
  for range in ranges.chunks(2) {
    for code in range[0]..=range[1] { found.push(Char.of(u32(code)) else continue) }
  }

  expect not found.is_empty()
  found
}

test "no character that sets the direction of text or breaks a line gets into a name" {
  for c in chars_in(each("Bidi_Control", "Cc", "Zl", "Zp")) {
    expect ["{c}Cy", "C{c}y", "Cy{c}"].all(name => not is_readable(name))
  }
}

test "no space or invisible character makes a name, alone or with others" {
  for c in chars_in(each("White_Space", "Default_Ignorable_Code_Point", "Cf")) + ['\u{2800}'] {
    expect not is_readable("{c}") and not is_readable(" {c}\u{200B}")
  }
}

// These have variation selectors, a flag's tags, accents, and Khmer's and Mongolian's separators.
expect is_readable(
  each(
    "\u{2694}\u{FE0F}",
    "1\u{FE0F}\u{20E3}",
    "\u{1F3F4}\u{E0067}\u{E0062}\u{E0077}\u{E006C}\u{E0073}\u{E007F}",
    "Rene\u{301}",
    "हिन्दी",
    "សុខ\u{200B}ដារា",
    "\u{182C}\u{1820}\u{1837}\u{180E}\u{1820}",
    "?",
  )
)

// The ways in which a name can be entered.
type Way =
  | join
  | invite
  | rename
  | add_unit
  | edit_unit
  | add_system
  | edit_system
  | add_session
  | edit_session
  | convention

// Cy lists one unit of 300.
fn enter(hall: Hall, cy: Player, way: Way, name: Str) {
  (admin, unit, saga) = (hall.admin, cy.unit(300), hall.saga_details())
  renamed = UnitDetails { ..unit.details, name }
  match way {
    :join => anonymous().send(Server.account.join(name, "di@example.com", "a-password", none))
    :invite => admin.send(Server.people.invite(name, "ed@example.com", :attendee))
    :rename => _ = cy.client.send(Server.account.rename(Edit.of("cy", name)))
    :add_unit => cy.client.send(Server.units.add(renamed))
    :edit_unit => _ = cy.client.send(Server.units.update(unit.id, Edit.of(unit.details, renamed)))
    :add_system => _ = admin.send(Server.systems.add(SystemDetails { name, gap: 0 }))
    :edit_system => _ =
      admin.send(Server.systems.update(hall.saga, Edit.of(saga, SystemDetails { ..saga, name })))
    :add_session => _ = admin.send(Server.sessions.add(session(name, 2, 10, 12)))
    :edit_session => hall.edit_session(hall.morning, session(name, 1, 10, 12))
    :convention => {
      saved = admin.send(Server.convention.details())
      _ = admin.send(Server.convention.update(Edit.of(saved, ConventionDetails { ..saved, name })))
    }
  }
}

const disturbing =
  "That name has a hidden character that could garble the text around it. Try typing it afresh."

const invisible = "Enter a name with something in it that can be seen."

// These aren't UserNames at all, so a person gets that type's message, and anything else `check`'s.
const zero_width = ["\u{200B}", "\u{2060}\u{200B} "]

expect zero_width.all(name => UserName.of(name) is none and Name.of(name) is not none)

test "a name that would garble the page, or can't be seen, is refused however it's entered" {
  play(() => {
    hall = open_hall()
    (cy, since) = (hall.attendee("cy", [300]), checkpoint())
    for (name, reason) in [
      ("Bows\u{202E}", disturbing),
      ("Cy\u{2069}\u{202E}", disturbing),
      ("\u{FE0F}\u{E0020}", invisible),
    ] {
      for way in Way.all {
        expect enter(hall, cy, way, name) fails e and (e.message, e.field) == (reason, some("name"))
      }
    }

    wait(20s)
    expect since.outgoing_calls("MAIL di@example.com").is_empty()
    expect since.outgoing_calls("MAIL ed@example.com").is_empty()
  })
}

test "nothing can be named with a zero-width space, whichever rule refuses it" {
  play(() => {
    hall = open_hall()
    (cy, name) = (hall.attendee("cy", [300]), zero_width[each(0..2)])
    for way in Way.all.filter(it => it is not :join | :invite | :rename) {
      expect enter(hall, cy, way, name) fails e
        and (e.message, e.field) == (invisible, some("name"))
    }

    // A call can't be built from a name that its type refuses, so these are written out.
    fields = `"name":"` + name + `","email":"di@example.com"`
    for reply in [
      anonymous().post("/_calls/account/join", "\{{fields},\"password\":\"a-password\"}"),
      hall.admin.post("/_calls/people/invite", "\{{fields},\"role\":\"attendee\"}"),
      cy.client.post("/_calls/account/rename", `{"change":{"was":"cy","now":"` + name + `"}}`),
    ] {
      expect reply.status() == 400 and reply.contains("Enter a name of up to 100 characters.")
    }
  })
}

test "the account page takes a name of up to 100 characters that isn't blank" with test_tabs {
  play(() => {
    bo = open_hall().attendee("bo", []).client
    tab = bo.open_tab("/account")
    for name in ["a".repeat(101), "\u{200B}"] {
      tab.type("Your name", name)
      tab.click("Change name")
      expect warnings(tab) == ["Enter a name of up to 100 characters."]
    }

    tab.type("Your name", "a".repeat(100))
    tab.click("Change name")
    expect bo.send(Server.account.my_name()) == "a".repeat(100)
  })
}

test "names in Hebrew or Persian, or with emoji, are kept as they're typed" {
  play(() => {
    hall = open_hall()
    cy = hall.attendee("cy", [300])
    name = each("דוד", "علی\u{200C}رضا", "\u{1F409}", "Ann \u{1F469}\u{200D}\u{1F680}")
    for way in Way.all.filter(it => it is not :add_system | :add_session) {
      enter(hall, cy, way, name)
    }

    expect cy.client.send(Server.account.my_name()) == name
    expect cy.client.send(Server.units.mine()).map(unit => unit.details.name) == [name, name]
    expect hall.admin.send(Server.people.list()).count(it => it.tag.name == name) == 2
  })
}

test "a form shows why a name is refused, and takes a corrected one" with test_tabs {
  play(() => {
    hall = open_hall()
    cy = hall.attendee("cy", [300])
    (client, address, opener, field, button) = each(
      (copy cy.client, "/units", "Edit cy 300", "Name", "Save"),
      (copy cy.client, "/account", "", "Your name", "Change name"),
      (copy hall.admin, "/organize/systems", "Edit Saga", "Name", "Save"),
      (copy hall.admin, "/organize/sessions", "Edit Morning", "Name", "Save"),
      (copy hall.admin, "/organize/convention", "", "Convention name", "Save"),
    )
    tab = client.open_tab(address)
    if not opener.is_empty() { tab.click(opener) }
    tab.type(field, "Bows\u{202E}")
    tab.click(button)

    // A form that edits a single text has no field names, so the reason is at its end, with a
    // label.
    expect warnings(tab)
      == [if address == "/account" { "Name: {disturbing}" } else { Text(disturbing) }]

    wait(1s)
    tab.type(field, "Bows")
    tab.click(button)
    expect warnings(tab) == [] and tab.count(css("dialog")) == 0
  })
}
