// Where organizers name the convention and say what time it keeps.
import calls { Edit }
import editing { Draft }
import form_state
import widgets/combobox { Option, SelectField }
import widgets/toasts
import ../../share/searching
import ../../src/convention { ConventionDetails }
import ./ask_first { save_if_confirmed }
import ./layout { Field, OrganizerDesk }
import ./wording

const max_suggestions = 30

view ConventionScreen() at "/organize/convention" in OrganizerDesk {
  live saved = await Server.convention.details()
  live zones = await Server.convention.zones()
  var draft = Draft.of(@saved)
  var search = ""
  live wanted = searching.Query(@search)
  live matches = @zones.map(zone_option).filter(zone => @wanted.matches(zone.label))

  fn save(change: Edit<ConventionDetails>) {
    zone = form_state.typed(change).zone
    is_saved = await save_if_confirmed(
      "Change the time zone to {zone_option(zone else "").label}?",
      confirmed => { await Server.convention.update(change, confirmed) },
      () => await Server.convention.zone_impact(zone),
      wording.zone_impact,
    )

    if is_saved { toasts.show("Saved.", kind: :success) }
  }

  <title>"Convention"</title>
  <form class="card short-form" edits={edit @draft} key={1} on.submit={await save(form)}>
    <Field label="Convention name" value={edit @draft.name} required/>
    <label>
      "Time zone"
      <SelectField
        value={edit @draft.zone}
        options={@matches[..min(@matches.size, max_suggestions)]}
        saved={@saved.zone.map(zone_option)}
        on.search={@search = value}
      />
    </label>
    <p class="muted">"Type a nearby city. The time zone decides when each session is over."</p>
    <button class="primary">"Save"</button>
  </form>
}

fn zone_option(name: Text) -> Option { Option { value: name, label: name.replace("_", " ") } }
