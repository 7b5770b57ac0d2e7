// Where organizers name the convention and say what time it keeps.
import editing { Draft }
import text_search
import widgets/combobox { Option, SelectField }
import widgets/toasts
import ../../src/convention
import ./layout { Field, OrganizerDesk }

const max_suggestions = 30

view ConventionScreen() at "/organize/convention" in OrganizerDesk {
  live saved = await Server.convention.details()
  live zones = await Server.convention.zones()
  var draft = Draft.of(@saved)
  var search = ""
  live matches = @zones.map(zone_option).filter(zone => text_search.contains(zone.label, @search))

  <title>"Convention"</title>
  <form
    class="card short-form"
    edits={edit @draft}
    key={1}
    on.submit={
      await Server.convention.update(form)
      toasts.show("Saved.", kind: :success)
    }
  >
    <Field label="Convention name" value={edit @draft.name} required/>
    <label>
      "Time zone"
      <SelectField
        value={edit @draft.zone}
        options={@matches[..min(@matches.size, max_suggestions)]}
        saved={@saved.zone.map(zone_option)}
        on.search={@search = value}
      />
    </label>
    <p class="muted">"Type a nearby city. The time zone decides when each session is over."</p>
    <button class="primary">"Save"</button>
  </form>
}

fn zone_option(name: Text) -> Option { Option { value: name, label: name.replace("_", " ") } }
