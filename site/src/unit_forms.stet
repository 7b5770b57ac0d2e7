// The forms that add a unit and edit one.
import editing { Draft }
import ../../share/army { Unit, UnitDetails }
import ../../src/systems { ListedSystem }
import ../../src/units
import ./ask_first { unit_edit }
import ./layout { Field }
import ./parts { FormDialog, SaveOrCancel }
import ./wording

pub view NewUnit(offered: [ListedSystem], likely_system_id: Str, on.close) {
  var draft = Draft<UnitDetails>.blank()

  // The game system is a named field, and not the draft's, so that it follows `likely_system_id`
  // until the player picks one. A draft's would stop following as soon as they typed anything.
  fn add(typed: UnitDetails, system_id: Text) {
    await Server.units.add(UnitDetails { ..typed, system_id })
    on.close()
  }

  <FormDialog title="New unit" on.close={on.close()}>
    <form edits={edit @draft} key={1} on.submit={await add(form)}>
      <UnitFields draft={edit @draft} example_name="Spearmen">
        <SystemField offered={offered} name="system_id" value={likely_system_id}/>
      </UnitFields>
      <SaveOrCancel on.cancel={on.close()}/>
    </form>
  </FormDialog>
}

pub view UnitEditor(unit: Unit, offered: [ListedSystem], challenge_count: Size, on.close) {
  var draft = Draft.of(unit.details)
  live warning = wording.unit_impact(challenge_count)
  live saving = unit_edit(unit, challenge_count)

  <FormDialog title="Edit unit" on.close={on.close()}>
    if not @warning.is_empty() { <p class="alert warning">{@warning}</p> }
    <form
      edits={edit @draft}
      key={unit.id}
      on.submit={
        await @saving.save(form)
        on.close()
      }
    >
      <UnitFields draft={edit @draft}>
        <SystemField offered={offered} value={edit @draft.system_id}/>
      </UnitFields>
      <SaveOrCancel on.cancel={on.close()}/>
    </form>
  </FormDialog>
}

// `children` is the field for its game system.
view UnitFields(edit draft: Draft<UnitDetails>, example_name: Str? = none, children: view()) {
  <Field
    label="Name"
    placeholder={example_name}
    value={edit @draft.name}
    required
    autofocus
    autocomplete="off"
  />
  children()
  <div class="field-pair">
    <Field
      label="Points"
      hint="For the whole unit."
      value={edit @draft.points}
      inputmode="numeric"
      required
    />
    <Field label="Figures" value={edit @draft.figures} inputmode="numeric" required/>
  </div>
}

view SystemField(offered: [ListedSystem], ...select) {
  <label>
    "Game system"
    <select ...>
      for system in offered { <option value={system.id}>{system.details.name}</option> }
    </select>
  </label>
}
