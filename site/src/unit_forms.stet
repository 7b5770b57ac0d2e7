// The forms that add a unit and edit one.
import editing { Draft }
import ../../share/army { Unit, UnitDetails }
import ../../src/systems { ListedSystem }
import ../../src/units
import ./ask_first { unit_edit }
import ./layout { Field }
import ./parts { FormDialog, SaveOrCancel }
import ./wording

pub view NewUnit(offered: [ListedSystem], likely_system_id: Str, on.close) {
  <FormDialog title="New unit" on.close={on.close()}>
    // allow(unchecked-edit): It adds a unit, and only suggests a game system.
    <form
      on.submit={
        await Server.units.add(form)
        on.close()
      }
    >
      <Field label="Name" name="name" placeholder="Spearmen" required autofocus autocomplete="off"/>
      <label>
        "Game system"
        <select name="system_id" value={likely_system_id}>
          for system in offered { <option value={system.id}>{system.details.name}</option> }
        </select>
      </label>
      <div class="field-pair">
        <Field
          label="Points"
          hint="For the whole unit."
          name="points"
          inputmode="numeric"
          required
        />
        <Field label="Figures" name="figures" inputmode="numeric" value="1" required/>
      </div>
      <SaveOrCancel on.cancel={on.close()}/>
    </form>
  </FormDialog>
}

pub view UnitEditor(unit: Unit, offered: [ListedSystem], challenge_count: Size, on.close) {
  var draft = Draft.of(unit.details)
  live warning = wording.unit_impact(challenge_count)
  live saving = unit_edit(unit, challenge_count)

  <FormDialog title="Edit unit" on.close={on.close()}>
    if not @warning.is_empty() { <p class="alert warning">{@warning}</p> }
    <form
      edits={edit @draft}
      key={unit.id}
      on.submit={
        await @saving.save(form)
        on.close()
      }
    >
      <Field label="Name" value={edit @draft.name} required autofocus autocomplete="off"/>
      <label>
        "Game system"
        <select value={edit @draft.system_id}>
          for system in offered { <option value={system.id}>{system.details.name}</option> }
        </select>
      </label>
      <div class="field-pair">
        <Field
          label="Points"
          hint="For the whole unit."
          value={edit @draft.points}
          inputmode="numeric"
          required
        />
        <Field label="Figures" value={edit @draft.figures} inputmode="numeric" required/>
      </div>
      <SaveOrCancel on.cancel={on.close()}/>
    </form>
  </FormDialog>
}
