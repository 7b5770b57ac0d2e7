// The forms that add a unit and edit one.
import calls { Edit }
import editing { Draft }
import ../../share/army { Unit, UnitDetails }
import ../../share/confirming { unconfirmed }
import ../../src/inbox { ShownChallenge }
import ../../src/systems { ListedSystem }
import ../../src/units
import ./layout { Field }
import ./parts { FormDialog, SaveOrCancel }
import ./stages
import ./wording

// How many of these would lapse if the unit were edited or removed.
pub fn count_challenges(unit: Unit, challenges: [ShownChallenge]) -> Size {
  challenges.count(it => stages.is_live(it.stage) and it.battle.ours.has(unit))
}

pub view NewUnit(offered: [ListedSystem], likely_system_id: Str, on.close) {
  <FormDialog title="New unit" on.close={on.close()}>
    // allow(unchecked-edit): It adds a unit, and only suggests a game system.
    <form
      on.submit={
        await Server.units.add(form)
        on.close()
      }
    >
      <Field label="Name" name="name" placeholder="Spearmen" required autofocus autocomplete="off"/>
      <label>
        "Game system"
        <select name="system_id" value={likely_system_id}>
          for system in offered { <option value={system.id}>{system.details.name}</option> }
        </select>
      </label>
      <div class="field-pair">
        <Field
          label="Points"
          hint="For the whole unit."
          name="points"
          inputmode="numeric"
          required
        />
        <Field label="Figures" name="figures" inputmode="numeric" value="1" required/>
      </div>
      <SaveOrCancel on.cancel={on.close()}/>
    </form>
  </FormDialog>
}

pub view UnitEditor(unit: Unit, offered: [ListedSystem], challenge_count: Size, on.close) {
  var draft = Draft.of(unit.details)
  live warning = wording.unit_impact(challenge_count)

  // The warning may grow an instant before Save is pressed. So a higher count only counts as seen
  // once it has stopped a press.
  var warned = challenge_count

  task follow_down {
    restart on challenge_count

    @warned = min(@warned, challenge_count)
  }

  fn save(change: Edit<UnitDetails>) {
    await Server.units.update(unit.id, change, @warned) catch refusal {
      if refusal.code != unconfirmed { fail refusal }
      @warned = count_challenges(unit, await Server.inbox.list())
      fail calls.invalid(
        "Things have changed, so nothing was saved. {wording.unit_impact(@warned)} Press Save again to go ahead."
      )
    }

    on.close()
  }

  <FormDialog title="Edit unit" on.close={on.close()}>
    if not @warning.is_empty() { <p class="alert warning">{@warning}</p> }
    <form edits={edit @draft} key={unit.id} on.submit={await save(form)}>
      <Field label="Name" value={edit @draft.name} required autofocus autocomplete="off"/>
      <label>
        "Game system"
        <select value={edit @draft.system_id}>
          for system in offered { <option value={system.id}>{system.details.name}</option> }
        </select>
      </label>
      <div class="field-pair">
        <Field
          label="Points"
          hint="For the whole unit."
          value={edit @draft.points}
          inputmode="numeric"
          required
        />
        <Field label="Figures" value={edit @draft.figures} inputmode="numeric" required/>
      </div>
      <SaveOrCancel on.cancel={on.close()}/>
    </form>
  </FormDialog>
}
