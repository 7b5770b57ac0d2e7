// Where organizers enter the game systems, and the gap and the points limit that each allows.
import calls { Edit }
import editing { Draft }
import form_state
import icons { Icon }
import widgets/dialog
import ../../share/game_system { SystemDetails }
import ../../src/systems { ListedSystem }
import ./ask_first { save_if_confirmed }
import ./layout { Field, OrganizerDesk }
import ./parts { EditButton, FormDialog, RemoveButton, SaveOrCancel }
import ./wording

view SystemsScreen() at "/organize/systems" in OrganizerDesk {
  live listed = await Server.systems.list()
  var is_adding = false

  <title>"Game systems"</title>
  <header>
    <hgroup>
      <h2>"Game systems"</h2>
      <p>"Attendees list their units under these, and are matched within each one's gap."</p>
    </hgroup>
    <button class="primary" on.click={@is_adding = true}>
      <Icon name={icons.plus}/>"Add a game system"
    </button>
  </header>
  if @listed.is_empty() {
    <p class="empty">"Nobody can list a unit until there's a game system."</p>
  } else {
    <ul class="list card">
      for system in @listed { <SystemRow system={system}/> }
    </ul>
  }
  if @is_adding { <NewSystem on.close={@is_adding = false}/> }
}

view SystemRow(system: ListedSystem) {
  live name = system.details.name
  live decision = calls.deciding_on(system)
  var is_editing = false

  <li>
    <div><strong>{@name}</strong><small>{wording.gap_and_limit(system.details)}</small></div>
    <EditButton subject={@name} on.click={@is_editing = true}/>
    <RemoveButton
      subject={@name}
      on.click={
        if await dialog.confirm("Remove {@name}?", accept: "Remove", is_destructive: true) {
          await Server.systems.remove(@decision.seen)
        }
      }
    />
    if @is_editing {
      <SystemEditor system={system} on.close={@is_editing = false}/>
    }
  </li>
}

view NewSystem(on.close) {
  var draft = Draft<SystemDetails>.blank()

  <FormDialog title="New game system" on.close={on.close()}>
    <form
      edits={edit @draft}
      key={1}
      on.submit={
        _ = await Server.systems.add(form)
        on.close()
      }
    >
      <SystemFields draft={edit @draft}/>
      <SaveOrCancel on.cancel={on.close()}/>
    </form>
  </FormDialog>
}

view SystemEditor(system: ListedSystem, on.close) {
  var draft = Draft.of(system.details)
  var is_saved = false

  fn save(change: Edit<SystemDetails>) {
    typed = form_state.typed(change)
    @is_saved = await save_if_confirmed(
      question(system.details, typed),
      confirmed => { await Server.systems.update(system.id, change, confirmed) },
      () => await Server.systems.update_impact(system.id, typed),
      wording.system_impact,
    )
  }

  // The server refuses the first try of a change that needs confirming. If the form went before
  // that press had ended, the page would warn that the text wasn't saved, though a later try saved
  // it.
  task close {
    run while @is_saved

    await sleep(0s)
    on.close()
  }

  <FormDialog title="Edit game system" on.close={on.close()}>
    <form edits={edit @draft} key={system.id} on.submit={await save(form)}>
      <SystemFields draft={edit @draft}/>
      <SaveOrCancel on.cancel={on.close()}/>
    </form>
  </FormDialog>
}

fn question(saved: SystemDetails, typed: SystemDetails) -> Text {
  gap = "the gap to {wording.points(typed.gap)}"
  if typed.points_limit == saved.points_limit { return "Change {gap}?" }
  limit = "the points limit to {typed.points_limit.map(most => wording.points(most)) else "none"}"
  if typed.gap == saved.gap { "Change {limit}?" } else { "Change {gap} and {limit}?" }
}

view SystemFields(edit draft: Draft<SystemDetails>) {
  <Field label="Name" value={edit @draft.name} required autofocus/>
  <Field
    label="Allowed point gap"
    hint="The most that two sides' totals may differ by. About 5% of a usual army works well."
    inputmode="numeric"
    value={edit @draft.gap}
    required
  />
  <Field
    label="Points limit"
    hint="The most that either side may field. Leave it empty for none."
    inputmode="numeric"
    value={edit @draft.points_limit}
  />
}
