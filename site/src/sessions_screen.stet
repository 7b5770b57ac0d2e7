// Where organizers enter the sessions.
import calls
import editing { Draft }
import icons { Icon }
import widgets/dialog
import ../../share/timetable { SessionDetails }
import ../../src/convention
import ../../src/sessions { ListedSession }
import ./layout { Field, OrganizerDesk }
import ./parts { EditButton, FormDialog, RemoveButton, SaveOrCancel }
import ./wording

view SessionsScreen() at "/organize/sessions" in OrganizerDesk {
  live listed = await Server.sessions.list()
  live hall = await Server.convention.details()
  var is_adding = false

  <title>"Sessions"</title>
  <header>
    <hgroup>
      <h2>"Sessions"</h2>
      <p>
        "Each attendee can play one game in each. Times are in "
        <a href="/organize/convention">{@hall.zone else ""}</a>
        "."
      </p>
    </hgroup>
    <button class="primary" on.click={@is_adding = true}>
      <Icon name={icons.plus}/>"Add a session"
    </button>
  </header>
  if @listed.is_empty() {
    <p class="empty">"Nobody can say when they're free until there's a session."</p>
  } else {
    <ul class="list card">
      for session in @listed { <SessionRow session={session}/> }
    </ul>
  }
  if @is_adding { <NewSession on.close={@is_adding = false}/> }
}

view SessionRow(session: ListedSession) {
  live name = session.details.name
  live decision = calls.deciding_on(session)
  var is_editing = false

  action remove() {
    skip if running

    detail = "Every challenge and game in it will lapse."
    if await dialog.confirm("Remove {@name}?", detail, accept: "Remove", is_destructive: true) {
      await Server.sessions.cancel(@decision.seen)
    }
  }

  <li>
    <div><strong>{@name}</strong><small>{wording.day_and_hours(session.details)}</small></div>
    if session.is_over {
      <span class="badge">"Over"</span>
    } else {
      <EditButton subject={@name} on.click={@is_editing = true}/>
      <RemoveButton subject={@name} on.click={remove()}/>
    }
    if @is_editing {
      <SessionEditor session={session} on.close={@is_editing = false}/>
    }
  </li>
}

view NewSession(on.close) {
  var draft = Draft<SessionDetails>.blank()

  <FormDialog title="New session" on.close={on.close()}>
    <form
      edits={edit @draft}
      key={1}
      on.submit={
        _ = await Server.sessions.add(form)
        on.close()
      }
    >
      <SessionFields draft={edit @draft}/>
      <SaveOrCancel on.cancel={on.close()}/>
    </form>
  </FormDialog>
}

view SessionEditor(session: ListedSession, on.close) {
  var draft = Draft.of(session.details)

  <FormDialog title="Edit session" on.close={on.close()}>
    <form
      edits={edit @draft}
      key={session.id}
      on.submit={
        await Server.sessions.update(session.id, form)
        on.close()
      }
    >
      <SessionFields draft={edit @draft}/>
      <p class="muted">"Its challenges and games move with it."</p>
      <SaveOrCancel on.cancel={on.close()}/>
    </form>
  </FormDialog>
}

view SessionFields(edit draft: Draft<SessionDetails>) {
  <Field label="Name" placeholder="Saturday morning" value={edit @draft.name} required autofocus/>
  <Field label="Day" type="date" value={edit @draft.day} required/>
  <div class="field-pair">
    <Field label="Starts" type="time" value={edit @draft.starts} required/>
    <Field label="Ends" type="time" value={edit @draft.ends} required/>
  </div>
}
