// One challenge, as either of its players sees it.
import ../../src/inbox
import ./layout { Shell }
import ./stages { StageBadge }
import ./tabletop { Tabletop }
import ./wording

view ChallengeScreen(id: Text) at "/challenges/{id}" in Shell {
  live challenge = await Server.inbox.one(id)

  <title>"{@challenge.system} with {@challenge.opponent}"</title>
  <header>
    <hgroup>
      <h1>"{@challenge.system} with {@challenge.opponent}"</h1>
      <p>"{@challenge.session.name} · {wording.day_and_hours(@challenge.session)}"</p>
    </hgroup>
  </header>
  <div class="card row standing">
    <StageBadge stage={@challenge.stage}/>
    <p role="status">{@challenge.explanation}</p>
    if stages.group_of(@challenge.stage) is :ended {
      <a class="button end" href="/battle/{@challenge.system_id}/{@challenge.opponent_id}">
        "Set up a new battle"
      </a>
    }
  </div>
  <Tabletop battle={@challenge.battle} opponent={@challenge.opponent} gap={@challenge.gap}/>
}
