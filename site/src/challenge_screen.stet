// One challenge, as either of its players sees it.
import tab
import ../../src/inbox
import ../../src/messages
import ../../src/news { Glimpse }
import ../../src/suggesting
import ./answer_buttons { AnswerButtons }
import ./conversation { Conversation }
import ./layout { Shell }
import ./message_notice { message_notice }
import ./parts { PlayerName }
import ./stages { StageBadge }
import ./suggestion_form { SuggestionForm }
import ./tabletop { Tabletop }
import ./wording

view ChallengeScreen(id: Text) at "/challenges/{id}" in Shell {
  live challenge = await Server.inbox.one(id)
  live said = await Server.messages.list(id)
  live other_sessions = await Server.suggesting.choices(id)
  live notice = message_notice(@challenge.opponent.name, @said)

  task mark_read {
    run while tab.visible
    restart on @challenge, @said

    if not @challenge.is_unread { return }

    // The messages may be off the screen, so the notice has to be drawn before they count as read.
    @notice.show()
    _ = await Window.next_frame()
    await Server.news.mark_read(id, Glimpse {
      stage: @challenge.stage,
      session: @challenge.session,
      message_count: @said.size,
    })
  }

  <title>"{@challenge.system} with {@challenge.opponent.name}"</title>
  <header>
    <hgroup>
      <h1>"{@challenge.system} with " <PlayerName tag={@challenge.opponent}/></h1>
      <p>"{@challenge.session.name} · {wording.day_and_hours(@challenge.session)}"</p>
    </hgroup>
  </header>
  <div class="card row">
    <StageBadge stage={@challenge.stage}/>
    <p role="status">{@challenge.explanation}</p>
    <AnswerButtons challenge={@challenge}/>
  </div>
  if not @challenge.left_out.is_empty() {
    <p class="alert warning">
      "This battle leaves out {wording.names(@challenge.left_out)}, which you've marked “Must play”."
    </p>
  }
  <Tabletop
    battle={@challenge.battle}
    opponent={@challenge.opponent}
    gap={@challenge.gap}
    points_limit={@challenge.points_limit}
  />
  if @challenge.system_limit is some(limit) {
    <p class="muted">{wording.organizers_limit(@challenge.system, limit)}</p>
  }
  <SuggestionForm challenge={@challenge} choices={@other_sessions}/>
  <Conversation challenge={@challenge} said={@said} on.sight={@notice.saw(value)}/>
}
