// The battle that an attendee would fight with one opponent, and the form that challenges them.
import calls
import locale
import router
import ../../share/army { total_points, Unit }
import ../../share/points_limit { PointsLimit }
import ../../src/challenging { Proposal }
import ../../src/inbox
import ../../src/matching { Battle }
import ../../src/opponents { Offer }
import ../../src/sessions { ListedSession }
import ./challenges_screen { ChallengeList }
import ./layout { Shell }
import ./limit_field { is_refused, LimitField, read_limit }
import ./parts { PlayerName }
import ./session_choices { SessionChoices }
import ./stages
import ./tabletop { Tabletop }
import ./wording

// `session` is the one that the person was searching in, if any.
view BattleScreen(
  system_id: Text,
  opponent_id: Text,
  session: Text = "",
  edit points_limit: Text = "",
) at "/battle/{system_id}/{opponent_id}" in Shell {
  live offer = await Server.opponents.offer(system_id, opponent_id, read_limit(@points_limit))
  live challenges = await Server.inbox.list()
  live arranged =
    @challenges.filter(it => it.opponent_id == opponent_id and stages.is_live(it.stage))

  // The form comes and goes as a limit is typed, so the session that they chose is kept here.
  var wanted_id = session

  <title>"Challenge {@offer.opponent.name}"</title>
  <header>
    <hgroup>
      <h1>"Challenge " <PlayerName tag={@offer.opponent}/></h1>
      <p>"{@offer.system.name} · The largest fair battle that your units can make"</p>
    </hgroup>
  </header>
  <LimitField typed={edit @points_limit}/>
  if @offer.system.points_limit is some(limit) {
    <p class="muted">
      "{wording.organizers_limit(@offer.system.name, limit)} If you give one too, the lower applies."
    </p>
  }
  if is_refused(@points_limit) {
    <p class="empty">"Correct the limit, or clear it, to see the battle."</p>
  } else if @offer.battle is some(battle) {
    <Tabletop
      battle={battle}
      opponent={@offer.opponent}
      gap={@offer.system.gap}
      points_limit={@offer.points_limit}
      marked={@offer.our_marked + @offer.their_marked}
    />
    <div class="reserves muted">
      <p>"You leave out {left_out(@offer.our_units, battle.ours)}."</p>
      <p>
        <PlayerName tag={@offer.opponent}/>
        " leaves out {left_out(@offer.their_units, battle.theirs)}."
      </p>
    </div>
    if @offer.sessions.is_empty() {
      <p class="alert warning">"There's no session left in which you're both free."</p>
    } else {
      <SendForm
        system_id={system_id}
        opponent_id={opponent_id}
        battle={battle}
        choices={@offer.sessions}
        points_limit={read_limit(@points_limit)}
        wanted_id={edit @wanted_id}
      />
    }
  } else {
    <p class="empty">{why_no_battle(@offer)}</p>
  }
  if not @arranged.is_empty() {
    <h2>"Already between you"</h2>
    <ChallengeList challenges={@arranged}/>
  }
}

view SendForm(
  system_id: Str,
  opponent_id: Str,
  battle: Battle,
  choices: [ListedSession],
  points_limit: PointsLimit?,
  edit wanted_id: Text,
) {
  var chosen_id = Text(if choices is [only] { only.id[..] } else { @wanted_id[..] })
  live chosen = choices.first_where(choice => choice.id == @chosen_id)?.details
  live decision = calls.deciding_on(Proposal { battle, session: @chosen })

  action send() {
    skip if running

    if @chosen is none { fail calls.invalid("Choose a session first.") }
    id = await Server.challenging.send(
      system_id, opponent_id, @decision.seen, @chosen_id, points_limit,
    )
    router.push("/challenges/{id}")
  }

  <form class="card" on.submit={send()}>
    <SessionChoices
      legend="When will you play?"
      choices={choices}
      chosen_id={@chosen_id}
      on.choose={
        @chosen_id = value
        @wanted_id = value
      }
    />
    <button class="primary">"Send challenge"</button>
  </form>
}

fn why_no_battle(offer: Offer) -> Text {
  sides = [("Your", offer.our_marked[..]), ("Their", offer.their_marked[..])]
  var text =
    "Your units and theirs can't get within {wording.points(offer.system.gap)} of each other"
  if offer.points_limit is some(limit) {
    for (whose, marked) in sides {
      if total_points(marked) > limit {
        total = wording.points(total_points(marked))
        return "{whose} marked units come to {total}, which is over the limit of {wording.points(limit)}."
      }
    }

    text.add(" with a limit of {wording.points(limit)}")
  }

  text.add(".")
  for (whose, marked) in sides {
    if not marked.is_empty() { text.add(" {whose} {wording.names(marked)} must play.") }
  }

  text
}

fn left_out(packed: [Unit], fielded: [Unit]) -> Text {
  reserves = packed.filter(unit => not fielded.has(unit))
  if reserves.is_empty() { return "nothing" }
  locale.list(reserves.map(unit => "{unit.details.name} ({wording.points(unit.details.points)})"))
}
