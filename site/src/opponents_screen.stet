// The first screen, which lists the fair battles that an attendee could fight.
import avatar { Avatar }
import icons { Icon }
import ../../src/convention
import ../../src/opponents { Match, MatchCount, Search }
import ../../src/schedule
import ./balance { Balance }
import ./layout { Shell }
import ./limit_field { is_refused, LimitField, read_limit }
import ./parts { PlayerName }
import ./wording

const matches_per_page: MatchCount = 24

// `limit` isn't points, as it is elsewhere, but it keeps its name because that's in the address.
view OpponentsScreen(
  edit system: Text = "",
  edit session: Text = "",
  edit name: Text = "",
  edit points_limit: Text = "",
  edit limit: MatchCount = matches_per_page,
) at "/" in Shell {
  live hall = await Server.convention.details()
  live slots = await Server.schedule.mine()
  live found = await Server.opponents.find(
    Search { system_id: @system, session_id: @session, name: @name },
    @limit,
    read_limit(@points_limit),
  )

  // A filter whose choice has gone would look empty, and yet match nobody.
  task drop_lost_choices {
    restart on @slots, @found

    if not @slots.any(slot => slot.session.id == @session) { @session = "" }
    if not @found.my_systems.any(mine => mine.id == @system) { @system = "" }
  }

  <title>"Opponents"</title>
  <header>
    <hgroup>
      <h1>"Choose your opponent"</h1>
      <p>
        {@hall.name}
        if @found.total > 0 and not is_refused(@points_limit) {
          " · {@found.total.with_noun("fair battle", "fair battles")}, largest first"
        }
      </p>
    </hgroup>
  </header>
  if @found.my_systems.is_empty() or not @found.has_time {
    <FirstSteps has_units={not @found.my_systems.is_empty()} has_time={@found.has_time}/>
  } else {
    <div class="filters">
      <input
        type="search"
        aria-label="Opponent's name"
        placeholder="Search by name"
        value={edit @name}
      />
      <select aria-label="Game system" value={edit @system}>
        <option value="">"Any game system"</option>
        for mine in @found.my_systems { <option value={mine.id}>{mine.details.name}</option> }
      </select>
      <select aria-label="Session" value={edit @session}>
        <option value="">"Any session"</option>
        for slot in @slots if slot.is_open or slot.session.id == @session key slot.session.id {
          <option value={slot.session.id}>{slot.session.details.name}</option>
        }
      </select>
      <LimitField typed={edit @points_limit}/>
    </div>
    if is_refused(@points_limit) { return }
    if @found.matches.is_empty() {
      <p class="empty">
        "Nobody matches yet. More free sessions or a few small units will widen the field."
        if not @points_limit.is_blank() { " So may a higher limit." }
      </p>
    }
    <ul class="matches">
      for candidate in @found.matches key (candidate.system.id, candidate.opponent_id) {
        <MatchCard candidate={candidate} session_id={@session} points_limit={@points_limit}/>
      }
    </ul>
    if @found.total > @found.matches.size { <ShowMore max_matches={edit @limit}/> }
  }
}

view ShowMore(edit max_matches: MatchCount) {
  <button on.click={@max_matches += matches_per_page}>"Show more"</button>
}

view MatchCard(candidate: Match, session_id: Str, points_limit: Str) {
  live system = candidate.system
  live opponent = candidate.opponent

  <li>
    <a
      class="card match"
      href="/battle/{@system.id}/{candidate.opponent_id}?session={session_id}&points_limit={points_limit}"
      aria-label="Battle player {@opponent.number}, {@opponent.name}, at {@system.details.name}"
    >
      <div class="who">
        <Avatar name={@opponent.name}/>
        <hgroup><h2><PlayerName tag={@opponent}/></h2><p>{@system.details.name}</p></hgroup>
        <Icon name={icons.chevron_right}/>
      </div>
      <Balance ours={candidate.ours} theirs={candidate.theirs}/>
      <small class="muted verdict">
        "{candidate.ours.size.with_noun("unit", "units")} against {candidate.theirs.size} · "
        {wording.difference(candidate.ours.sum(), candidate.theirs.sum())}
      </small>
      <div class="when">
        for i, name in candidate.session_names key i { <span class="badge">{name}</span> }
      </div>
    </a>
  </li>
}

view FirstSteps(has_units: Bool, has_time: Bool) {
  <ol class="matches">
    <Step title="1. List your units" is_done={has_units}>
      <p>"Enter up to ten that you packed. We'll pick the ones that make each match even."</p>
      <a class="button" class.primary={not has_units} href="/units">"Go to my units"</a>
    </Step>
    <Step title="2. Say when you're free" is_done={has_time}>
      <p>"To be matched, you need a free session that isn't over and has no game yet."</p>
      <a class="button" class.primary={has_units} href="/schedule">"Go to my schedule"</a>
    </Step>
    <Step title="3. Send a challenge" is_done={false}>
      <p>"Your opponents will appear here, each with the largest battle you can fairly fight."</p>
    </Step>
  </ol>
}

view Step(title: Str, is_done: Bool, children: view()) {
  <li class="card match">
    <div class="row">
      <h2>{title}</h2>
      if is_done { <span class="badge success end">"Done"</span> }
    </div>
    children()
  </li>
}
