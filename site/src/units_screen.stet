// The units that an attendee packed, under their game systems.
import icons { Icon }
import ../../share/army { max_units, Unit }
import ../../src/inbox
import ../../src/systems { ListedSystem }
import ../../src/units
import ./ask_first { count_challenges, unit_removal }
import ./layout { Shell }
import ./parts { EditButton, RemoveButton }
import ./unit_forms { NewUnit, UnitEditor }
import ./wording

view UnitsScreen() at "/units" in Shell {
  live packed = await Server.units.mine()
  live marked = await Server.units.marked()
  live offered = await Server.systems.list()
  live challenges = await Server.inbox.list()
  var is_adding = false

  <title>"My units"</title>
  <header>
    <hgroup>
      <h1>"My units"</h1>
      <p>
        "{@packed.size} of {max_units} listed. A mix of large and small units makes more matches."
      </p>
    </hgroup>
    <button
      class="primary"
      disabled={@offered.is_empty() or @packed.size >= max_units}
      on.click={@is_adding = true}
    >
      <Icon name={icons.plus}/>"Add a unit"
    </button>
  </header>
  if @offered.is_empty() {
    <p class="empty">"The organizers haven't entered any game systems yet."</p>
  } else if @packed.is_empty() {
    <p class="empty">"What did you pack? Add each unit with its point value."</p>
  }
  <div class="armies">
    for system in @offered {
      listed = army.in_system(@packed, system.id)
      if listed.is_empty() { continue }
      <article class="card army">
        <header class="row">
          <hgroup>
            <h2>{system.details.name}</h2>
            <p>{wording.gap_and_limit(system.details)}</p>
          </hgroup>
          <strong class="end total">{wording.points(army.total_points(listed))}</strong>
        </header>
        <ul class="list">
          for unit in listed {
            <UnitRow
              unit={unit}
              is_marked={@marked.has(unit.id)}
              offered={@offered}
              challenge_count={count_challenges(unit, @challenges)}
            />
          }
        </ul>
      </article>
    }
  </div>
  if @is_adding {
    likely = @packed.last()?.details.system_id else @offered.first()?.id else ""
    <NewUnit offered={@offered} likely_system_id={likely} on.close={@is_adding = false}/>
  }
}

view UnitRow(unit: Unit, is_marked: Bool, offered: [ListedSystem], challenge_count: Size) {
  live name = unit.details.name
  live removal = unit_removal(unit, challenge_count)
  live challenges = challenge_count.with_noun("challenge", "challenges")

  // The box shows the value that's being saved until the server replies.
  live must_play = Server.units.set_must_play.pending_for(unit.id)?.must_play else is_marked
  var is_editing = false

  <li>
    <div>
      {@name}
      <small>
        {wording.figures(unit.details.figures)}
        if challenge_count > 0 { " · In {@challenges}" }
      </small>
      <label class="must-play">
        <input
          type="checkbox"
          aria-label="Must play: {@name}"
          checked={@must_play}
          on.change={Server.units.set_must_play(unit.id, checked)}
        />
        "Must play"
      </label>
    </div>
    <span class="number">{wording.points(unit.details.points)}</span>
    <EditButton subject={@name} on.click={@is_editing = true}/>
    <RemoveButton subject={@name} on.click={@removal.ask()}/>
    if @is_editing {
      <UnitEditor
        unit={unit}
        offered={offered}
        challenge_count={challenge_count}
        on.close={@is_editing = false}
      />
    }
  </li>
}
