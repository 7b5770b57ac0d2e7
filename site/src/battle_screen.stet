// The battle that an attendee would fight with one opponent.
import locale
import ../../share/army { Unit }
import ../../src/opponents
import ./layout { Shell }
import ./tabletop { Tabletop }
import ./wording

view BattleScreen(
  system_id: Text,
  opponent_id: Text,
) at "/battle/{system_id}/{opponent_id}" in Shell {
  live offer = await Server.opponents.offer(system_id, opponent_id)

  <title>"Challenge {@offer.opponent}"</title>
  <header>
    <hgroup>
      <h1>"Challenge {@offer.opponent}"</h1>
      <p>"{@offer.system.name} · The largest fair battle that your units can make"</p>
    </hgroup>
  </header>
  if @offer.battle is some(battle) {
    <Tabletop battle={battle} opponent={@offer.opponent} gap={@offer.system.gap}/>
    <div class="reserves muted">
      <p>"You leave out {left_out(@offer.our_units, battle.ours)}."</p>
      <p>"{@offer.opponent} leaves out {left_out(@offer.their_units, battle.theirs)}."</p>
    </div>
  } else {
    <p class="empty">
      "Your units and theirs can't get within {wording.points(@offer.system.gap)} of each other."
    </p>
  }
}

fn left_out(packed: [Unit], fielded: [Unit]) -> Text {
  reserves = packed.filter(unit => not fielded.has(unit))
  if reserves.is_empty() { return "nothing" }
  locale.list(reserves.map(unit => "{unit.details.name} ({wording.points(unit.details.points)})"))
}
