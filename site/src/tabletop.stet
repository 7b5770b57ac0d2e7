// A battle as it would be set out, with a tray of figures for each unit.
import icons { Icon }
import ../../share/army { total_points, Unit }
import ../../share/points_limit { PointsLimit }
import ../../src/account { NameTag }
import ../../src/matching { Battle }
import ./parts { PlayerName }
import ./wording

// A horde is drawn with this many, so that its tray stays small.
const max_figures_drawn = 30

pub view Tabletop(
  battle: Battle,
  opponent: NameTag,
  gap: Int,
  points_limit: PointsLimit?,
  marked: [Unit] = [],
) {
  <div class="tabletop">
    <Force class="force ours" units={battle.ours} marked={marked}>"You field"</Force>
    <p class="versus">
      <Icon name={icons.swords}/>
      <strong>{wording.difference(total_points(battle.ours), total_points(battle.theirs))}</strong>
      <small>"{wording.points(gap)} allowed"</small>
      if points_limit is some(limit) { <small>"Limit of {wording.points(limit)}"</small> }
    </p>
    <Force class="force theirs" units={battle.theirs} marked={marked}>
      <PlayerName tag={opponent}/> " fields"
    </Force>
  </div>
}

view Force(units: [Unit], marked: [Unit], children: view(), ...div) {
  <div ...>
    <div class="heading">
      <h2>children()</h2>
      <strong class="total">{wording.points(total_points(units))}</strong>
    </div>
    <ul>
      for unit in units { <Tray unit={unit} must_play={marked.has(unit)}/> }
    </ul>
  </div>
}

view Tray(unit: Unit, must_play: Bool) {
  <li class="tray">
    <strong>{unit.details.name}</strong>
    <small>"{wording.points(unit.details.points)} · {wording.figures(unit.details.figures)}"</small>
    if must_play { <span class="badge primary">"Must play"</span> }
    <div class="figures" aria-hidden="true">
      for _figure in 0..min(unit.details.figures, max_figures_drawn) { <i></i> }
    </div>
  </li>
}
