// What the battle between two players is, going by the units, marks and game systems that are
// saved. matching.stet picks the units.
import ../share/army { in_system, Unit }
import ../share/game_system { SystemDetails }
import ../share/points_limit { lower, PointsLimit }
import ./challenge { Side }
import ./matching { Army, Battle, Bounds, is_largest }
import ./state { State }

// What a battle in this game system has to keep to, for a player who gives this limit.
pub fn bounds_in(system: SystemDetails, own_limit: PointsLimit?) -> Bounds {
  claim result.gap == system.gap and result.points_limit == lower(own_limit, system.points_limit)

  Bounds { gap: system.gap, points_limit: lower(own_limit, system.points_limit) }
}

pub fn battle_between(
  db: State,
  our_id: Str,
  their_id: Str,
  system_id: Str,
  bounds: Bounds,
) -> Battle? {
  claim is_largest(result, army_of(db, our_id, system_id), army_of(db, their_id, system_id), bounds)

  matching.largest_battle(army_of(db, our_id, system_id), army_of(db, their_id, system_id), bounds)
}

// Whether these two sides are the largest fair battle that their players can make now.
pub fn is_largest_now(db: State, system_id: Str, ours: Side, theirs: Side, bounds: Bounds) -> Bool {
  matching.is_unsurpassed(
    Battle { ours: ours.units, theirs: theirs.units },
    army_of(db, ours.player_id, system_id),
    army_of(db, theirs.player_id, system_id),
    bounds,
  )
}

pub fn army_of(db: State, player_id: Str, system_id: Str) -> Army {
  // The promises below use this function too, so these tie it to the rows themselves.
  claim result.units == packed(db, player_id, system_id)
  claim result.marked == result.units.filter(unit => db.marks.row((player_id, unit.id)) is not none)

  units = in_system(db.units_of(player_id), system_id)
  Army { marked: units.filter(unit => db.is_marked(player_id, unit.id)), units }
}

// ## What a battle promises

// Whether this is the largest fair battle from what two players list under one game system, with
// the gap that it has now, the units that they've marked, and the lower of its limit and this one.
pub spec fn is_largest_between(
  db: State,
  our_id: Str,
  their_id: Str,
  system_id: Str,
  points_limit: PointsLimit?,
  battle: Battle?,
) -> Bool {
  system = db.systems.row(system_id) else return false
  (ours, theirs) = (army_of(db, our_id, system_id), army_of(db, their_id, system_id))
  our_id != their_id and is_largest(battle, ours, theirs, bounds_in(system.details, points_limit))
}

// Nobody is put in a battle without a unit that they've marked, or in one that's larger than the
// sender or the organizers allow. This reads the rows, and doesn't depend on how units are picked.
pub spec fn is_as_asked(
  db: State,
  player_id: Str,
  system_id: Str,
  own_limit: PointsLimit?,
  side: [Unit],
) -> Bool {
  system = db.systems.row(system_id) else return false
  points = side.sum(unit => unit.details.points)
  (if own_limit is some(most) { points <= most })
    and (if system.details.points_limit is some(most) { points <= most })
    and (every unit in packed(db, player_id, system_id) {
      if db.marks.row((player_id, unit.id)) is not none { side.has(unit) }
    })
}

spec fn packed(db: State, player_id: Str, system_id: Str) -> [Unit] {
  collection = db.collections.row(player_id) else return []
  collection.units.filter(unit => unit.details.system_id == system_id)
}
