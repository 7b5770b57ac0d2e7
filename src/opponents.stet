// Finds an attendee's possible opponents, and shows the battle that they'd fight with each.
// battles.stet says which battle that is.
import server/backend { Now, User }
import ../share/army { in_system, Unit }
import ../share/game_system { SystemDetails }
import ../share/points_limit { PointsLimit }
import ../share/searching
import ./access
import ./account { NameTag }
import ./battles { army_of, battle_between, bounds_in, is_as_asked, is_largest_between }
import ./matching { are_best_totals, Battle }
import ./schedule { open_sessions, shared_sessions }
import ./sessions { ListedSession }
import ./state { State }
import ./systems { ListedSystem }

// A filter that's left empty lets everyone through.
pub data Search { system_id: Text = "", session_id: Text = "", name: Text = "" }

// One opponent in one game system. Each side is given as the points of its units.
pub data Match {
  opponent_id: Text,
  opponent: NameTag,
  system: ListedSystem,
  ours: List<Int>,
  theirs: List<Int>,
  session_names: List<Text>,
}

// `matches` has the largest battles, and `total` counts them all.
pub data Found { matches: List<Match>, total: Int, has_time: Bool, my_systems: List<ListedSystem> }

pub type MatchCount = Size

// `points_limit` is the user's own. `limit` isn't points, as it is elsewhere, but it keeps its name
// because calls are made by their parameters' names.
export query find(
  user: User,
  db: State,
  now: Now,
  search: Search,
  limit: MatchCount,
  points_limit: PointsLimit? = none,
) -> Found {
  claim if succeeds {
    every found in result.matches { shows_largest(db, user.id, points_limit, found) }
  }

  max_matches = limit
  my_units = db.units_of(user.id)
  my_systems = systems.by_name(db).filter(system => not in_system(my_units, system.id).is_empty())
  my_sessions = open_sessions(db, user.id, now)
  wanted = my_sessions.filter(session => passes(search.session_id, session.id))

  var matches = my_systems
    .filter(system => passes(search.system_id, system.id))
    .flat_map(system => matches_in(db, user.id, system, wanted, points_limit))
  prove every found in matches { shows_largest(db, user.id, points_limit, found) }
  name = searching.Query(search.name)
  matches.retain(found => name.matches(found.opponent.name))
  matches.sort_by(found => (-(found.ours.sum() + found.theirs.sum()), found.opponent.name[..]))
  total = matches.size
  matches.truncate(max_matches)
  Found { matches, total, has_time: not my_sessions.is_empty(), my_systems }
}

fn passes(filter: Str, id: Str) -> Bool { filter.is_empty() or filter == id }

fn matches_in(
  db: State,
  user_id: Str,
  system: ListedSystem,
  wanted: [ListedSession],
  points_limit: PointsLimit?,
) -> List<Match> {
  proved require system.is_current(db)
  claim every found in result { shows_largest(db, user_id, points_limit, found) }

  bounds = bounds_in(system.details, points_limit)
  var matches = List<Match>()
  for opponent_id in db.collections.all().keys() {
    invariant every found in matches { shows_largest(db, user_id, points_limit, found) }

    shared = wanted.filter(session => db.is_available(opponent_id, session.id))
    if opponent_id == user_id or shared.is_empty() { continue }
    battle = battle_between(db, user_id, opponent_id, system.id, bounds) else continue
    matches.push(Match {
      opponent_id,
      opponent: account.tag_of(db, opponent_id),
      system,
      ours: battle.ours.map(unit => unit.details.points),
      theirs: battle.theirs.map(unit => unit.details.points),
      session_names: shared.map(session => session.details.name),
    })
  }

  matches
}

// What a challenge to this opponent would be, with all the units that it was picked from.
pub data Offer {
  opponent: NameTag,
  system: SystemDetails,
  our_units: List<Unit>,
  their_units: List<Unit>,
  our_marked: List<Unit>,
  their_marked: List<Unit>,
  points_limit: PointsLimit?,  // The one that applies.
  battle: Battle?,
  sessions: List<ListedSession>,
}

export query offer(
  user: User,
  db: State,
  now: Now,
  system_id: Text,
  opponent_id: Text,
  points_limit: PointsLimit? = none,
) -> Offer {
  claim if succeeds {
    is_largest_between(db, user.id, opponent_id, system_id, points_limit, result.battle)
      and db.numbers.row(opponent_id) == result.opponent.number
  }

  claim if succeeds and result.battle is some(battle) {
    is_as_asked(db, user.id, system_id, points_limit, battle.ours)
      and is_as_asked(db, opponent_id, system_id, points_limit, battle.theirs)
  }

  system = access.system(db, system_id).details
  bounds = bounds_in(system, points_limit)
  (ours, theirs) = (army_of(db, user.id, system_id), army_of(db, opponent_id, system_id))
  Offer {
    opponent: access.opponent(db, user.id, opponent_id),
    system,
    our_units: ours.units,
    their_units: theirs.units,
    our_marked: ours.marked,
    their_marked: theirs.marked,
    points_limit: bounds.points_limit,
    battle: battle_between(db, user.id, opponent_id, system_id, bounds),
    sessions: shared_sessions(db, user.id, opponent_id, now),
  }
}

// ## What a match promises

spec fn shows_largest(db: State, user_id: Str, points_limit: PointsLimit?, found: Match) -> Bool {
  (their_id, system_id) = (found.opponent_id, found.system.id)
  (ours, theirs) = (army_of(db, user_id, system_id), army_of(db, their_id, system_id))
  their_id != user_id
    and db.numbers.row(their_id) == found.opponent.number
    and found.system.is_current(db)
    and are_best_totals(
      found.ours.sum(),
      found.theirs.sum(),
      ours,
      theirs,
      bounds_in(found.system.details, points_limit),
    )
}
