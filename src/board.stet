// What organizers see of the games, so that they can set out enough tables.
import fields
import server/backend { Now, Staff }
import ../share/army { total_points }
import ../share/timetable { SessionDetails }
import ./access
import ./account { NameTag }
import ./challenge { Terms }
import ./sessions
import ./state { State }

// `looking` counts those who have listed a unit and are free, but have no game.
pub data Turnout { key id: Text, session: SessionDetails, games: Int, looking: Int }

pub data Game {
  id: Text,
  session: Text,
  system: Text,
  challenger: NameTag,
  opponent: NameTag,
  points: Int,
}

pub Game is fields.Fields

pub data Board { turnouts: List<Turnout> = [], games: List<Game> = [] }

export query overview(staff: Staff, db: State, now: Now) -> Board {
  games = access.accepted_games(db, staff)
  player_ids = db.collections.all().keys().filter(id => not db.units_of(id).is_empty())
  var board = Board {}
  for session in sessions.in_order(db, now) {
    held = games.filter(((_, terms)) => terms.session_id == session.id)
    board.games.append(held.map(((id, terms)) => listed(db, id, terms)))
    board.turnouts.push(Turnout {
      id: session.id,
      session: session.details,
      games: held.size,
      looking: player_ids.count(id => db.is_available(id, session.id)),
    })
  }

  board
}

fn listed(db: State, id: Str, terms: Terms) -> Game {
  Game {
    id,
    session: db.session_of(terms).details.name,
    system: db.system_of(terms).name,
    challenger: account.tag_of(db, terms.challenger.player_id),
    opponent: account.tag_of(db, terms.opponent.player_id),
    points: total_points(terms.challenger.units) + total_points(terms.opponent.units),
  }
}
