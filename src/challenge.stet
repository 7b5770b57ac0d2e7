// A challenge, as it's saved. Once it's accepted, it's also called a game.
import server/store
import ../share/army { Units }
import ../share/game_system { Gap }
import ../share/points_limit { PointsLimit }
import ./matching { is_fair }

// How many challenges one player may send another for one session. Ended ones count too, since they
// stay in the other's list for good.
pub const max_attempts = 20

// A side has copies of its units, so that it still shows what was agreed after they're edited.
pub data Side { player_id: Text, units: Units } where not units.is_empty()

// What a challenge proposes. `gap` is what its game system allowed when it was sent, and
// `points_limit` is the limit that applied then.
pub data Terms {
  system_id: Text,
  session_id: Text,
  gap: Gap,
  challenger: Side,
  opponent: Side,
  points_limit: PointsLimit? = none,
}
  where challenger.player_id != opponent.player_id
    and is_fair(challenger.units, opponent.units, gap)
    and challenger.units.all(unit => unit.details.system_id == system_id)
    and opponent.units.all(unit => unit.details.system_id == system_id)

pub fn Terms.involves(self, player_id: Str) -> Bool {
  @challenger.player_id == player_id or @opponent.player_id == player_id
}

// This player's side, and then the other.
pub fn Terms.sides_for(self, player_id: Str) -> (Side, Side) {
  if @challenger.player_id == player_id {
    (@challenger, @opponent)
  } else {
    (@opponent, @challenger)
  }
}

pub type Status =
  | waiting
  | accepted
  | declined
  | withdrawn
  | called_off(player_id: Text)
  | lapsed(LapseReason)
  | expired  // It was still waiting when its session ended.
  | played   // It was still accepted when its session ended.

pub type LapseReason =
  | unit_changed(player_id: Text, unit_name: Text)
  | not_free(player_id: Text)
  | gap_narrowed
  | session_canceled
  | zone_corrected  // It was saved as expired or played, and a new time zone reopened its session.
  | limit_lowered   // Its game system was given a points limit, or a lower one.

// Whether it may still be played.
pub fn Status.is_live(self) -> Bool { self is :waiting | :accepted }

// Whether it takes up its players' session.
pub fn Status.is_game(self) -> Bool { self is :accepted | :played }

pub data Challenge { terms: Terms, status: Status }

pub data ChallengeIndexes {
  player: store.Index<Text>,
  game: store.Index<(Text, Text)>,  // by player id and session id
}

pub ChallengeIndexes is store.Indexes<Text, Challenge> {
  fn add_keys(edit self, _id: Text, challenge: Challenge) {
    Terms { session_id, challenger, opponent, .. } = challenge.terms
    @player.add(challenger.player_id)
    @player.add(opponent.player_id)
    if challenge.status.is_game() {
      @game.add((challenger.player_id, session_id))
      @game.add((opponent.player_id, session_id))
    }
  }
}
