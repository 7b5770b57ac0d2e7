// An attendee's challenges, each described from their own side of the table.
import server/backend { Now, User }
import ../share/army { Unit }
import ../share/points_limit { PointsLimit }
import ../share/timetable { HallTime, SessionDetails }
import ./access
import ./account { NameTag }
import ./battles { army_of }
import ./challenge { Challenge, LapseReason, Side, Status, Terms }
import ./convention { hall_clock }
import ./matching { Battle }
import ./state { State }

pub type Stage =
  | to_answer
  | sent
  | accepted
  | declined
  | withdrawn
  | called_off
  | lapsed
  | expired
  | played

pub data ShownChallenge {
  key id: Text,
  stage: Stage,
  explanation: Text,
  is_unread: Bool,
  opponent_id: Text,
  opponent: NameTag,
  system_id: Text,
  system: Text,
  gap: Int,
  points_limit: PointsLimit?,  // The one that applied when it was sent.
  system_limit: PointsLimit?,  // Its game system's current one, while it may still be played.
  session_id: Text,
  session: SessionDetails,
  battle: Battle,
  left_out: List<Unit>,  // The user's own marked units that it lacks, while it may still be played.
}

// They're in the order of their sessions.
pub fn all_for(db: State, user_id: Str, now: Moment) -> List<ShownChallenge> {
  claim every listed in result { is_theirs(db, user_id, listed) }

  clock = hall_clock(db, now)
  access.own_challenges(db, user_id)
    .map(((id, saved)) => shown(db, user_id, id, saved, clock))
    .sorted_by(it => it.session.start())
}

export query list(user: User, db: State, now: Now) -> List<ShownChallenge> {
  claim if succeeds {
    every listed in result { is_theirs(db, user.id, listed) }
  }

  all_for(db, user.id, now)
}

export query one(user: User, db: State, now: Now, id: Text) -> ShownChallenge {
  claim if succeeds { result.id == id and is_theirs(db, user.id, result) }

  shown(db, user.id, id, access.own_challenge(db, user.id, id), hall_clock(db, now))
}

// Whether this is one of the user's own challenges, with the other player's own number, and the
// units and the limit that were saved.
spec fn is_theirs(db: State, user_id: Str, listed: ShownChallenge) -> Bool {
  saved = db.challenges.row(listed.id) else return false
  Terms { challenger, opponent, .. } = saved.terms
  (ours, theirs) = if challenger.player_id == user_id {
    (challenger, opponent)
  } else {
    (opponent, challenger)
  }

  ours.player_id == user_id
    and theirs.player_id == listed.opponent_id
    and db.numbers.row(theirs.player_id) == listed.opponent.number
    and ours.units == listed.battle.ours
    and theirs.units == listed.battle.theirs
    and saved.terms.points_limit == listed.points_limit
}

fn shown(db: State, user_id: Str, id: Str, saved: Challenge, clock: HallTime) -> ShownChallenge {
  proved require identical(db.challenges.row(id), some(saved)) and saved.terms.involves(user_id)
  claim result.id == id and is_theirs(db, user_id, result)

  terms = saved.terms
  (ours, theirs) = terms.sides_for(user_id)
  opponent = account.tag_of(db, theirs.player_id)
  system = db.system_of(terms)
  status = db.status_at(saved, clock)
  (stage, explanation) = describe(db, user_id, terms, status)
  ShownChallenge {
    id,
    stage,
    explanation,
    is_unread: db.unread.has((user_id, id)),
    opponent_id: theirs.player_id,
    opponent,
    system_id: terms.system_id,
    system: system.name,
    gap: if status.is_live() { system.gap } else { terms.gap },
    points_limit: terms.points_limit,
    system_limit: if status.is_live() { system.points_limit } else { none },
    session_id: terms.session_id,
    session: db.session_of(terms).details,
    battle: Battle { ours: ours.units, theirs: theirs.units },
    left_out: if status.is_live() { marked_but_absent(db, terms.system_id, ours) } else { [] },
  }
}

pub fn marked_but_absent(db: State, system_id: Str, side: Side) -> List<Unit> {
  army_of(db, side.player_id, system_id).marked.filter(unit => not side.units.has(unit))
}

// Where a challenge stands, and a sentence that tells this player why.
pub fn describe(db: State, user_id: Str, terms: Terms, status: Status) -> (Stage, Text) {
  opponent = account.name_of(db, terms.sides_for(user_id).1.player_id)
  is_sender = user_id == terms.challenger.player_id
  (sender, receiver) = if is_sender { ("You", opponent[..]) } else { (opponent[..], "You") }
  match status {
    :waiting if is_sender => (:sent, "{opponent} hasn't answered yet.")
    :waiting => (:to_answer, "{opponent} has challenged you.")
    :accepted => (:accepted, "{receiver} accepted. The game is on.")
    :declined => (:declined, "{receiver} declined.")
    :withdrawn => (:withdrawn, "{sender} withdrew it.")
    :called_off(player_id) if player_id == user_id => (:called_off, "You called it off.")
    :called_off(_) => (:called_off, "{opponent} called it off.")
    :played => (:played, "The session is over.")
    :expired => (:expired, "The session ended before it was answered.")
    :lapsed(reason) => (:lapsed, explain_lapse(reason, user_id, opponent))
  }
}

fn explain_lapse(reason: LapseReason, user_id: Str, opponent: Str) -> Text {
  match reason {
    :unit_changed(player_id, unit) if player_id == user_id => "You edited or removed “{unit}”."
    :unit_changed(_, unit) => "{opponent} edited or removed “{unit}”."
    :not_free(player_id) if player_id == user_id => "You were no longer free in this session."
    :not_free(_) => "{opponent} is no longer free in this session."
    :gap_narrowed => "The organizers narrowed the allowed point gap."
    :limit_lowered => "The organizers set a points limit that this battle is over."
    :session_canceled => "The organizers canceled the session."
    :zone_corrected => "Something in it had changed, and then a new time zone reopened its session."
  }
}
