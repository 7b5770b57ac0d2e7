// What a change would do to the challenges that have been arranged, and the refusal of one that
// would do more than was agreed to.
import calls { CallError }
import ../share/army { Unit }
import ../share/confirming { Impact, unconfirmed }
import ../share/game_system { SystemDetails }
import ../share/timetable { HallTime }
import ./challenge { Challenge }
import ./convention { clock_in, hall_clock }
import ./matching { is_fair, is_within_limit }
import ./state { Session, State }

// ## Forecasts
// Each gives an `Impact`, by counting the challenges that pass the test which follows it.

pub fn of_system(db: State, system_id: Str, details: SystemDetails, now: Moment) -> Impact {
  clock = hall_clock(db, now)
  count_all_lapses(db, saved => falls_outside(db, saved, system_id, details, clock))
}

pub fn falls_outside(
  db: State,
  saved: Challenge,
  system_id: Str,
  details: SystemDetails,
  clock: HallTime,
) -> Bool {
  terms = saved.terms
  terms.system_id == system_id
    and saved.status.is_live()
    and not (is_fair(terms.challenger.units, terms.opponent.units, details.gap)
      and is_within_limit(terms.challenger.units, terms.opponent.units, details.points_limit))
    and not db.session_of(terms).details.is_over(clock)
}

pub fn of_zone(db: State, zone: Str, now: Moment) -> Impact {
  if zone == db.convention.zone { return Impact {} }
  (old_clock, new_clock) = (hall_clock(db, now), clock_in(zone, now))
  Impact {
    ..count_all_lapses(db, saved => comes_back_changed(db, saved, new_clock)),
    reopened: over_only_by(db, old_clock, new_clock),
    ended: over_only_by(db, new_clock, old_clock),
  }
}

// A challenge is only saved as expired or played once something in it has changed.
pub fn comes_back_changed(db: State, saved: Challenge, clock: HallTime) -> Bool {
  saved.status is :expired | :played and not db.session_of(saved.terms).details.is_over(clock)
}

// The names of the sessions that are over by one clock, and not by the other.
fn over_only_by(db: State, clock: HallTime, other: HallTime) -> List<Text> {
  claim every id: Text {
    if db.sessions.row(id) is some(Session { details, is_canceled: false })
        and details.is_over(clock)
        and not details.is_over(other) {
      result.has(details.name)
    }
  }

  db.sessions.all()
    .values()
    .filter(
      it => not it.is_canceled and it.details.is_over(clock) and not it.details.is_over(other)
    )
    .sorted_by(it => it.details.start())
    .map(it => it.details.name)
}

// If a player listed just these units. It only looks at their own challenges, since it's asked at
// every edit, and the claim says that this misses none.
pub fn of_units(db: State, player_id: Str, units: [Unit], now: Moment) -> Impact {
  claim db.challenges.entries()
      .count(((_, saved)) => loses_a_unit(db, saved, player_id, units, hall_clock(db, now)))
    <= result.games + result.challenges

  clock = hall_clock(db, now)
  own = db.challenges.all_with_key(it => it.player, player_id).keys()
  proof fewer_rows_suffice(db, own, saved => loses_a_unit(db, saved, player_id, units, clock))
  count_lapses(db, own, saved => loses_a_unit(db, saved, player_id, units, clock))
}

pub fn loses_a_unit(
  db: State,
  saved: Challenge,
  player_id: Str,
  units: [Unit],
  clock: HallTime,
) -> Bool {
  terms = saved.terms
  saved.status.is_live()
    and terms.involves(player_id)
    and not terms.sides_for(player_id).0.units.all(unit => units.has(unit))
    and not db.session_of(terms).details.is_over(clock)
}

fn count_all_lapses(db: State, would_lapse: fn(Challenge) -> Bool) -> Impact {
  claim result.games
    == db.challenges.entries().count(((_, saved)) => saved.status.is_game() and would_lapse(saved))
  claim result.challenges == db.challenges.entries()
    .count(((_, saved)) => { not saved.status.is_game() and would_lapse(saved) })

  count_lapses(db, db.challenges.all().keys(), would_lapse)
}

// It reads one row at a time, which is quicker than holding a copy of them all.
fn count_lapses(db: State, ids: [Text], would_lapse: fn(Challenge) -> Bool) -> Impact {
  claim result.games == count_among(db, ids, saved => saved.status.is_game() and would_lapse(saved))
  claim result.challenges
    == count_among(db, ids, saved => not saved.status.is_game() and would_lapse(saved))

  var games = 0, challenges = 0
  for id in ids {
    saved = db.challenges.get(id) else continue
    if not would_lapse(saved) { continue }
    if saved.status.is_game() { games += 1 } else { challenges += 1 }
  }

  Impact { games, challenges }
}

spec fn count_among(db: State, ids: [Text], passes: fn(Challenge) -> Bool) -> Int {
  ids.count(id => db.challenges.row(id) is some(saved) and passes(saved))
}

// ## Refusals

// An organizer confirms exactly what will happen.
pub fn check_confirmed(actual: Impact, confirmed: Impact) {
  if actual != confirmed { fail refusal("This change has to be confirmed first.") }
}

// A player is warned of the most that may lapse, games included.
pub fn check_warned(actual: Impact, warned: Size) {
  if actual.games + actual.challenges > warned {
    fail refusal("This would lapse a challenge that you haven't been warned of.")
  }
}

// The page knows this code, and asks again. Only a page that's out of date shows the message.
fn refusal(reason: Str) -> CallError {
  calls.invalid("{reason} Reload the page, and try again.").with_code(unconfirmed)
}

// ## What a change promises
// The mutations claim these. None of them uses a forecast.

// Whether a change lapsed just this many games, and this many other challenges. It compares the
// rows themselves, so it doesn't depend on why they lapsed.
pub spec fn lapses_just(before: State, after: State, games: Int, challenges: Int) -> Bool {
  rows = before.challenges.entries()
  games == rows.count(((id, saved)) => saved.status is :accepted | :played and is_lapsed(after, id))
    and challenges
      == rows.count(((id, saved)) => saved.status is :waiting | :expired and is_lapsed(after, id))
}

// Whether a change lapsed no more challenges than this, whoever's they were and whatever the
// reason.
pub spec fn lapses_at_most(before: State, after: State, most: Int) -> Bool {
  before.challenges.entries()
      .count(((id, saved)) => saved.status is not :lapsed(_) and is_lapsed(after, id))
    <= most
}

// Whether these lists name every session that a change reopened or ended, apart from canceled ones.
pub spec fn names_every_session(
  before: State,
  after: State,
  now: Moment,
  reopened: [Text],
  ended: [Text],
) -> Bool {
  every id: Text {
    if before.sessions.row(id) is some(Session { details, is_canceled: false }) {
      match (details.is_over(hall_clock(before, now)), details.is_over(hall_clock(after, now))) {
        (true, false) => reopened.has(details.name)
        (false, true) => ended.has(details.name)
        else => true
      }
    }
  }
}

spec fn is_lapsed(db: State, id: Text) -> Bool {
  db.challenges.row(id) is some(saved) and saved.status is :lapsed(_)
}

// ## Proofs that lead from a forecast to a promise

// If a forecast is right about each challenge, then so are its counts.
pub proof fn counts_are_true(before: State, after: State, would_lapse: fn(Challenge) -> Bool) {
  require every (id, saved) in before.challenges.entries() {
    would_lapse(saved)
      == (saved.status is :waiting | :accepted | :expired | :played and is_lapsed(after, id))
  }

  spec rows = before.challenges.entries()
  claim lapses_just(
    before,
    after,
    rows.count(((_, saved)) => saved.status.is_game() and would_lapse(saved)),
    rows.count(((_, saved)) => not saved.status.is_game() and would_lapse(saved)),
  )

  count_same(
    rows,
    ((_, saved)) => saved.status.is_game() and would_lapse(saved),
    ((id, saved)) => saved.status is :accepted | :played and is_lapsed(after, id),
  )
  count_same(
    rows,
    ((_, saved)) => not saved.status.is_game() and would_lapse(saved),
    ((id, saved)) => saved.status is :waiting | :expired and is_lapsed(after, id),
  )
}

// If a forecast's test passes each challenge that lapses, then no more lapse than pass it.
pub proof fn none_is_missed(before: State, after: State, would_lapse: fn(Challenge) -> Bool) {
  require every (id, saved) in before.challenges.entries() {
    if saved.status is not :lapsed(_) and is_lapsed(after, id) { would_lapse(saved) }
  }

  spec rows = before.challenges.entries()
  claim lapses_at_most(before, after, rows.count(((_, saved)) => would_lapse(saved)))
}

// If `ids` has every challenge that passes a forecast's test, then counting just those misses none.
proof fn fewer_rows_suffice(db: State, ids: [Text], would_lapse: fn(Challenge) -> Bool) {
  require every (id, saved) in db.challenges.entries() {
    if would_lapse(saved) { ids.has(id) }
  }

  claim db.challenges.entries().count(((_, saved)) => would_lapse(saved))
    <= count_among(db, ids, saved => saved.status.is_game() and would_lapse(saved))
      + count_among(db, ids, saved => not saved.status.is_game() and would_lapse(saved))

  spec passing = db.challenges.entries().filter(((_, saved)) => would_lapse(saved))
  spec counted = ids.filter(id => db.challenges.row(id) is some(saved) and would_lapse(saved))
  pigeonhole(passing, row => row.0, counted)
}
