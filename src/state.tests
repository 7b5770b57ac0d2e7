// These tests break each rule on purpose. The mutations never do, so nothing else would notice if a
// rule were weakened or removed.
import time
import ../share/points_limit { PointsLimit }
import ./account
import ./challenge { LapseReason, Side }
import ./fixtures { session }
import ./matching { units_worth }

fn saga(gap: Int, limit: PointsLimit? = none) -> GameSystem {
  GameSystem { details: SystemDetails { name: "Saga", gap, points_limit: limit } }
}

fn side(player_id: Str) -> Side {
  Side { player_id, units: units_worth(if player_id == "ann" { [100] } else { [95] }) }
}

fn challenge_to_bo(sender_id: Str, status: Status) -> Challenge {
  terms = Terms {
    system_id: "saga",
    session_id: "morning",
    gap: 10,
    challenger: side(sender_id),
    opponent: side("bo"),
  }

  Challenge { terms, status }
}

// Ann has challenged Bo, with 100 points against 95. Cy has challenged him too. Ed and Fay could.
fn sample_state() -> State {
  var db = State {}
  db.numbers.insert("ann", 1)
  db.systems.insert("saga", saga(10))
  db.sessions.insert("morning", Session { details: session("Morning", 6, 9, 12) })
  for id in ["ann", "bo", "cy", "fay"] {
    db.collections.insert(id, Collection { units: side(id).units })
    db.free.insert((id, "morning"), ())
  }

  db.collections.insert("ed", Collection { units: units_worth([100, 5]) })
  db.free.insert(("ed", "morning"), ())

  db.challenges.insert("1", challenge_to_bo("ann", :waiting))
  db.challenges.insert("rival", challenge_to_bo("cy", :waiting))
  db.challenges.insert("old", challenge_to_bo("ann", :declined))
  first = Message { author_id: "bo", text: "Table 1", sent_at: Moment.epoch() }
  db.messages.insert(("1", "first"), Private("1", first))
  db
}

// The same, after Bo has turned Cy down and accepted Ann's challenge.
fn sample_with_game() -> State {
  var db = sample_state()
  mark(edit db, "rival", :declined)
  mark(edit db, "1", :accepted)
  db
}

fn end_of_morning() -> Moment {
  time.parse("2027-03-06T12:00:00Z") else panic("that's a time")
}

// Returns the rule that this edit of the sample breaks, or "" if it's allowed. Olga is an
// organizer.
fn broken_by(user_id: Str, make_edit: fn(edit State)) -> Text {
  broken_in(sample_state(), Moment.epoch(), user_id, make_edit)
}

fn broken_in(before: State, now: Moment, user_id: Str, make_edit: fn(edit State)) -> Text {
  role: Role = if user_id == "olga" { :organizer } else { :attendee }
  var after = copy before, tx = saved_state.fake_tx(user_id, now, role.rank())
  make_edit(edit after)
  saved_state.run_rules(before, after, edit tx)
  if tx.broken_rule is some(rule) { "{rule.text()}" } else { "" }
}

// Asks one invariant about an edit of the sample, where another rule would be the first to object.
fn keeps(rule: fn(State, State) -> Bool, make_edit: fn(edit State)) -> Bool {
  before = sample_state()
  var after = copy before
  make_edit(edit after)
  rule(before, after)
}

fn mark(edit db: State, id: Str, status: Status) {
  _ = db.challenges.update(id, saved => { saved.status = status })
}

test "only an organizer can name someone else" {
  expect broken_by(each("ann", "olga"), db => db.names.put("ann", "Ann")) == ""
  expect broken_by("bo", db => db.names.put("ann", "Ann")).contains("name someone else")
}

fn set_name(edit db: State, kind: Int, name: Str) {
  match kind {
    0 => db.convention.name = name
    1 => db.names.put("olga", name)
    2 => db.systems.put("new", GameSystem { details: SystemDetails { name, gap: 0 } })
    3 => db.sessions.put("new", Session { details: session(name, 7, 9, 12) })
    else => {
      var units = units_worth([100])
      units[0].details.name = name
      db.collections.put("olga", Collection { units })
    }
  }
}

test "a new name of any kind has to be readable, but a saved one may stay" {
  (kind, bad) = (each(0..5), each("Bows\u{202E}", "\u{3164}"))
  var before = sample_state()
  before.numbers.insert("olga", 2)
  expect broken_in(before, Moment.epoch(), "olga", db => set_name(edit db, kind, "Bows")) == ""
  expect broken_in(before, Moment.epoch(), "olga", db => set_name(edit db, kind, bad))
    .contains("a new name")
  set_name(edit before, kind, bad)
  expect broken_in(before, Moment.epoch(), "olga", db => set_name(edit db, kind, bad)) == ""
}

test "a new account gets a player number, which never changes" {
  expect broken_by("di", db => account.register(edit db, "di", "Di")) == ""
  expect broken_by("di", db => db.names.put("di", "Di")).contains("gets a player number")
  anyone = each("ann", "olga")
  expect broken_by(anyone, db => db.numbers.put("ann", 2)).contains("never changes")
  expect broken_by(anyone, db => db.numbers.remove("ann")).contains("never changes")
}

test "no two accounts can be saved with one player number" {
  numbers = sample_state().numbers
  expect numbers.has_conflict("di", 1) and not numbers.has_conflict("di", 2)
}

test "only an organizer can change a game system" {
  wider = saga(500)
  expect broken_by("olga", db => db.systems.put("saga", wider)) == ""
  expect broken_by("ann", db => db.systems.put("saga", wider)).contains("only an organizer")
}

test "only an organizer can change a session or the time zone" {
  expect broken_by("ann", db => db.sessions.remove("morning")).contains("only an organizer")
  expect broken_by("ann", db => { db.convention.zone = "Asia/Tokyo" }).contains("only an organizer")
}

test "no two sessions overlap" {
  (brunch, lunch) = (session("Brunch", 6, 11, 13), session("Lunch", 6, 12, 13))
  expect broken_by("olga", db => db.sessions.put("new", Session { details: lunch })) == ""
  expect broken_by("olga", db => db.sessions.put("new", Session { details: brunch }))
    .contains("overlap")
}

test "a session that's over or canceled never changes, and none is removed or put in the past" {
  (open, late) = (sample_state(), end_of_morning())
  moved = Session { details: session("Morning", 7, 9, 12) }
  past = Session { details: session("Eve", 5, 9, 12) }
  var with_canceled = sample_state()
  with_canceled.sessions.insert("off", Session { ..moved, is_canceled: true })
  expect broken_in(open, late - 1ms, "olga", db => db.sessions.put("morning", moved)) == ""
  for broken in [
    broken_in(open, late, "olga", db => db.sessions.put("morning", moved)),
    broken_in(open, late - 1ms, "olga", db => db.sessions.put("morning", past)),
    broken_in(open, late - 1ms, "olga", db => db.sessions.put("new", past)),
    broken_in(open, late - 1ms, "olga", db => db.sessions.remove("morning")),
    broken_in(with_canceled, late, "olga", db => db.sessions.put("off", moved)),
  ] {
    expect broken.contains("over or canceled")
  }
}

test "only you can change your units" {
  emptied = Collection { units: [] }
  expect broken_by("di", db => db.collections.put("di", emptied)) == ""
  expect broken_by(each("bo", "olga"), db => db.collections.put("di", emptied))
    .contains("your units")
}

test "only you can mark or unmark your units" {
  (player, now) = (each("ann", "bo", "olga"), Moment.epoch())
  var marked = sample_state()
  marked.marks.insert(("ann", "0"), ())
  for broken in [
    broken_by(player, db => db.marks.put(("ann", "0"), ())),
    broken_in(marked, now, player, db => db.marks.remove(("ann", "0"))),
  ] {
    expect if player == "ann" { broken == "" } else { broken.contains("mark or unmark") }
  }
}

test "only you can say you're free" {
  expect broken_by("di", db => db.free.put(("di", "morning"), ())) == ""
  expect broken_by(each("bo", "olga"), db => db.free.put(("di", "morning"), ()))
    .contains("you're free")
}

test "a challenge is sent by its challenger, and its terms never change" {
  from_fay = challenge_to_bo("fay", :waiting)
  expect broken_by("fay", db => db.challenges.put("2", from_fay)) == ""
  expect broken_by("bo", db => db.challenges.put("2", from_fay)).contains("its challenger")
  expect broken_by("fay", db => db.challenges.put("1", from_fay)).contains("never change")
  expect broken_by("ann", db => db.challenges.remove("1")).contains("never change")
}

test "a new challenge is the largest battle from its players' own units, under today's gap" {
  largest = Terms {
    system_id: "saga",
    session_id: "morning",
    gap: 10,
    challenger: Side { player_id: "ed", units: units_worth([100, 5]) },
    opponent: side("bo"),
  }

  expect broken_by("ed", db => send(edit db, largest)) == ""
  for terms in [
    Terms { ..largest, challenger: Side { player_id: "ed", units: units_worth([100]) } },
    Terms { ..largest, opponent: side("di") },
    Terms { ..largest, gap: 11 },
  ] {
    expect broken_by("ed", db => send(edit db, terms)).contains("largest")
  }
}

test "a new challenge may make the largest totals from any of its players' units" {
  var before = sample_state()
  listed = units_worth([100, 60, 40])
  before.collections.put("ed", Collection { units: listed })
  terms = Terms {
    ..challenge_to_bo("fay", :waiting).terms,
    challenger: Side { player_id: "ed", units: each(listed[..1], listed[1..]) },
  }

  expect broken_in(before, Moment.epoch(), "ed", db => send(edit db, terms)) == ""
}

test "a new challenge can't leave out a unit that either player has marked" {
  var before = sample_state()
  before.collections.put("ed", Collection { units: units_worth([100, 500]) })
  before.collections.put("fay", Collection { units: units_worth([100, 900]) })
  terms = Terms {
    ..challenge_to_bo("ed", :waiting).terms,
    challenger: Side { player_id: "ed", units: units_worth([100]) },
    opponent: Side { player_id: "fay", units: units_worth([100]) },
  }

  expect broken_in(before, Moment.epoch(), "ed", db => send(edit db, terms)) == ""
  before.marks.insert((each("ed", "fay"), "1"), ())
  expect broken_in(before, Moment.epoch(), "ed", db => send(edit db, terms)).contains("largest")
}

test "one player sends another only so many challenges for a session, however they ended" {
  ended = challenge_to_bo(
    "fay",
    each(:withdrawn, :declined, :called_off("fay"), :lapsed(:not_free("fay"))),
  )
  earlier = each(19, 20)
  var before = sample_state()
  for i in 0..earlier { before.challenges.insert("earlier {i}", ended) }
  broken = broken_in(before, Moment.epoch(), "fay", db => send(edit db, ended.terms))
  expect if earlier == 19 { broken == "" } else { broken.contains("only so many") }
}

fn send(edit db: State, terms: Terms) {
  db.challenges.insert("2", Challenge { terms, status: :waiting })
}

test "a challenge can't outlast an edit to a unit in it, or field one that isn't listed" {
  (player, edited) = (each("ann", "bo"), Collection { units: units_worth([99]) })
  expect broken_by(player, db => db.collections.put(player, edited)).contains("lapses")
  expect not keeps(
    invariants.units_are_current,
    db => db.challenges.put("2", challenge_to_bo("di", :waiting)),
  )
}

test "the two totals stay within the allowed gap" {
  expect broken_by("olga", db => db.systems.put("saga", saga(5))) == ""
  expect broken_by("olga", db => db.systems.put("saga", saga(4))).contains("allowed gap")
}

test "neither side stays over its game system's points limit" {
  expect broken_by("olga", db => db.systems.put("saga", saga(10, 100))) == ""
  expect broken_by("olga", db => db.systems.put("saga", saga(10, 99))).contains("points limit")

  var before = sample_state()
  before.systems.put("saga", saga(10, 99))
  var after = copy before
  even = challenge_to_bo("fay", :waiting).terms
  send(
    edit after,
    each(Terms { ..even, challenger: side("ann") }, Terms { ..even, opponent: side("ann") }),
  )
  expect not invariants.sides_fit_the_limit(before, after)
}

test "a new challenge keeps a limit that it fits, and that's no higher than its game system's" {
  var before = sample_state()
  before.systems.put("saga", saga(10, 200))
  from_fay = challenge_to_bo("fay", :waiting).terms
  limit: PointsLimit? = each(none, 94, 95, 200, 201)
  broken = broken_in(before, Moment.epoch(), "fay", db => send(edit db, Terms {
    ..from_fay,
    points_limit: limit,
  }))

  expect if limit == 95 or limit == 200 { broken == "" } else { broken.contains("largest") }
}

test "only the right player answers a challenge" {
  for (status, right_player) in [(Status.accepted, "bo"), (:declined, "bo"), (:withdrawn, "ann")] {
    for player in ["ann", "bo", "olga"] {
      broken = broken_by(player, db => {
        mark(edit db, "1", status)
        if status is :accepted { mark(edit db, "rival", :lapsed(:not_free("bo"))) }
      })

      expect if player == right_player { broken == "" } else { broken.contains("right player") }
    }
  }
}

test "a challenge that has ended stays ended" {
  revived = challenge_to_bo("ann", each(:waiting, :accepted))
  expect broken_by(each("ann", "bo"), db => db.challenges.put("old", revived))
    .contains("stays ended")
}

test "a challenge expires or counts as played only once its session is over" {
  (before, status) = each((sample_state(), Status.expired), (sample_with_game(), Status.played))
  expect broken_in(before, end_of_morning(), "di", db => mark(edit db, "1", status)) == ""
  expect broken_in(
    before,
    end_of_morning() - 1ms,
    each("ann", "di", "olga"),
    db => mark(edit db, "1", status),
  ).contains("session is over")
}

test "once its session is over, a challenge can't be sent, answered, called off or lapse" {
  (waiting, agreed, late) = (sample_state(), sample_with_game(), end_of_morning())
  for broken in [
    broken_in(waiting, late, "fay", db => send(edit db, challenge_to_bo("fay", :waiting).terms)),
    broken_in(waiting, late, "bo", db => mark(edit db, "1", :accepted)),
    broken_in(waiting, late, "bo", db => mark(edit db, "1", :declined)),
    broken_in(waiting, late, "ann", db => mark(edit db, "1", :withdrawn)),
    broken_in(agreed, late, "ann", db => mark(edit db, "1", :called_off("ann"))),
    broken_in(agreed, late, "ann", db => {
      db.free.remove(("ann", "morning"))
      mark(edit db, "1", :lapsed(:not_free("ann")))
    }),
  ] {
    expect broken.contains("session is over")
  }
}

test "what has expired or been played lapses if a new time zone reopens its session, and only then" {
  var before = sample_with_game()
  mark(edit before, "1", each(:expired, :played))
  late = end_of_morning()
  expect broken_in(before, late, "olga", db => rezone(edit db, "America/New_York")) == ""
  expect broken_in(before, late, "olga", db => rezone(edit db, "Asia/Tokyo"))
    .contains("session is over")
  expect broken_in(before, late - 1ms, "olga", db => rezone(edit db, "UTC"))
    .contains("reason that's true")
  expect broken_in(before, late, "olga", db => { db.convention.zone = "America/New_York" })
    .contains("reopens")
}

fn rezone(edit db: State, zone: Str) {
  db.convention.zone = zone
  mark(edit db, "1", :lapsed(:zone_corrected))
}

test "a game is called off in the name of the player who did it" {
  (agreed, now) = (sample_with_game(), Moment.epoch())
  expect broken_in(agreed, now, "ann", db => mark(edit db, "1", :called_off("ann"))) == ""
  expect broken_in(agreed, now, "ann", db => mark(edit db, "1", :called_off("bo")))
    .contains("reason that's true")
}

// Everything that could be said to have ended Ann's game with Bo, including some that never could.
const reasons: List<LapseReason> = [
  :session_canceled,
  :gap_narrowed,
  :limit_lowered,
  :unit_changed("ann", "Unit"),
  :unit_changed("bo", "Unit"),
  :unit_changed("ann", "Another unit"),
  :unit_changed("di", "Unit"),
  :not_free("ann"),
  :not_free("bo"),
  :not_free("di"),
  :zone_corrected,
]

// The reasons for which the game may lapse along with this edit.
fn allowed_reasons(user_id: Str, make_edit: fn(edit State)) -> List<LapseReason> {
  reasons.filter(reason => {
    broken = broken_in(sample_with_game(), Moment.epoch(), user_id, db => {
      make_edit(edit db)
      mark(edit db, "1", :lapsed(reason))
    })

    expect broken == "" or broken.contains("reason that's true")
    broken == ""
  })
}

test "a game never lapses without cause" {
  expect allowed_reasons(each("ann", "di", "olga"), _ => {}) == []
  expect allowed_reasons("olga", db => db.systems.put("saga", saga(5))) == []
  expect allowed_reasons("olga", db => db.systems.put("saga", saga(10, 100))) == []
  expect allowed_reasons("olga", db => { db.convention.zone = "Asia/Tokyo" }) == []
  grown = Collection { units: units_worth([100, 40]) }
  expect allowed_reasons("ann", db => db.collections.put("ann", grown)) == []
}

test "a game lapses for what really happened, and for nothing else" {
  (player, edited) = (each("ann", "bo"), Collection { units: units_worth([99]) })
  canceled = Session { details: session("Morning", 6, 9, 12), is_canceled: true }
  expect allowed_reasons("olga", db => db.sessions.put("morning", canceled)) == [:session_canceled]
  expect allowed_reasons("olga", db => db.systems.put("saga", saga(4))) == [:gap_narrowed]
  expect allowed_reasons("olga", db => db.systems.put("saga", saga(5, 99))) == [:limit_lowered]
  expect allowed_reasons("olga", db => db.systems.put("saga", saga(4, 99))) == [:gap_narrowed]
  expect allowed_reasons(player, db => db.collections.put(player, edited))
    == [:unit_changed(player, "Unit")]
  expect allowed_reasons("olga", db => db.free.remove((player, "morning"))) == [:not_free(player)]
}

test "a waiting challenge lapses for the player who took another game, and not for the other" {
  broken = broken_by("bo", db => {
    mark(edit db, "1", :accepted)
    mark(edit db, "rival", :lapsed(:not_free("cy")))
  })

  expect broken.contains("reason that's true")
}

test "nobody holds two games in one session" {
  broken = broken_by("bo", db => {
    db.challenges.put("1", challenge_to_bo("ann", :accepted))
    db.challenges.put("rival", challenge_to_bo("cy", :accepted))
  })

  expect broken.contains("two games")
}

test "a challenge can't outlast a player's free time" {
  player = each("ann", "bo")
  expect broken_by(player, db => db.free.remove((player, "morning"))).contains("no longer free")
  expect broken_by("fay", db => db.free.remove(("fay", "morning"))) == ""
}

test "a challenge can't outlast its session" {
  canceled = Session { details: session("Morning", 6, 9, 12), is_canceled: true }
  expect broken_by("olga", db => db.sessions.put("morning", canceled)).contains("is canceled")
}

test "a challenge can't be sent for a session that a player isn't free in, or that isn't on" {
  from_fay = challenge_to_bo("fay", :waiting).terms
  expect keeps(invariants.players_are_free, db => send(edit db, from_fay))
  expect keeps(invariants.sessions_are_on, db => send(edit db, from_fay))
  for terms in [
    Terms { ..from_fay, challenger: side("di") },
    Terms { ..from_fay, opponent: side("di") },
  ] {
    expect not keeps(invariants.players_are_free, db => send(edit db, terms))
  }

  expect not keeps(invariants.sessions_are_on, db => send(edit db, Terms {
    ..from_fay,
    session_id: "noon",
  }))
}

test "nobody has a challenge waiting in a session where they have a game" {
  expect broken_by("bo", db => mark(edit db, "1", :accepted)).contains("where they have a game")

  before = sample_with_game()
  var after = copy before
  from_fay = challenge_to_bo("fay", :waiting).terms
  send(edit after, each(from_fay, Terms {
    ..from_fay,
    challenger: side("ann"),
    opponent: side("cy"),
  }))

  expect not invariants.nobody_waits_with_a_game(before, after)
}

test "two players have only one challenge waiting in a session, whichever of them sent it" {
  again = challenge_to_bo("ann", :waiting).terms
  back = Terms { ..again, challenger: again.opponent, opponent: again.challenger }
  expect broken_by("ann", db => send(edit db, again)).contains("only one challenge")
  expect broken_by("bo", db => send(edit db, back)).contains("only one challenge")
}

// Saves a message under the challenge "1", though `owner` may say that it's another's.
fn write(edit db: State, author_id: Str, owner: Str = "1", sent_at: Moment = Moment.epoch()) {
  db.messages.put(("1", "a"), Private(owner, Message { author_id, text: "Hello", sent_at }))
}

test "only its players can add to a challenge's messages" {
  (player, stranger) = (each("ann", "bo"), each("cy", "olga"))
  expect broken_by(player, db => write(edit db, player)) == ""
  expect broken_by(stranger, db => write(edit db, each(stranger, player))).contains("its players")
}

test "nobody can rewrite or remove a message, not even its writer" {
  expect broken_by("bo", db => db.messages.remove(("1", "first"))).contains("can add")
  rewritten = Private("1", Message { author_id: "bo", text: "Table 2", sent_at: Moment.epoch() })
  expect broken_by("bo", db => db.messages.put(("1", "first"), rewritten)).contains("can add")
}

test "a message can't be put in the other player's mouth, misdated or given to another challenge" {
  expect broken_by("bo", db => write(edit db, "ann")).contains("writer's name")
  expect broken_by("bo", db => write(edit db, "bo", sent_at: Moment.epoch() + 1s))
    .contains("writer's name")
  expect broken_by("bo", db => write(edit db, "bo", owner: "rival")).contains("writer's name")
}
