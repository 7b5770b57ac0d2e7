// What the server saves. Rows are held in memory, and each change is synced to a log on disk before
// the reply is sent.
import unicode
import server/members
import server/private_rows { Private }
import server/saved_state
import server/store
import ../share/army { Units }
import ../share/game_system { SystemDetails }
import ../share/names { Name, UserName }
import ../share/timetable { HallTime, SessionDetails }
import ./challenge { Challenge, ChallengeIndexes, Status, Terms }
import ./endings
import ./invariants
import ./promises
import ./roles { Role }
import ./rules

// A row's `details` are the part that a form may set.
pub data GameSystem { details: SystemDetails }

// A canceled session is kept, since the challenges that lapsed with it still name it.
pub data Session { details: SessionDetails, is_canceled: Bool = false }

// All the units that one attendee packed, whichever game systems they're for.
pub data Collection { units: Units }

// A form shows the message that follows the `where`.
pub type MessageText = Text
  where not it.is_blank() and it.char_count() <= 500, "Write a message of up to 500 characters."

pub data Message { author_id: Text, text: MessageText, sent_at: Moment }

pub data Convention { name: Name, zone: Text }

pub type State {
  pub convention: Convention = Convention { name: "Our convention", zone: "UTC" },

  // By user id. Show these to others, and not email addresses.
  pub names: store.Table<Text, UserName> = store.Table(),

  // By user id. A withdrawn invitation's row stays, so that its number goes to nobody else.
  pub numbers: store.Table<Text, Int, store.InMemory, NumberIndexes> = store.Table(),
  pub systems: store.Table<Text, GameSystem, store.InMemory, SystemIndexes> = store.Table(),
  pub sessions: store.Table<Text, Session> = store.Table(),
  pub collections: store.Table<Text, Collection> = store.Table(),  // by user id

  // The units that must play, by user id and unit id. A mark isn't part of its unit, since changing
  // one isn't an edit.
  pub marks: store.Table<(Text, Text), ()> = store.Table(),
  pub free: store.Table<(Text, Text), ()> = store.Table(),  // by user id and session id
  pub challenges: store.Table<Text, Challenge, store.InMemory, ChallengeIndexes> = store.Table(),
  pub unread: store.Table<(Text, Text), ()> = store.Table(),  // by user id and challenge id

  // By challenge id and message id. A row's owner is its challenge, which both players share.
  pub messages: store.Table<(Text, Text), Private<Message>> = store.Table(),
}

pub State is store.Tables

pub fn State.units_of(self, player_id: Str) -> Units { @collections.get(player_id)?.units else [] }

pub fn State.is_marked(self, player_id: Str, unit_id: Str) -> Bool {
  @marks.has((player_id, unit_id))
}

pub fn State.is_free(self, player_id: Str, session_id: Str) -> Bool {
  @free.has((player_id, session_id))
}

pub fn State.has_game(self, player_id: Str, session_id: Str) -> Bool {
  claim result == @is_playing(player_id, session_id)

  @challenges.count_by(it => it.game, (player_id, session_id)) > 0
}

// What `has_game` means, with no index to get wrong.
pub spec fn State.is_playing(self, player_id: Str, session_id: Str) -> Bool {
  any id: Text {
    @challenges.row(id) is some(Challenge { terms, status: :accepted | :played })
      and terms.session_id == session_id
      and (terms.challenger.player_id == player_id or terms.opponent.player_id == player_id)
  }
}

// Whether they could take on a game in this session.
pub fn State.is_available(self, player_id: Str, session_id: Str) -> Bool {
  @is_free(player_id, session_id) and not @has_game(player_id, session_id)
}

pub fn State.system_of(self, terms: Terms) -> SystemDetails {
  @systems.get(terms.system_id)?.details else panic("a game system that's in use is never removed")
}

pub fn State.session_of(self, terms: Terms) -> Session {
  @sessions.get(terms.session_id) else panic("a session is never removed")
}

// Whether a session at this time would overlap no other that's still on.
pub spec fn State.has_room_for(self, session_id: Str, details: SessionDetails) -> Bool {
  every id: Text {
    if id != session_id and @sessions.row(id) is some(other) and not other.is_canceled {
      not other.details.overlaps(details)
    }
  }
}

// Nothing is saved at the moment that a session ends, so the saved status may be behind this.
pub fn State.status_at(self, saved: Challenge, clock: HallTime) -> Status {
  is_over = @session_of(saved.terms).details.is_over(clock)
  match saved.status {
    :waiting if is_over => :expired
    :accepted if is_over => :played
    else => saved.status
  }
}

pub data NumberIndexes { number: store.Index<Int> }

pub NumberIndexes is store.Indexes<Text, Int> {
  fn add_keys(edit self, _user_id: Text, number: Int) { @number.add_unique(number) }
}

pub data SystemIndexes { name: store.Index<Text> }

pub SystemIndexes is store.Indexes<Text, GameSystem> {
  fn add_keys(edit self, _id: Text, system: GameSystem) {
    @name.add_unique(unicode.name_key(system.details.name))
  }
}

pub const database = saved_state.Database<State>.new()

// Users sign in with an email address that they've shown is theirs. Their session is in a cookie.
pub const store_options: saved_state.Options = saved_state.Options {
  members: members.Options {
    token_transport: :cookie,
    names: :confirmed_emails,
    top_role: Role.admin.rank(),  // An admin who leaves can then be removed by another.
  },
}

pub State is saved_state.Stored {
  keeps_members = true
  keeps_jobs = true
  staff_role = Role.organizer.rank()  // The lowest rank for an export that takes `Staff`.

  // This runs after every change, whichever mutation, job or sign-up made it. If a rule is broken,
  // nothing is saved. Where a rule has a `proved require`, no mutation can break it at all.
  fn rules(before: State, after: State, edit tx: saved_state.Tx) {
    // A new table won't compile until it's listed here, as a reminder to give it a rule.
    State {
      convention: _,
      names: _,
      numbers: _,
      systems: _,
      sessions: _,
      collections: _,
      marks: _,
      free: _,
      challenges: _,
      unread: _,
      messages: _,
    } = after

    tx.guard_rule("only an organizer can name someone else", rules.only_own_name(before, after, tx))

    kept_names = tx.keeps_rule(
      "a new name can be seen, and doesn't disturb the text round it",
      rules.new_names_are_readable(before, after),
    )
    proved require kept_names

    kept_numbers = tx.keeps_rule(
      "a new account gets a player number, which never changes",
      rules.numbers_are_for_good(before, after),
    )
    proved require kept_numbers

    kept_apart = tx.keeps_rule("no two sessions overlap", rules.sessions_are_apart(before, after))
    proved require kept_apart

    kept_setup = tx.keeps_rule(
      "only an organizer can set up the convention",
      rules.only_organizers_set_up(before, after, tx),
    )
    proved require kept_setup

    kept_past = tx.keeps_rule(
      "a session that's over or canceled never changes, and none is removed or put in the past",
      rules.past_sessions_are_fixed(before, after, tx),
    )
    proved require kept_past

    kept_own_units =
      tx.keeps_rule("only you can change your units", rules.only_own_units(before, after, tx))
    proved require kept_own_units

    kept_own_marks = tx.keeps_rule(
      "only you can mark or unmark your units",
      rules.only_own_marks(before, after, tx),
    )
    proved require kept_own_marks

    kept_own_time =
      tx.keeps_rule("only you can say you're free", rules.only_own_time(before, after, tx))
    proved require kept_own_time

    kept_terms = tx.keeps_rule(
      "a challenge is sent by its challenger, and its terms never change",
      rules.terms_are_the_senders(before, after, tx),
    )
    proved require kept_terms

    kept_largest = tx.keeps_rule(
      "a new challenge is the largest fair battle between its players",
      rules.battles_are_largest(before, after),
    )
    proved require kept_largest

    tx.guard_rule(
      "one player sends another only so many challenges for a session",
      rules.nobody_is_flooded(before, after),
    )

    kept_answers = tx.keeps_rule(
      "only the right player answers a challenge, and an ended one stays ended",
      rules.answers_are_in_turn(before, after, tx),
    )
    proved require kept_answers

    kept_timing = tx.keeps_rule(
      "a challenge expires or counts as played when its session is over, and only then",
      endings.are_on_time(before, after, tx),
    )
    proved require kept_timing

    kept_zone = tx.keeps_rule(
      "a new time zone leaves nothing expired or played in a session that it reopens",
      endings.follow_the_zone(before, after, tx),
    )
    proved require kept_zone

    kept_reasons = tx.keeps_rule(
      "a challenge ends only for a reason that's true",
      endings.reasons_are_true(before, after, tx),
    )
    proved require kept_reasons

    kept_messages = tx.keeps_rule(
      "only its players can add to a challenge's messages",
      rules.only_players_write(before, after, tx),
    )
    proved require kept_messages

    // This is here, and not in rules.stet, since any route could call a helper that opens messages.
    is_signed = after.messages.all_changes(before.messages, (key, _, added) => {
      added?.read(private_rows.read_as(key.0)) is some(message)
        and message.author_id == tx.user_id
        and message.sent_at == tx.now
    })

    kept_signature =
      tx.keeps_rule("a message is saved in its writer's name, at the time it's sent", is_signed)
    proved require kept_signature

    // This never runs. Only tests skip the proof, as package.stet's limits make sure.
    if not tx.skips_proof {
      proved require if promises.are_kept(before) { promises.are_kept(after) }
      proved require if promises.numbers_differ(before) { promises.numbers_differ(after) }
    }
  }

  // These run after every change too, and a new release tests them on the rows that it starts with.
  fn invariants(before: State, after: State, edit checks: saved_state.Checks) {
    kept_one_game = checks.keeps_rule(
      "nobody holds two games in one session",
      invariants.one_game_a_session(before, after),
    )
    proved require kept_one_game

    kept_units = checks.keeps_rule(
      "a challenge lapses if a unit in it is edited",
      invariants.units_are_current(before, after),
    )
    proved require kept_units

    kept_gap = checks.keeps_rule(
      "the two totals are within the allowed gap",
      invariants.totals_are_within_gap(before, after),
    )
    proved require kept_gap

    kept_limit = checks.keeps_rule(
      "neither side is over its game system's points limit",
      invariants.sides_fit_the_limit(before, after),
    )
    proved require kept_limit

    kept_free = checks.keeps_rule(
      "a challenge lapses if a player is no longer free",
      invariants.players_are_free(before, after),
    )
    proved require kept_free

    kept_session = checks.keeps_rule(
      "a challenge lapses if its session is canceled",
      invariants.sessions_are_on(before, after),
    )
    proved require kept_session

    kept_no_game = checks.keeps_rule(
      "nobody has a challenge waiting in a session where they have a game",
      invariants.nobody_waits_with_a_game(before, after),
    )
    proved require kept_no_game

    kept_one_waiting = checks.keeps_rule(
      "two players have only one challenge waiting in a session",
      invariants.one_waiting_a_pair(before, after),
    )
    proved require kept_one_waiting
  }
}
