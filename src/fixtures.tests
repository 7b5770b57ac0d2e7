// What the scenes start from. Their clock starts on Monday 2027-03-01, just after 09:00 UTC.
import calls { Edit, ExportCall, Seen }
import test_tabs { BrowserTab, css }
import time
import server/scenarios { TestClient }
import ../share/army { total_points, Unit, UnitDetails }
import ../share/confirming { Impact }
import ../share/game_system { SystemDetails }
import ../share/points_limit { PointsLimit }
import ../share/timetable { SessionDetails }
import ./account { signed_in }
import ./challenging { Proposal }
import ./convention { ConventionDetails }
import ./inbox { ShownChallenge }
import ./matching { Battle }
import ./messages
import ./news { Glimpse }
import ./opponents
import ./people { invited }
import ./schedule
import ./sessions { ListedSession }
import ./suggesting
import ./systems
import ./units
import ./answering

// A session on that day in March 2027, from one whole hour to another.
pub fn session(name: Str, day: Int, starts: Int, ends: Int) -> SessionDetails {
  SessionDetails {
    name,
    day: time.Date { year: 2027, month: 3, day },
    starts: time.TimeOfDay { hour: starts, minute: 0, second: 0, ms: 0 },
    ends: time.TimeOfDay { hour: ends, minute: 0, second: 0, ms: 0 },
  }
}

// A convention that's been set up, with the ids of its game systems and its sessions.
pub data Hall { admin: TestClient, saga: Text, bolt_action: Text, morning: Text, evening: Text }

// Sets up the convention, unless that's been done. Both of its sessions are later today.
pub fn open_hall() -> Hall {
  admin = signed_in("admin")
  if admin.send(Server.systems.list()).is_empty() {
    _ = admin.send(Server.systems.add(SystemDetails { name: "Bolt Action", gap: 50 }))
    _ = admin.send(Server.systems.add(SystemDetails { name: "Saga", gap: 10 }))
    _ = admin.send(Server.sessions.add(session("Morning", 1, 10, 12)))
    _ = admin.send(Server.sessions.add(session("Evening", 1, 18, 21)))
  }

  // Ids sort by age, so these are the right ones even if a test has added more.
  [bolt_action, saga, ..] =
    admin.send(Server.systems.list()).map(it => it.id).sorted() else panic("there are two")
  [morning, evening, ..] =
    admin.send(Server.sessions.list()).map(it => it.id).sorted() else panic("there are two")
  Hall { admin, saga, bolt_action, morning, evening }
}

pub data Player { client: TestClient, id: Text }

// Someone who has listed a Saga unit for each of these point values, with a name such as "ann 100".
// They're free in both sessions.
pub fn Hall.attendee(self, name: Str, values: [Int]) -> Player {
  (client, id) = invited(name)
  for points in values {
    client.send(Server.units.add(UnitDetails { name: "{name} {points}", system_id: @saga, points }))
  }

  client.send(Server.schedule.set_free(@morning, true))
  client.send(Server.schedule.set_free(@evening, true))
  Player { client, id }
}

// The same, with units that have names of their own.
pub fn Hall.warband(self, name: Str, listed: [(Str, Int)]) -> Player {
  player = @attendee(name, [])
  for (unit, points) in listed {
    player.client.send(Server.units.add(UnitDetails { name: unit, system_id: @saga, points }))
  }

  player
}

// The hall, Ann and Bo, whose largest battle is 850 points against 855.
pub fn open_warbands() -> (Hall, Player, Player) {
  hall = open_hall()
  ann = hall.warband("ann", [
    ("Guard", 300), ("Riders", 250), ("Archers", 200), ("Levy", 100), ("Warlord", 150),
  ])
  bo = hall.warband("bo", [("Hirdmen", 400), ("Bondi", 295), ("Thralls", 160), ("Jarl", 90)])
  (hall, ann, bo)
}

// Gives a session these details, in place of those that it has now.
pub fn Hall.edit_session(self, session_id: Str, details: SessionDetails) {
  change = Edit.of(@listed(session_id).details, details)
  _ = @admin.send(Server.sessions.update(session_id, change))
}

pub fn Hall.cancel(self, session_id: Str) {
  @admin.send(Server.sessions.cancel(Seen.of(@listed(session_id))))
}

fn Hall.listed(self, session_id: Str) -> ListedSession {
  @admin.send(Server.sessions.list()).first_where(it => it.id == session_id)
    else panic("no such session")
}

pub fn Player.unit(self, points: Int) -> Unit {
  @client.send(Server.units.mine()).first_where(unit => unit.details.points == points)
    else panic("no such unit")
}

pub fn Player.named(self, name: Str) -> Unit {
  @client.send(Server.units.mine()).first_where(unit => unit.details.name == name)
    else panic("no such unit")
}

pub fn Player.mark(self, name: Str, must_play: Bool = true) {
  @client.send(Server.units.set_must_play(@named(name).id, must_play))
}

// They've been warned that it may lapse all of their challenges.
pub fn Player.reprice(self, old_points: Int, points: Int) {
  unit = @unit(old_points)
  change = Edit.of(unit.details, UnitDetails { ..unit.details, points })
  _ = @client.send(Server.units.update(unit.id, change, @client.send(Server.inbox.list()).size))
}

// The call that sends the Saga battle that's on offer now.
pub fn Hall.challenge(
  self,
  sender: Player,
  opponent: Player,
  session_id: Str,
  limit: PointsLimit? = none,
) -> ExportCall<Text> {
  battle = sender.client.send(Server.opponents.offer(@saga, opponent.id, limit)).battle
    else panic("no fair battle")
  Server.challenging.send(@saga, opponent.id, @proposal(battle, session_id), session_id, limit)
}

// This battle, with that session as it's shown now.
pub fn Hall.proposal(self, battle: Battle, session_id: Str) -> Seen<Proposal> {
  listed = @admin.send(Server.sessions.list())
  Seen.of(Proposal { battle, session: listed.first_where(it => it.id == session_id)?.details })
}

// The call that answers a challenge by suggesting this session, as it's shown now.
pub fn Hall.suggestion(self, challenge_id: Str, session_id: Str) -> ExportCall<Text> {
  listed = @admin.send(Server.sessions.list()).first_where(it => it.id == session_id)
  Server.suggesting.send(challenge_id, session_id, Seen.of(listed?.details))
}

// A battle in words, as in "Guard, Levy (400) v Hirdmen (400)".
pub fn in_words(found: Battle?) -> Text {
  battle = found else return "no battle"
  [battle.ours, battle.theirs]
    .map(side => "{side.map(unit => unit.details.name).join(", ")} ({total_points(side)})")
    .join(" v ")
}

pub fn Hall.offered(self, player: Player, opponent: Player, limit: PointsLimit? = none) -> Text {
  in_words(player.client.send(Server.opponents.offer(@saga, opponent.id, limit)).battle)
}

pub fn Player.sees(self, challenge_id: Str) -> ShownChallenge {
  @client.send(Server.inbox.one(challenge_id))
}

// Marks a challenge as read, as opening it does.
pub fn Player.look_at(self, challenge_id: Str) {
  ShownChallenge { stage, session: details, .. } = @sees(challenge_id)
  message_count = @client.send(Server.messages.list(challenge_id)).size
  @client.send(Server.news.mark_read(challenge_id, Glimpse {
    stage,
    session: details,
    message_count,
  }))
}

// The call that accepts a challenge as it's shown now.
pub fn Player.acceptance(self, challenge_id: Str) -> ExportCall<()> {
  Server.answering.accept(challenge_id, Seen.of(@sees(challenge_id).session))
}

// What they're told when this call is refused.
pub fn Player.refusal<T: Owned>(self, call: ExportCall<T>) -> Text {
  _ = @client.send(call) catch e { return e.message }
  "It wasn't refused."
}

// The errors and warnings that the page shows about what was sent or typed.
pub fn warnings(tab: BrowserTab) -> List<Text> {
  tab.texts(css("#notices > *, .form-error, .field-error"))
}

pub fn Hall.saga_details(self) -> SystemDetails {
  copy @admin.send(Server.systems.list())[1].details
}

// This confirms whatever the change does, and returns that.
pub fn Hall.set_saga(self, details: SystemDetails) -> Impact {
  confirmed = @admin.send(Server.systems.update_impact(@saga, details))
  _ = @admin.send(Server.systems.update(@saga, Edit.of(@saga_details(), details), confirmed))
  confirmed
}

pub fn Hall.set_saga_gap(self, gap: Int) { _ = @set_saga(SystemDetails { ..@saga_details(), gap }) }

pub fn Hall.set_saga_limit(self, points_limit: PointsLimit?) {
  _ = @set_saga(SystemDetails { ..@saga_details(), points_limit })
}

// This confirms whatever the new zone does.
pub fn Hall.set_zone(self, zone: Str) {
  saved = @admin.send(Server.convention.details())
  change = Edit.of(saved, ConventionDetails { ..saved, zone })
  confirmed = @admin.send(Server.convention.zone_impact(zone))
  _ = @admin.send(Server.convention.update(change, confirmed))
}

// Ann has challenged Bo for the morning, with 300 points against 295, and leaves out a unit of 100.
// This returns the hall, Ann, Bo and the challenge's id.
pub fn open_duel() -> (Hall, Player, Player, Text) {
  hall = open_hall()
  (ann, bo) = (hall.attendee("ann", [100, 300]), hall.attendee("bo", [295]))
  id = ann.client.send(hall.challenge(ann, bo, hall.morning))
  (hall, ann, bo, id)
}
