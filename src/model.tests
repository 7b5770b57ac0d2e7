// Plays a random convention on the real server and on a plain model that's written from NOTES.md.
// The proofs would pass a server that refused too much or listed nobody, and this wouldn't.
import calls { Edit, ExportCall, Seen }
import random
import server/scenarios { kill, start, wait }
import ../share/army { Unit, UnitDetails }
import ../share/confirming { Impact }
import ../share/game_system { SystemDetails }
import ../share/points_limit { PointsLimit }
import ./answering
import ./challenging
import ./convention
import ./fixtures { Hall, open_hall, Player }
import ./inbox { Stage }
import ./main { play }
import ./matching { Army, Battle, best_by_trying }
import ./opponents { Search }
import ./schedule
import ./suggesting
import ./units

// ## The model

// Players are numbered, and `stage` is as the sender sees it.
data Plan {
  id: Text,
  sender: Int,
  receiver: Int,
  system_id: Text,
  session_id: Text,
  battle: Battle,
  limit: PointsLimit?,
  stage: Stage = :sent,
  is_spoiled: Bool = false,  // It will lapse whenever its session isn't over.
}

fn Plan.has(self, player: Int) -> Bool { player == @sender or player == @receiver }

data Model {
  gaps: Map<Text, Int>,
  units: List<List<Unit>>,
  free: Set<(Int, Text)>,
  ends: Map<Text, Int>,  // The hour at which each session ends.
  limits: Map<Text, PointsLimit?> = Map(),
  marks: Set<Text> = Set(),  // by unit id
  utc_hour: Int = 9,
  hours_ahead: Int = 0,
  canceled: List<Text> = [],
  plans: List<Plan> = [],
}

fn Model.is_over(self, session_id: Str) -> Bool {
  @utc_hour + @hours_ahead >= (@ends.get(session_id) else panic("no such session"))
}

fn Model.is_open(self, session_id: Str) -> Bool {
  not @is_over(session_id) and not @canceled.has(session_id)
}

fn Model.has_game(self, player: Int, session_id: Str) -> Bool {
  @plans.any(it => it.has(player) and it.session_id == session_id and it.stage is :accepted)
}

fn Model.can_meet(self, first: Int, second: Int, session_id: Str) -> Bool {
  first != second
    and @is_open(session_id)
    and [first, second].all(
      it => @free.has((it, Text(session_id))) and not @has_game(it, session_id)
    )
}

fn Model.is_waiting_between(self, first: Int, second: Int, session_id: Str) -> Bool {
  @plans.any(it => {
    it.stage is :sent and it.has(first) and it.has(second) and it.session_id == session_id
  })
}

fn Model.can_challenge(self, sender: Int, receiver: Int, session_id: Str) -> Bool {
  attempts = @plans.count(it => {
    (it.sender, it.receiver) == (sender, receiver) and it.session_id == session_id
  })

  @can_meet(sender, receiver, session_id)
    and not @is_waiting_between(sender, receiver, session_id)
    and attempts < 20
}

// Whether this has both players' marked units, and no battle that has them is larger.
fn Model.is_still_best(self, plan: Plan) -> Bool {
  Plan { sender, receiver, system_id, battle, limit, .. } = plan
  best = @best(sender, receiver, system_id, limit) else return false
  @army(sender, system_id).marked.all(unit => battle.ours.has(unit))
    and @army(receiver, system_id).marked.all(unit => battle.theirs.has(unit))
    and (points(best.ours), points(best.theirs)) == (points(battle.ours), points(battle.theirs))
}

fn Model.best(self, first: Int, second: Int, system_id: Str, limit: PointsLimit?) -> Battle? {
  best_by_trying(
    @army(first, system_id),
    @army(second, system_id),
    @gap(system_id),
    @limit(system_id, limit),
  )
}

fn Model.army(self, player: Int, system_id: Str) -> Army {
  listed = @units[player].filter(it => it.details.system_id == system_id)
  Army { marked: listed.filter(it => @marks.has(it.id)), units: listed }
}

fn Model.gap(self, system_id: Str) -> Int { @gaps.get(system_id) else panic("no such system") }

// The lower of a player's own limit and the game system's.
fn Model.limit(self, system_id: Str, own: PointsLimit?) -> PointsLimit? {
  copy [own, @limits.get(system_id) else none].filter_map(it => it).min()
}

fn points(force: [Unit]) -> Int { force.sum(unit => unit.details.points) }

// Looks at every challenge afresh after every step, where the server looks only at some.
fn Model.settle(edit self) {
  for i in 0..@plans.size {
    plan = copy @plans[i]
    if plan.stage is not :sent | :accepted | :expired | :played { continue }
    is_game = plan.stage is :accepted | :played
    is_spoiled = plan.is_spoiled or not @can_go_ahead(plan, is_game)
    @plans[i].is_spoiled = is_spoiled
    @plans[i].stage = match (@is_over(plan.session_id), is_spoiled) {
      (true, _) => if is_game { :played } else { :expired }
      (false, true) => :lapsed
      (false, false) => if is_game { :accepted } else { :sent }
    }
  }
}

// Counts what lapses, which is what an organizer has to have been told.
fn Model.settle_and_count(edit self) -> Impact {
  before = copy @plans
  @settle()
  var impact = Impact {}
  for i, plan in before {
    if plan.stage is :lapsed or @plans[i].stage is not :lapsed { continue }
    if plan.stage is :accepted | :played { impact.games += 1 } else { impact.challenges += 1 }
  }

  impact
}

fn Model.can_go_ahead(self, plan: Plan, is_game: Bool) -> Bool {
  Plan { sender, receiver, session_id, battle, .. } = plan
  not @canceled.has(session_id)
    and (points(battle.ours) - points(battle.theirs)).abs() <= @gap(plan.system_id)
    and max(points(battle.ours), points(battle.theirs))
      <= (@limit(plan.system_id, none) else 1_000_000)
    and battle.ours.all(unit => @units[sender].has(unit))
    and battle.theirs.all(unit => @units[receiver].has(unit))
    and [sender, receiver].all(player => @free.has((player, copy session_id)))
    and (is_game or not [sender, receiver].any(player => @has_game(player, session_id)))
}

// ## Steps, each taken on both

data World { hall: Hall, players: List<Player>, model: Model, dice: random.Rng }

fn open_world(seed: u32) -> World {
  hall = open_hall()
  var players = List<Player>(), listed = List<List<Unit>>(), free = Set<(Int, Text)>()
  for number, name in ["ann", "bo", "cy", "di"] {
    player = hall.attendee(name, [100 + 4 * number, 50])
    listed.push(player.client.send(Server.units.mine()))
    players.push(player)
    for session_id in [hall.morning, hall.evening] { _ = free.add((number, session_id)) }
  }

  gaps = Map.of([(hall.saga, 10), (hall.bolt_action, 50)], pair => pair)
  ends = Map.of([(hall.morning, 12), (hall.evening, 21)], pair => pair)
  World { hall, players, model: Model { gaps, units: listed, free, ends }, dice: random.new(seed) }
}

fn World.step(edit self) {
  who = @dice.below(4)
  session_id = copy if @dice.below(2) == 0 { @hall.morning } else { @hall.evening }
  system_id = copy if @dice.below(4) == 0 { @hall.bolt_action } else { @hall.saga }
  match @dice.below(152) {
    0..=34 => @challenge(who, @dice.below(4), system_id, session_id)
    35..=64 => @answer(who)
    65..=82 => @change_units(who, system_id)
    83..=92 => @set_free(who, session_id, @dice.below(2) == 0)
    93..=96 => @set_saga(4 * @dice.below(4), @hall.saga_details().points_limit)
    97 if @model.is_open(session_id) => {
      @hall.cancel(session_id)
      @model.canceled.push(session_id)
    }
    98 if @model.utc_hour == 9 => {
      wait(3h)
      @model.utc_hour = 12
    }
    100..=107 => @set_zone(@dice.below(3))
    108..=123 => @mark(who, @dice.below(3) > 0)
    124..=128 => @set_saga(@hall.saga_details().gap, @draw_limit())
    129..=131 => @set_saga(4 * @dice.below(4), @draw_limit())
    132..=151 => @suggest(who, session_id)
    else => {
      kill()
      start([])
    }
  }

  @model.settle()
}

// These are on and around the totals that the players' units make.
fn World.draw_limit(edit self) -> PointsLimit? {
  if @dice.below(2) == 0 {
    none
  } else {
    PointsLimit.of([50, 104, 150, 157, 158, 210][@dice.below(6)])
  }
}

// Sends a call, which has to succeed if the model allows it, and to be refused if not.
fn World.attempt<T: Owned>(self, who: Int, call: ExportCall<T>, is_allowed: Bool) -> T? {
  reply = @players[who].client.send(call) catch refusal {
    expect not is_allowed and refusal.kind is :invalid | :forbidden | :not_found
    return none
  }

  expect is_allowed
  some(reply)
}

fn World.challenge(edit self, sender: Int, receiver: Int, system_id: Str, session_id: Str) {
  if sender == receiver { return }
  opponent_id = @players[receiver].id
  limit = @draw_limit()
  offered =
    @players[sender].client.send(Server.opponents.offer(system_id, opponent_id, limit)).battle
  expect offered == @model.best(sender, receiver, system_id, limit)

  battle = offered else return
  is_allowed = @model.can_challenge(sender, receiver, session_id)
  call = Server.challenging.send(
    system_id,
    opponent_id,
    @hall.proposal(battle, session_id),
    session_id,
    limit,
  )
  id = @attempt(sender, call, is_allowed) else return
  @model.plans.push(Plan {
    id,
    sender,
    receiver,
    system_id,
    session_id,
    battle,
    limit: @model.limit(system_id, limit),
  })
}

// This mostly picks a recent challenge and one of its players, so that many answers count.
fn World.answer(edit self, anyone: Int) {
  if @model.plans.is_empty() { return }
  at = @model.plans.size - 1 - @dice.below(min(@model.plans.size, 4))
  plan = copy @model.plans[at]
  who = [plan.receiver, plan.receiver, plan.sender, anyone][@dice.below(4)]
  is_waiting = plan.stage is :sent
  (call, is_allowed, stage) = match @dice.below(6) {
    0 => (Server.answering.decline(plan.id), is_waiting and who == plan.receiver, Stage.declined)
    1 => (Server.answering.withdraw(plan.id), is_waiting and who == plan.sender, Stage.withdrawn)
    2 => (
      Server.answering.call_off(plan.id),
      plan.stage is :accepted and plan.has(who),
      Stage.called_off,
    )
    else => (
      @players[plan.receiver].acceptance(plan.id),
      is_waiting and who == plan.receiver,
      Stage.accepted,
    )
  }

  if @attempt(who, call, is_allowed) is not none { @model.plans[at].stage = stage }
}

// This mostly picks a waiting challenge, its receiver and its other session.
fn World.suggest(edit self, anyone: Int, any_session: Str) {
  if @model.plans.is_empty() { return }
  from = @dice.below(@model.plans.size)
  at = from + (@model.plans[from..].find_where(it => it.stage is :sent) else 0)
  plan = copy @model.plans[at]
  who = if @dice.below(5) == 0 { anyone } else { plan.receiver }
  other_session = if plan.session_id == @hall.morning { @hall.evening } else { @hall.morning }
  session_id = Text(if @dice.below(5) == 0 { any_session } else { other_session[..] })

  if plan.stage is :sent {
    expected = [@hall.morning, @hall.evening].filter(id => {
      id != plan.session_id
        and @model.can_meet(plan.sender, plan.receiver, id)
        and not @model.is_waiting_between(plan.sender, plan.receiver, id)
    })

    shown = @players[plan.receiver].client.send(Server.suggesting.choices(plan.id))
    expect shown.map(it => it.id) == expected
  }

  is_allowed = plan.stage is :sent
    and who == plan.receiver
    and session_id != plan.session_id
    and @model.can_challenge(who, plan.sender, session_id)
    and @model.is_still_best(plan)
  id = @attempt(who, @hall.suggestion(plan.id, session_id), is_allowed) else return
  @model.plans[at].stage = :declined
  @model.plans.push(Plan {
    id,
    sender: plan.receiver,
    receiver: plan.sender,
    system_id: plan.system_id,
    session_id,
    battle: Battle { ours: plan.battle.theirs, theirs: plan.battle.ours },
    limit: @model.limit(plan.system_id, plan.limit),
  })
}

fn World.change_units(edit self, who: Int, system_id: Str) {
  details = UnitDetails { name: "Levy", system_id, points: [50, 100, 108][@dice.below(3)] }
  client = @players[who].client
  listed = copy @model.units[who]
  at = @dice.below(listed.size + 2)
  if at >= listed.size {
    if listed.size == 10 { return }
    client.send(Server.units.add(details))
    @model.units[who].push(Unit { id: client.send(Server.units.mine())[listed.size].id, details })
    return
  }

  is_removal = @dice.below(3) == 0
  var changed = copy @model
  if is_removal { changed.units[who].remove(at) } else { changed.units[who][at].details = details }
  Impact { games, challenges, .. } = changed.settle_and_count()

  // The player was warned of the true count, or of one more or one fewer.
  warned = Size.of(games + challenges + @dice.below(3) - 1) else 0
  is_allowed = warned >= games + challenges
  unit = listed[at]
  if is_removal {
    _ = @attempt(who, Server.units.remove(Seen.of(unit), warned), is_allowed)
  } else {
    _ = @attempt(
      who,
      Server.units.update(unit.id, Edit.of(unit.details, details), warned),
      is_allowed,
    )
  }

  if is_allowed { @model = changed }
}

// This sometimes picks a unit that's someone else's.
fn World.mark(edit self, who: Int, must_play: Bool) {
  owner = if @dice.below(5) == 0 { @dice.below(4) } else { who }
  if @model.units[owner].is_empty() { return }
  id = copy @model.units[owner][@dice.below(@model.units[owner].size)].id
  if @attempt(who, Server.units.set_must_play(id, must_play), owner == who) is none { return }
  if must_play { _ = @model.marks.add(id) } else { _ = @model.marks.swap_remove(id) }
}

fn World.set_free(edit self, who: Int, session_id: Str, is_free: Bool) {
  is_allowed = @model.is_open(session_id) and (is_free or not @model.has_game(who, session_id))
  if @attempt(who, Server.schedule.set_free(session_id, is_free), is_allowed) is none { return }
  if is_free {
    _ = @model.free.add((who, Text(session_id)))
  } else {
    _ = @model.free.swap_remove((who, Text(session_id)))
  }
}

fn World.set_saga(edit self, gap: Int, limit: PointsLimit?) {
  shown = @hall.set_saga(SystemDetails { name: "Saga", gap, points_limit: limit })
  @model.limits[@hall.saga] = limit
  @model.gaps[@hall.saga] = gap
  expect shown == @model.settle_and_count()
}

fn World.set_zone(edit self, choice: Int) {
  (zone, hours_ahead) = [("UTC", 0), ("America/New_York", -5), ("Asia/Tokyo", 9)][choice]
  shown = @hall.admin.send(Server.convention.zone_impact(zone))
  @hall.set_zone(zone)
  before = copy @model
  @model.hours_ahead = hours_ahead
  var expected = @model.settle_and_count()
  for (id, name) in [(@hall.morning, "Morning"), (@hall.evening, "Evening")] {
    if @model.is_open(id) and not before.is_open(id) { expected.reopened.push(name) }
    if before.is_open(id) and not @model.is_open(id) { expected.ended.push(name) }
  }

  expect shown == expected
}

// ## What each player has to be shown

fn World.check_challenges(self, who: Int) {
  expected = @model.plans.filter(plan => plan.has(who)).map(plan => {
    stage: Stage = if plan.stage is :sent and who == plan.receiver {
      :to_answer
    } else {
      plan.stage
    }

    side = if who == plan.sender { plan.battle.ours } else { plan.battle.theirs }
    left_out = @model.army(who, plan.system_id).marked
      .filter(unit => plan.stage is :sent | :accepted and not side.has(unit))
    (plan.id, stage, side, left_out, plan.limit)
  })

  shown = @players[who].client.send(Server.inbox.list()).sorted_by(it => it.id[..])
  expect shown.map(it => (it.id, it.stage, it.battle.ours, it.left_out, it.points_limit))
    == expected
}

fn World.check_opponents(self, who: Int, limit: PointsLimit?) {
  var expected = List<(Text, Text, (Int, Int), List<Text>)>()
  for other, player in @players {
    names = [(@hall.morning, Text("Morning")), (@hall.evening, Text("Evening"))]
      .filter(((id, _)) => @model.can_meet(who, other, id))
      .map(((_, name)) => name)
    for system_id, _ in @model.gaps {
      battle = @model.best(who, other, system_id, limit) else continue
      totals = (points(battle.ours), points(battle.theirs))
      if not names.is_empty() { expected.push((player.id, system_id, totals, names)) }
    }
  }

  shown = @players[who].client.send(Server.opponents.find(Search {}, 99, limit)).matches
    .map(it => (it.opponent_id, it.system.id, (it.ours.sum(), it.theirs.sum()), it.session_names))
  expect shown.sorted() == expected.sorted()
  expect shown.map(it => -(it.2.0 + it.2.1)) == expected.map(it => -(it.2.0 + it.2.1)).sorted()
}

test "the server agrees with a plain model of the convention" (seed: u32) with scenarios {
  set_time_limit(5m)
  play(() => {
    var world = open_world(seed)
    for _ in 0..76 {
      world.step()
      for who in 0..4 {
        world.check_challenges(who)
        limit = world.draw_limit()
        world.check_opponents(who, limit)
      }
    }
  })
}
