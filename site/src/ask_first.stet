// Asking before a change that lapses challenges. Each request carries the count that was shown, and
// the server refuses it as `unconfirmed` if that's out of date. The page then fetches the count
// again, says that things have changed, and waits for another press.
//
// There are three ways in, and these differences between them are meant:
// - An organizer confirms exact counts, so they're asked again even if those have fallen. A player
//   confirms an upper bound, so they're only asked again if it has risen. The server decides both.
// - An organizer's change is tried before any question, since most lapse nothing. A removal is
//   always asked about.
// - A unit's editor asks in its own form, and the others ask in a dialog.
import calls { CallError, Edit }
import widgets/dialog
import ../../share/army { Unit, UnitDetails }
import ../../share/confirming { Impact, unconfirmed }
import ../../src/inbox { ShownChallenge }
import ../../src/units
import ./stages
import ./wording

// ## An organizer's gap, points limit or time zone

// Returns false if they cancel. `save` is given what they've confirmed, which at first is nothing.
pub fn save_if_confirmed(
  question: Str,
  save: fn(Impact) fails CallError,
  preview: fn() -> Impact fails CallError,
  describe: fn(Impact) -> Text,
) -> Bool {
  if await goes_through(() => await save(Impact {})) { return true }
  await ask_until_done(
    await preview(),
    ask: detail => await dialog.confirm(
      question,
      detail,
      accept: "Change it",
      is_destructive: true,
    ),
    send: save,
    recount: preview,
    describe: describe,
    done: "saved",
  )
}

// ## A player's unit

// How many of these would lapse if the unit were edited or removed.
pub fn count_challenges(unit: Unit, challenges: [ShownChallenge]) -> Size {
  challenges.count(it => stages.is_live(it.stage) and it.battle.ours.has(unit))
}

// For the row that shows this unit.
pub helper unit_removal(unit: Unit, challenge_count: Size) {
  live decision = calls.deciding_on(unit)

  // A question doesn't change while it's open, so it only warns of the count that it began with.
  pub action ask() {
    skip if running

    _ = await ask_until_done(
      challenge_count,
      ask: detail => await dialog.confirm(
        "Remove {unit.details.name}?",
        detail,
        accept: "Remove",
        is_destructive: true,
      ),
      send: warned => await Server.units.remove(@decision.seen, warned),
      recount: () => count_challenges(unit, await Server.inbox.list()),
      describe: count => wording.unit_impact(count),
      done: "removed",
    )
  }
}

// For the form that edits this unit. It lasts only while that's open.
pub helper unit_edit(unit: Unit, challenge_count: Size) {
  // The form's warning follows the count, and so may grow an instant before Save is pressed. A
  // higher count therefore only counts as seen once it has stopped a press.
  var warned = challenge_count

  // A warning that has been taken back mustn't cover a later challenge.
  task follow_down {
    restart on challenge_count

    @warned = min(@warned, challenge_count)
  }

  // If the count has risen, this fails, so that the form stays open and shows why.
  pub fn save(change: Edit<UnitDetails>) {
    if await goes_through(() => { await Server.units.update(unit.id, change, @warned) }) { return }
    @warned = count_challenges(unit, await Server.inbox.list())
    fail calls.invalid(
      "{things_have_changed("saved", wording.unit_impact(@warned))} Press Save again to go ahead."
    )
  }
}

// ## What they share

// Asks about `first`, and then about each new count, until `send` goes through. Returns false if
// they cancel.
fn ask_until_done<Count: Copy + Owned>(
  first: Count,
  ask: fn(Str) -> Bool,
  send: fn(Count) fails CallError,
  recount: fn() -> Count fails CallError,
  describe: fn(Count) -> Text,
  done: Str,
) -> Bool {
  var shown = first, detail = describe(first)
  while await ask(detail) {
    if await goes_through(() => await send(shown)) { return true }
    shown = await recount()
    detail = things_have_changed(done, describe(shown))
  }

  false
}

// Returns false if the server refuses it as unconfirmed, and passes on any other failure.
fn goes_through(send: fn() fails CallError) -> Bool {
  await send() catch refusal {
    if refusal.code != unconfirmed { fail refusal }
    return false
  }

  true
}

fn things_have_changed(done: Str, impact: Str) -> Text {
  "Things have changed, so nothing was {done}. {impact}"
}
