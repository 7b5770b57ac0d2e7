// Who may change what, and how. `State.rules` runs these after every change.
import server/saved_state { Tx }
import ./roles { Role }
import ./state { State }

fn is_by_organizer(tx: Tx) -> Bool { tx.role >= Role.organizer.rank() }

pub fn for_organizers(before: State, after: State, edit tx: Tx) {
  is_untouched = after.systems.all_changes(before.systems, (_, _, _) => false)
    and after.sessions.all_changes(before.sessions, (_, _, _) => false)
    and after.convention == before.convention
  kept_setup = tx.keeps_rule(
    "only an organizer can set up the convention",
    is_untouched or is_by_organizer(tx),
  )
  proved require kept_setup

  // Otherwise one game in each of two sessions could put someone at two tables at once.
  are_apart =
    after.sessions.all_changes(before.sessions, (id, _, _) => not overlaps_another(after, id))
  tx.guard_rule("no two sessions overlap", are_apart)
}

fn overlaps_another(db: State, id: Str) -> Bool {
  session = db.sessions.get(id) else return false
  not session.is_canceled and db.sessions.all().to_list().any(((other_id, other)) => {
    other_id != id and not other.is_canceled and other.details.overlaps(session.details)
  })
}

pub fn for_attendees(before: State, after: State, edit tx: Tx) {
  only_own_name = after.names.all_changes(before.names, (id, _, _) => id == tx.user_id)
  tx.guard_rule("only an organizer can name someone else", only_own_name or is_by_organizer(tx))
}
