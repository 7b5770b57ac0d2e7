// Player numbers, which tell apart two people who have the same name.
import server/rules
import ./state { database, State }

// Numbers count up from 1. No row is ever removed, so the next one has never been anyone's.
pub fn assign(edit db: State, user_id: Str) {
  if not db.numbers.has(user_id) { db.numbers.insert(user_id, db.numbers.size() + 1) }
}

// For the accounts that were saved before there were numbers.
pub fn assign_missing() {
  database.change(rules.no_caller(), (db, _) => {
    for user_id in db.names.all().keys() { assign(edit db, user_id) }
  })
}
