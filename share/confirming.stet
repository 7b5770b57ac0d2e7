// What a new gap, points limit or time zone would do, which an organizer has to confirm before it's
// saved.

pub data Impact {
  games: Int = 0,             // How many would lapse.
  challenges: Int = 0,        // The same, of those that were never accepted.
  reopened: List<Text> = [],  // The names of sessions, earliest first.
  ended: List<Text> = [],
}

// The code on the refusal of a change whose impact isn't the one that was confirmed, or of a change
// to a unit that would lapse more than its owner was warned of.
pub const unconfirmed = "unconfirmed"
