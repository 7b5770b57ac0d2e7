// What a new gap would do, which an organizer has to confirm before it's saved.

// How many games would lapse, and how many challenges that were never accepted.
pub data Impact { games: Int = 0, challenges: Int = 0 }

// The code on the refusal of a change whose impact isn't the one that was confirmed.
pub const unconfirmed = "unconfirmed"
