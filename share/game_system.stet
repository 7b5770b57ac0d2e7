// A set of rules that people play by, as an organizer enters it.
import ./names { Name }
import ./points_limit { PointsLimit }

// How many points apart the two sides of a battle may be.
pub type Gap = Int where 0 <= it <= 100_000, "Enter a whole number from 0 to 100,000."

pub data SystemDetails { name: Name, gap: Gap, points_limit: PointsLimit? = none }
