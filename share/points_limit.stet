// The most points that either side of a battle may field. Where one is optional, none is no limit.

pub type PointsLimit = Int where 1 <= it <= 1_000_000, "Enter a whole number from 1 to 1,000,000."

pub fn fits(points: Int, limit: PointsLimit?) -> Bool {
  claim result == not (limit is some(most) and points > most)

  points <= (limit else return true)
}

pub fn lower(first: PointsLimit?, second: PointsLimit?) -> PointsLimit? {
  claim every points: Int {
    fits(points, result) == (fits(points, first) and fits(points, second))
  }

  claim result == first or result == second

  if first is some(most) and fits(most, second) { first } else { second }
}
