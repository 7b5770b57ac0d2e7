// The most points that either side of a battle may field. Where one is optional, none is no limit.

pub type PointsLimit = Int where 1 <= it <= 1_000_000, "Enter a whole number from 1 to 1,000,000."
