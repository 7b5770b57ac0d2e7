// How the screens put figures into words.

pub fn points(count: Int) -> Text {
  if count == 1 { "1 pt" } else { "{count.with_commas()} pts" }
}

pub fn allowed_gap(gap: Int) -> Text {
  if gap == 0 { "Sides must be exactly equal" } else { "Sides may be {points(gap)} apart" }
}
