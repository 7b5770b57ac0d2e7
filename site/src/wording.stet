// How the screens put figures into words.
import locale
import time
import ../../share/army { total_points }
import ../../share/timetable { SessionDetails }
import ../../src/matching { Battle }

pub fn points(count: Int) -> Text {
  if count == 1 { "1 pt" } else { "{count.with_commas()} pts" }
}

pub fn figures(count: Int) -> Text { count.with_noun("figure", "figures") }

pub fn totals(battle: Battle) -> Text {
  "{total_points(battle.ours).with_commas()} v {points(total_points(battle.theirs))}"
}

pub fn difference(ours: Int, theirs: Int) -> Text {
  if ours == theirs { "Dead even" } else { "{points((ours - theirs).abs())} apart" }
}

pub fn allowed_gap(gap: Int) -> Text {
  if gap == 0 { "Sides must be exactly equal" } else { "Sides may be {points(gap)} apart" }
}

pub fn hours(session: SessionDetails) -> Text {
  span = "{locale.time(session.starts)} – {locale.time(session.ends)}"
  if session.ends_next_day() { "{span} the next day" } else { span }
}

pub fn day_and_hours(session: SessionDetails) -> Text {
  weekday = locale.weekday_name(session.day.weekday(), short: true)
  "{weekday}, {locale.date(session.day, :month_and_day)} · {hours(session)}"
}

pub fn long_day(day: time.Date) -> Text {
  "{locale.weekday_name(day.weekday())}, {locale.date(day, :month_and_day)}"
}
