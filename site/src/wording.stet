// How the screens put figures into words.
import locale
import time
import ../../share/army { total_points, Unit }
import ../../share/confirming { Impact }
import ../../share/game_system { SystemDetails }
import ../../share/timetable { SessionDetails }
import ../../src/matching { Battle }

pub fn points(count: Int) -> Text {
  if count == 1 { "1 pt" } else { "{count.with_commas()} pts" }
}

pub fn figures(count: Int) -> Text { count.with_noun("figure", "figures") }

pub fn names(units: [Unit]) -> Text { locale.list(units.map(unit => unit.details.name)) }

pub fn totals(battle: Battle) -> Text {
  "{total_points(battle.ours).with_commas()} v {points(total_points(battle.theirs))}"
}

pub fn difference(ours: Int, theirs: Int) -> Text {
  if ours == theirs { "Dead even" } else { "{points((ours - theirs).abs())} apart" }
}

pub fn gap_and_limit(system: SystemDetails) -> Text {
  gap = allowed_gap(system.gap)
  if system.points_limit is some(limit) { "{gap} · Limit of {points(limit)}" } else { gap }
}

fn allowed_gap(gap: Int) -> Text {
  if gap == 0 { "Sides must be exactly equal" } else { "Sides may be {points(gap)} apart" }
}

pub fn organizers_limit(system: Str, limit: Int) -> Text {
  "The organizers' limit for {system} is {points(limit)}."
}

// The warning for a unit that's in this many challenges.
pub fn unit_impact(challenge_count: Int) -> Text {
  if challenge_count == 0 { return "" }
  "It's in {how_many(challenge_count, "challenge")}, which will lapse even if already accepted."
}

pub fn system_impact(impact: Impact) -> Text {
  lapses(impact, "accepted game", "waiting challenge")
}

pub fn zone_impact(impact: Impact) -> Text {
  var text = ""
  if not impact.reopened.is_empty() { text.add("{locale.list(impact.reopened)} would reopen. ") }
  if not impact.ended.is_empty() { text.add("{locale.list(impact.ended)} would end. ") }
  text + lapses(impact, "game", "other challenge")
}

fn lapses(impact: Impact, game: Str, challenge: Str) -> Text {
  if impact.games == 0 and impact.challenges == 0 { return "Nothing would lapse." }
  (games, challenges) = (how_many(impact.games, game), how_many(impact.challenges, challenge))
  "{games} and {challenges} would lapse. This can't be undone."
}

fn how_many(count: Int, noun: Str) -> Text { count.with_noun(noun, "{noun}s") }

pub fn hours(session: SessionDetails) -> Text {
  span = "{locale.time(session.starts)} – {locale.time(session.ends)}"
  if session.ends_next_day() { "{span} the next day" } else { span }
}

pub fn day_and_hours(session: SessionDetails) -> Text {
  weekday = locale.weekday_name(session.day.weekday(), short: true)
  "{weekday}, {locale.date(session.day, :month_and_day)} · {hours(session)}"
}

pub fn long_day(day: time.Date) -> Text {
  "{locale.weekday_name(day.weekday())}, {locale.date(day, :month_and_day)}"
}
