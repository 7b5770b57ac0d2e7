// Sessions are in the convention's own time, as they are on its printed program, so they read the
// same on a phone that's still set to the zone at home.
import time
import ./names { Name }

// What the clock on the hall's wall says. It's a type of its own so that it can't be compared with
// the server's time by mistake.
pub type HallTime = distinct Int

pub fn hall_time(day: time.Date, of_day: time.TimeOfDay) -> HallTime {
  HallTime(day.at(of_day).ms())
}

pub data SessionDetails { name: Name, day: time.Date, starts: time.TimeOfDay, ends: time.TimeOfDay }

pub fn SessionDetails.ends_next_day(self) -> Bool { @ends < @starts }

pub fn SessionDetails.start(self) -> HallTime { hall_time(@day, @starts) }

fn SessionDetails.end(self) -> HallTime {
  overnight = if @ends_next_day() { 24h } else { 0h }
  HallTime((@day.at(@ends) + overnight).ms())
}

pub fn SessionDetails.is_over(self, now: HallTime) -> Bool { @end() <= now }

pub fn SessionDetails.overlaps(self, other: SessionDetails) -> Bool {
  @start() < other.end() and other.start() < @end()
}

// The server's rules and its mutations both call `is_over` and `overlaps`, so only this would
// notice a mistake in one. A session is over once it has lasted its length, and two that don't
// overlap are never both in progress.
pub proof fn times_are_right(session: SessionDetails, other: SessionDetails, now: HallTime) {
  claim session.is_over(now) == (session.elapsed(now) >= session.length())
  claim if session.is_in_progress(now) and other.is_in_progress(now) { session.overlaps(other) }
}

spec fn SessionDetails.is_in_progress(self, now: HallTime) -> Bool {
  0 <= @elapsed(now) < @length()
}

// These two are in milliseconds.
spec fn SessionDetails.elapsed(self, now: HallTime) -> Int { Int(now) - @day.at(@starts).ms() }

spec fn SessionDetails.length(self) -> Int {
  (@ends.ms_since_midnight() - @starts.ms_since_midnight()).floor_mod(24 * 60 * 60 * 1000)
}
