// Picks units from two collections for the largest battle that's within a gap.
//
// "Largest" needs no tie-break. Given two fair battles, each side's larger total makes a fair
// battle too, so there's always one in which both sides are as strong as they can ever be.
import ../share/army { has_no_repeats, total_points, Unit, Units }

pub data Battle { ours: Units, theirs: Units }

// The claims add up points by themselves, so they don't depend on `total_points` being right.
spec fn worth(units: [Unit]) -> Int { units.sum(unit => unit.details.points) }

pub fn is_fair(ours: [Unit], theirs: [Unit], gap: Int) -> Bool {
  claim result == (-gap <= worth(ours) - worth(theirs) <= gap)

  (total_points(ours) - total_points(theirs)).abs() <= gap
}

// Whether some of these units, each taken whole and at most once, come to exactly `points`.
pub spec fn can_field(units: [Unit], points: Int) -> Bool {
  claim if result { 0 <= points <= worth(units) }
  claim if points == worth(units) { result }

  first = units.first() else return points == 0
  can_field(units[1..], points) or can_field(units[1..], points - first.details.points)
}

// Whether `found` is the largest fair battle between these units. It may only be none if there's no
// fair battle at all.
pub spec fn is_largest(found: Battle?, ours: [Unit], theirs: [Unit], gap: Int) -> Bool {
  battle = found else return is_unbeaten(0, 0, ours, theirs, gap)
  battle.ours.all(unit => ours.has(unit))
    and battle.theirs.all(unit => theirs.has(unit))
    and are_best_totals(worth(battle.ours), worth(battle.theirs), ours, theirs, gap)
}

// Whether there's a fair battle with these totals, and no other gives either side more.
pub spec fn are_best_totals(
  our_points: Int,
  their_points: Int,
  ours: [Unit],
  theirs: [Unit],
  gap: Int,
) -> Bool {
  is_battle(our_points, their_points, ours, theirs, gap)
    and is_unbeaten(our_points, their_points, ours, theirs, gap)
}

spec fn is_unbeaten(
  our_points: Int,
  their_points: Int,
  ours: [Unit],
  theirs: [Unit],
  gap: Int,
) -> Bool {
  every a: Int, b: Int {
    if is_battle(a, b, ours, theirs, gap) { a <= our_points and b <= their_points }
  }
}

// Whether the sides can field `a` and `b` points, with at least one unit each and within the gap.
spec fn is_battle(a: Int, b: Int, ours: [Unit], theirs: [Unit], gap: Int) -> Bool {
  a > 0 and b > 0 and can_field(ours, a) and can_field(theirs, b) and -gap <= a - b <= gap
}

pub fn largest_battle(ours: Units, theirs: Units, gap: Size) -> Battle? {
  claim is_largest(result, ours, theirs, gap)

  (our_points, their_points) = largest_totals(ours, theirs, gap)
  if our_points == 0 or their_points == 0 { return none }
  Battle { ours: muster(ours, our_points), theirs: muster(theirs, their_points) }
}

// Both sides start with everything, and whichever is too far ahead gives up as little as it can.
fn largest_totals(ours: [Unit], theirs: [Unit], gap: Size) -> (Int, Int) {
  claim can_field(ours, result.0) and can_field(theirs, result.1)
  claim -gap <= result.0 - result.1 <= gap
  claim is_ceiling(ours, theirs, gap, result.0, result.1)

  var our_points = total_points(ours), their_points = total_points(theirs)
  while (our_points - their_points).abs() > gap {
    invariant can_field(ours, our_points) and can_field(theirs, their_points)
    invariant is_ceiling(ours, theirs, gap, our_points, their_points)

    if our_points > their_points {
      our_points = strongest(ours, their_points + gap)
    } else {
      their_points = strongest(theirs, our_points + gap)
    }
  }

  (our_points, their_points)
}

// No fair battle has more than these totals.
spec fn is_ceiling(
  ours: [Unit],
  theirs: [Unit],
  gap: Int,
  our_points: Int,
  their_points: Int,
) -> Bool {
  every a: Int, b: Int {
    if can_field(ours, a) and can_field(theirs, b) and -gap <= a - b <= gap {
      a <= our_points and b <= their_points
    }
  }
}

// The most points that these units can field without going over `limit`.
fn strongest(units: [Unit], limit: Int) -> Int {
  require limit >= 0
  claim terminates
  claim result <= limit and can_field(units, result)
  claim every points: Int {
    if can_field(units, points) and points <= limit { points <= result }
  }

  everything = total_points(units)
  if everything <= limit { return everything }
  (first, rest) = (units[0].details.points, units[1..])

  // allow(deep-input): It goes one call deeper for each unit, and there are at most ten.
  without_first = strongest(rest, limit)
  if first > limit {
    without_first
  } else {
    max(without_first, first + strongest(rest, limit - first))
  }
}

// The units that come to exactly `points`. Where there's a choice, those listed first get to play.
fn muster(units: [Unit], points: Int) -> List<Unit> {
  proved require can_field(units, points) and has_no_repeats(units)
  claim terminates
  claim worth(result) == points and result.size <= units.size
  claim has_no_repeats(result) and result.all(unit => units.has(unit))

  first = units.first() else return []
  (rest, left) = (units[1..], points - first.details.points)
  if left >= 0 and strongest(rest, left) == left {
    // allow(deep-input): It goes one call deeper for each unit, and there are at most ten.
    [first] + muster(rest, left)
  } else {
    muster(rest, points)
  }
}
