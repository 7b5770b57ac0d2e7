// Picks units from two armies for the largest battle that has all their marked units, and is within
// a gap and any points limit.
//
// "Largest" needs no tie-break. Given two fair battles, each side's larger total makes a fair
// battle too, so there's always one in which both sides are as strong as they can ever be.
import ../share/army { has_no_repeats, total_points, Unit, Units }
import ../share/points_limit { fits, PointsLimit }

// One player's units in one game system, and those of them that must play.
pub data Army { units: Units, marked: List<Unit> = [] }

pub data Bounds { gap: Size, points_limit: PointsLimit? = none }

pub data Battle { ours: Units, theirs: Units }

// The claims add up points by themselves, so they don't depend on `total_points` being right.
spec fn worth(units: [Unit]) -> Int { units.sum(unit => unit.details.points) }

pub fn is_fair(ours: [Unit], theirs: [Unit], gap: Int) -> Bool {
  claim result == (-gap <= worth(ours) - worth(theirs) <= gap)

  (total_points(ours) - total_points(theirs)).abs() <= gap
}

pub fn is_within_limit(ours: [Unit], theirs: [Unit], limit: PointsLimit?) -> Bool {
  claim result == if limit is some(most) { worth(ours) <= most and worth(theirs) <= most }

  fits(total_points(ours), limit) and fits(total_points(theirs), limit)
}

// Whether some of these units, each taken whole and at most once, come to exactly `points`. Only
// one that isn't marked may be left out.
pub spec fn can_field(units: [Unit], marked: [Unit], points: Int) -> Bool {
  claim if result { 0 <= points <= worth(units) }
  claim if points == worth(units) { result }

  first = units.first() else return points == 0
  can_field(units[1..], marked, points - first.details.points)
    or (not marked.has(first) and can_field(units[1..], marked, points))
}

// Whether `found` is the largest fair battle that has these armies' marked units and fits the
// limit. It may only be none if there's no such battle at all.
pub spec fn is_largest(found: Battle?, ours: Army, theirs: Army, bounds: Bounds) -> Bool {
  battle = found else return is_unbeaten(0, 0, ours, theirs, bounds)
  is_drawn_from(battle.ours, ours.units, ours.marked)
    and is_drawn_from(battle.theirs, theirs.units, theirs.marked)
    and are_best_totals(worth(battle.ours), worth(battle.theirs), ours, theirs, bounds)
}

// Whether a side has only these units, and each of them that's marked.
spec fn is_drawn_from(side: [Unit], units: [Unit], marked: [Unit]) -> Bool {
  side.all(unit => units.has(unit)) and units.all(unit => side.has(unit) or not marked.has(unit))
}

// Whether there's a fair battle with these totals, and no other gives either side more.
pub spec fn are_best_totals(
  our_points: Int,
  their_points: Int,
  ours: Army,
  theirs: Army,
  bounds: Bounds,
) -> Bool {
  is_battle(our_points, their_points, ours, theirs, bounds)
    and is_unbeaten(our_points, their_points, ours, theirs, bounds)
}

spec fn is_unbeaten(
  our_points: Int,
  their_points: Int,
  ours: Army,
  theirs: Army,
  bounds: Bounds,
) -> Bool {
  every a: Int, b: Int {
    if is_battle(a, b, ours, theirs, bounds) { a <= our_points and b <= their_points }
  }
}

// Whether the sides can field `a` and `b` points, with at least one unit each and in bounds.
spec fn is_battle(a: Int, b: Int, ours: Army, theirs: Army, bounds: Bounds) -> Bool {
  a > 0
    and b > 0
    and can_field(ours.units, ours.marked, a)
    and can_field(theirs.units, theirs.marked, b)
    and -bounds.gap <= a - b <= bounds.gap
    and (if bounds.points_limit is some(limit) { a <= limit and b <= limit })
}

pub fn largest_battle(ours: Army, theirs: Army, bounds: Bounds) -> Battle? {
  claim is_largest(result, ours, theirs, bounds)

  (our_points, their_points) = try largest_totals(ours, theirs, bounds)
  Battle {
    ours: muster(ours.units, ours.marked, our_points),
    theirs: muster(theirs.units, theirs.marked, their_points),
  }
}

// Whether a battle is as large as the one that would be picked, and has the marked units too. It
// may make the same totals from other units.
pub fn is_unsurpassed(battle: Battle, ours: Army, theirs: Army, bounds: Bounds) -> Bool {
  claim result == is_largest(battle, ours, theirs, bounds)

  ours.can_send(battle.ours)
    and theirs.can_send(battle.theirs)
    and largest_totals(ours, theirs, bounds)
      == (total_points(battle.ours), total_points(battle.theirs))
}

fn Army.can_send(self, side: [Unit]) -> Bool {
  claim result == is_drawn_from(side, @units, @marked)

  side.all(unit => @units.has(unit)) and @units.all(unit => side.has(unit) or not @marked.has(unit))
}

// Both sides start with as much as the limit allows, and whichever is too far ahead gives up as
// little as it can.
fn largest_totals(ours: Army, theirs: Army, bounds: Bounds) -> (Int, Int)? {
  claim match result {
    some((a, b)) => are_best_totals(a, b, ours, theirs, bounds)
    none => is_unbeaten(0, 0, ours, theirs, bounds)
  }

  limit: Int = bounds.points_limit else max(total_points(ours.units), total_points(theirs.units))
  var our_points = try strongest(ours.units, ours.marked, limit)
  var their_points = try strongest(theirs.units, theirs.marked, limit)
  while (our_points - their_points).abs() > bounds.gap {
    invariant can_field(ours.units, ours.marked, our_points)
    invariant can_field(theirs.units, theirs.marked, their_points)
    invariant our_points <= limit and their_points <= limit
    invariant is_unbeaten(our_points, their_points, ours, theirs, bounds)

    if our_points > their_points {
      our_points = try strongest(ours.units, ours.marked, their_points + bounds.gap)
    } else {
      their_points = try strongest(theirs.units, theirs.marked, our_points + bounds.gap)
    }
  }

  if our_points == 0 or their_points == 0 { none } else { (our_points, their_points) }
}

// The most points that these units can field without going over `limit`, or none if the marked ones
// alone are over it.
fn strongest(units: [Unit], marked: [Unit], limit: Int) -> Int? {
  claim terminates
  claim if result is some(most) { most <= limit and can_field(units, marked, most) }
  claim every points: Int {
    if can_field(units, marked, points) and points <= limit {
      result is some(most) and points <= most
    }
  }

  if limit < 0 { return none }
  everything = total_points(units)
  if everything <= limit { return everything }
  (first, rest) = (units[0].details.points, units[1..])

  // allow(deep-input): It goes one call deeper for each unit, and there are at most ten.
  with_first = strongest(rest, marked, limit - first).map(others => first + others)
  if marked.has(units[0]) { return with_first }
  match (with_first, strongest(rest, marked, limit)) {
    (some(a), some(b)) => max(a, b)
    (_, without_first) => with_first else without_first
  }
}

// The units that come to exactly `points`. Where there's a choice, those listed first get to play.
fn muster(units: [Unit], marked: [Unit], points: Int) -> List<Unit> {
  proved require can_field(units, marked, points) and has_no_repeats(units)
  claim terminates
  claim worth(result) == points and result.size <= units.size
  claim has_no_repeats(result) and is_drawn_from(result, units, marked)

  first = units.first() else return []
  (rest, left) = (units[1..], points - first.details.points)
  if strongest(rest, marked, left) == left {
    // allow(deep-input): It goes one call deeper for each unit, and there are at most ten.
    [first] + muster(rest, marked, left)
  } else {
    muster(rest, marked, points)
  }
}
