import ../share/army { UnitDetails }

pub fn units_worth(values: [Int]) -> Units {
  List.filled_by(values.size, i => Unit {
    id: "{i}",
    details: UnitDetails { name: "Unit", system_id: "saga", points: values[i] },
  })
}

// The units whose points are in `marks` must play.
fn army_worth(values: [Int], marks: [Int]) -> Army {
  units = units_worth(values)
  Army { marked: units.filter(unit => marks.has(unit.details.points)), units }
}

// The points of the units that each side fields, as in "60+40 v 100".
fn picked(
  ours: [Int],
  theirs: [Int],
  gap: Size,
  marks: [Int] = [],
  limit: PointsLimit? = none,
) -> Text {
  battle = largest_battle(army_worth(ours, marks), army_worth(theirs, marks), Bounds {
    gap,
    points_limit: limit,
  }) else return "no battle"

  [battle.ours, battle.theirs]
    .map(side => side.map(unit => "{unit.details.points}").join("+"))
    .join(" v ")
}

expect picked([100], [110], 10) == "100 v 110"
expect picked([100], [111], 10) == "no battle"
expect picked([], [5], 10) == "no battle"

// A side with no units is within the gap here, but isn't a battle.
expect picked([5], [500], 10) == "no battle"

// Counting the 50 twice, or half of the 100, would make this even.
expect picked([50], [100], 0) == "no battle"

// Taking the dearest unit first would miss this.
expect picked([70, 60, 40], [100], 0) == "60+40 v 100"

// A larger battle beats a closer one.
expect picked([100, 10], [100], 10) == "100+10 v 100"

// Both sides have to leave something out.
expect picked([100, 200, 1000], [150, 155, 600], 5) == "100+200 v 150+155"

// Of two ways to make a total, the units that are listed first play.
expect picked([100, 60, 40], [100], 0) == "100 v 100"

test "two full collections whose totals alternate all the way down have no battle" {
  ours = List.filled_by(10, i => 100 * 2.pow(i))
  expect picked(ours, ours.map(points => points + 1), 0) == "no battle"
}

// The marked 40 takes the place of a unit that's listed before it.
expect picked([100, 60, 40], [100], 0, marks: [40]) == "60+40 v 100"

// A mark on one side can make both sides smaller, or leave no battle.
expect picked([300, 50], [300, 55], 2, marks: [50]) == "no battle"
expect picked([300, 205], [300, 200, 400], 0, marks: [205]) == "no battle"
expect picked([300, 200], [400, 100, 205], 5, marks: [205]) == "300 v 100+205"

// A total that equals the limit fits, and the gap doesn't stretch it.
expect picked([100, 50], [105, 50], 10, limit: 105) == "100 v 105"
expect picked([100, 50], [105, 50], 10, limit: 104) == "50 v 50"
expect picked([100, 50], [105, 50], 10, marks: [100], limit: 99) == "no battle"

test "a battle is unsurpassed if it has the largest totals and the marked units" {
  (ours, theirs) = (army_worth([100, 60, 40], []), army_worth([100], []))
  (first, rest) = (
    Battle { ours: ours.units[..1], theirs: theirs.units },
    Battle { ours: ours.units[1..], theirs: theirs.units },
  )

  expect is_unsurpassed(each(first, rest), ours, theirs, Bounds { gap: 0 })
  expect not is_unsurpassed(first, ours, theirs, Bounds { gap: 40 })
  expect not is_unsurpassed(first, army_worth([100, 60, 40], [40]), theirs, Bounds { gap: 0 })
  expect not is_unsurpassed(rest, army_worth([100], []), theirs, Bounds { gap: 0 })
}

// Every choice of one or more units that has all the marked ones and fits. Those with earlier units
// come first.
fn all_forces(army: Army, limit: PointsLimit?) -> List<List<Unit>> {
  var forces = List<List<Unit>>()
  for choice in reverse 1..(1 << army.units.size) {
    var force = List<Unit>()
    for i, unit in army.units {
      if ((choice >> (army.units.size - 1 - i)) & 1) == 1 { force.push(unit) }
    }

    if limit is some(most) and total_points(force) > most { continue }
    if army.marked.all(unit => force.has(unit)) { forces.push(force) }
  }

  forces
}

// The largest fair battle, from trying every pair of forces.
pub fn best_by_trying(ours: Army, theirs: Army, gap: Int, limit: PointsLimit?) -> Battle? {
  var by_total = Map<Int, List<Unit>>()
  for force in all_forces(theirs, limit) { _ = by_total.get_or_insert(total_points(force), force) }

  var best: Battle? = none, best_size = 0
  for force in all_forces(ours, limit) {
    our_total = total_points(force)
    for their_total in (our_total - gap)..=(our_total + gap) {
      if our_total + their_total > best_size and by_total.get(their_total) is some(answer) {
        best = Battle { ours: force, theirs: answer }
        best_size = our_total + their_total
      }
    }
  }

  best
}

// Up to ten units. `step` picks the ones that are marked, and 0 marks none.
fn drawn_army(drawn: [u8], step: u8) -> Army {
  units = units_worth(drawn[..min(drawn.size, 10)].map(n => Int(n) + 1))
  Army {
    marked: units.filter(unit => step > 0 and unit.details.points % (Int(step) % 8 + 2) == 0),
    units,
  }
}

test "it agrees with trying every pair of forces" (
  a: List<u8>,
  b: List<u8>,
  drawn_gap: u8,
  step: u8,
  drawn_limit: u16,
) {
  gap = Int(drawn_gap) % 12
  for marking in [0, step] {
    (ours, theirs) = (drawn_army(a, marking), drawn_army(b, marking))
    for limit in [none, PointsLimit.of(Int(drawn_limit) % 1500 + 1)] {
      expect largest_battle(ours, theirs, Bounds { gap, points_limit: limit })
        == best_by_trying(ours, theirs, gap, limit)
    }
  }
}
