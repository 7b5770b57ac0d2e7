import ../share/army { UnitDetails }

pub fn units_worth(values: [Int]) -> Units {
  List.filled_by(values.size, i => Unit {
    id: "{i}",
    details: UnitDetails { name: "Unit", system_id: "saga", points: values[i] },
  })
}

// The points of the units that each side fields, as in "60+40 v 100".
fn picked(ours: [Int], theirs: [Int], gap: Size) -> Text {
  battle = largest_battle(units_worth(ours), units_worth(theirs), gap) else return "no battle"
  [battle.ours, battle.theirs]
    .map(side => side.map(unit => "{unit.details.points}").join("+"))
    .join(" v ")
}

expect picked([100], [110], 10) == "100 v 110"
expect picked([100], [111], 10) == "no battle"
expect picked([], [5], 10) == "no battle"

// A side with no units is within the gap here, but isn't a battle.
expect picked([5], [500], 10) == "no battle"

// Counting the 50 twice, or half of the 100, would make this even.
expect picked([50], [100], 0) == "no battle"

// Taking the dearest unit first would miss this.
expect picked([70, 60, 40], [100], 0) == "60+40 v 100"

// A larger battle beats a closer one.
expect picked([100, 10], [100], 10) == "100+10 v 100"

// Both sides have to leave something out.
expect picked([100, 200, 1000], [150, 155, 600], 5) == "100+200 v 150+155"

// Of two ways to make a total, the units that are listed first play.
expect picked([100, 60, 40], [100], 0) == "100 v 100"

test "two full collections whose totals alternate all the way down have no battle" {
  ours = List.filled_by(10, i => 100 * 2.pow(i))
  expect picked(ours, ours.map(points => points + 1), 0) == "no battle"
}

// Every total that one or more of these values add up to.
pub fn all_totals(values: [Int]) -> Set<Int> {
  var totals = Set<Int>()
  for choice in 1..(1 << values.size) {
    var total = 0
    for i, value in values {
      if ((choice >> i) & 1) == 1 { total += value }
    }

    _ = totals.add(total)
  }

  totals
}

test "it agrees with trying every pair of forces" (a: List<u8>, b: List<u8>, drawn_gap: u8) {
  ours = a[..min(a.size, 10)].map(n => Int(n) + 1)
  theirs = b[..min(b.size, 10)].map(n => Int(n) + 1)
  gap = Int(drawn_gap) % 12
  their_totals = all_totals(theirs)
  var best = 0
  for our_total in all_totals(ours) {
    for their_total in (our_total - gap)..=(our_total + gap) {
      if their_totals.has(their_total) { best = max(best, our_total + their_total) }
    }
  }

  found = largest_battle(units_worth(ours), units_worth(theirs), gap)
  expect (found.map(battle => total_points(battle.ours) + total_points(battle.theirs)) else 0)
    == best
}
