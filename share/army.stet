// Units of figures, and what they add up to.
import ./names { Name }

pub const max_units = 10

pub type Points = Int where 1 <= it <= 100_000, "Enter a whole number from 1 to 100,000."
pub type Figures = Int where 1 <= it <= 999, "Enter a whole number from 1 to 999."

pub data UnitDetails { name: Name, system_id: Text, points: Points, figures: Figures = 1 }
pub data Unit { key id: Text, details: UnitDetails }

// Both a collection and a side in a battle have this type, so neither can count a unit twice.
pub type Units = List<Unit> where it.size <= max_units and has_no_repeats(it)

pub fn has_no_repeats(units: [Unit]) -> Bool {
  claim result == every i in 0..units.size {
    every j in 0..i { units[j].id != units[i].id }
  }

  for i, unit in units {
    if units[..i].any(earlier => earlier.id == unit.id) { return false }
  }

  true
}

pub fn total_points(units: [Unit]) -> Int { units.sum(unit => unit.details.points) }

pub fn in_system(units: [Unit], system_id: Str) -> List<Unit> {
  units.filter(unit => unit.details.system_id == system_id)
}
