// The field for a player's own points limit. A screen keeps its text in the address, as it was
// typed, so that a mistyped limit is never taken for an empty one.
import ../../share/points_limit { PointsLimit }

// This gives none for an empty field, and also for text that's refused.
pub fn read_limit(typed: Str) -> PointsLimit? {
  text = typed.trim()
  number = try text.replace(",", "").to_int()
  if text.has(',') and text != number.with_commas() { none } else { PointsLimit.of(number) }
}

pub fn is_refused(typed: Str) -> Bool { not typed.is_blank() and read_limit(typed) is none }

pub view LimitField(edit typed: Text) {
  <div class="limit-field">
    <label>
      "Points limit"
      <input
        inputmode="numeric"
        autocomplete="off"
        placeholder="None"
        aria-invalid={if is_refused(@typed) { "true" }}
        value={edit @typed}
      />
    </label>
    if is_refused(@typed) {
      <small class="field-error" role="alert">"Enter a whole number from 1 to 1,000,000."</small>
    }
  </div>
}
