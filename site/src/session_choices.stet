// A choice of one session, for a form that sends a challenge.
import ../../src/sessions { ListedSession }
import ./wording

pub view SessionChoices(legend: Str, choices: [ListedSession], chosen_id: Str, on.choose: Text) {
  <fieldset class="choices">
    <legend>{legend}</legend>
    for choice in choices {
      <label>
        <input
          type="radio"
          name="session"
          checked={chosen_id == choice.id}
          on.change={on.choose(choice.id)}
        />
        <span>
          <strong>{choice.details.name}</strong>
          <small>{wording.day_and_hours(choice.details)}</small>
        </span>
      </label>
    }
  </fieldset>
}
