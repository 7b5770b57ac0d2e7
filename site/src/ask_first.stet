// Asks an organizer about a change that can't be undone, for as long as the server wants an answer.
import calls { CallError }
import widgets/dialog
import ../../share/confirming { Impact, unconfirmed }

// Returns false if they cancel. `save` is given what they've confirmed, which at first is nothing,
// so a change that has no impact is saved at once.
pub fn save_if_confirmed(
  question: Str,
  save: fn(Impact) fails CallError,
  preview: fn() -> Impact fails CallError,
  describe: fn(Impact) -> Text,
) -> Bool {
  var shown: Impact? = none
  loop {
    await save(shown else Impact {}) catch refusal {
      if refusal.code != unconfirmed { fail refusal }
      impact = await preview()
      preface = if shown is none { "" } else { "Things have changed, so nothing was saved. " }
      detail = "{preface}{describe(impact)}"
      if not await dialog.confirm(question, detail, accept: "Change it", is_destructive: true) {
        return false
      }

      shown = impact
      continue
    }

    return true
  }
}
