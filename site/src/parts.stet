// Small views that several screens share.
import icons { Icon }
import widgets/dialog
import ../../src/account { NameTag }

// A name is only ever plain text, so nothing that's typed into one can look like this.
pub view PlayerNumber(number: Int) { <span class="player-number">"#{number}"</span> }

// The <bdi> keeps a right-to-left name from changing places with its number.
pub view PlayerName(tag: NameTag) {
  <bdi>{tag.name}</bdi> " " <PlayerNumber number={tag.number}/>
}

pub view FormDialog(title: Str, on.close, children: view()) {
  <dialog.Dialog aria-label={title} on.close={on.close()}>
    <div class="stack">
      <h2>{title}</h2>
      children()
    </div>
  </dialog.Dialog>
}

pub view SaveOrCancel(on.cancel) {
  <footer>
    <button type="button" on.click={on.cancel()}>"Cancel"</button>
    <button class="primary">"Save"</button>
  </footer>
}

pub view EditButton(subject: Str, ...button) {
  <button class="ghost icon" aria-label="Edit {subject}" data-tip="Edit" ...>
    <Icon name={icons.pencil}/>
  </button>
}

pub view RemoveButton(subject: Str, ...button) {
  <button class="ghost icon" aria-label="Remove {subject}" data-tip="Remove" ...>
    <Icon name={icons.trash}/>
  </button>
}
