// Small pieces that several screens share.
import colors { Color }
import icons { Icon }
import widgets/dialog
import ../rules/forecast { Standing }
import ../selection
import ../store
import ../words

pub view Swatch(color: Color) {
  <span class="swatch" style.background-color={color}></span>
}

pub view StandingBadge(standing: Standing) {
  <span
    class="badge standing"
    class.danger={standing.is_short()}
    class.success={standing is :finished(_)}
  >
    {words.standing(store.diary, standing)}
  </span>
}

pub view Problem(message: Text?) {
  if message is some(text) { <p class="alert danger" role="alert">{text}</p> }
}

// A form in a dialog. A stray click outside it doesn't throw away what's been typed, and nor does
// another tab, which could otherwise move the worktable from under it.
pub view FormDialog(
  title: Str,
  accept: Str,
  problem: Text?,
  children: view(),
  on.submit,
  on.close,
  other_buttons: view() = view() {},
) {
  task hold_the_worktable { selection.hold() }

  <dialog.AlertDialog role="dialog" aria-label={title} on.close={on.close()}>
    <form class="stack" on.submit={on.submit()}>
      <h2>{title}</h2>
      children()
      <Problem message={problem}/>
      <footer>
        other_buttons()
        <button type="button" on.click={on.close()}>"Cancel"</button>
        <button class="primary">{accept}</button>
      </footer>
    </form>
  </dialog.AlertDialog>
}

// This doesn't ask first, since Undo brings back whatever it removes.
pub view RemoveButton(...button) {
  <button type="button" class="ghost danger aside" ...>"Remove"</button>
}

pub view EditButton(what: Str, ...button) {
  <button
    type="button"
    class="ghost icon small"
    aria-label="Edit {what}"
    data-tip="Edit {what}"
    ...
  >
    <Icon name={icons.pencil}/>
  </button>
}
