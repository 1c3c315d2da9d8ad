// The buttons in the top bar, which act on the whole diary.
import icons { Icon }
import ../store

pub view Tools() {
  <div class="tools">
    <button
      class="ghost icon"
      aria-label="Undo"
      title="Undo"
      disabled={not store.can_undo}
      on.click={store.step_back()}
    >
      <Icon name={icons.undo_2}/>
    </button>
    <button
      class="ghost icon"
      aria-label="Redo"
      title="Redo"
      disabled={not store.can_redo}
      on.click={store.step_forward()}
    >
      <Icon name={icons.redo_2}/>
    </button>
  </div>
}
