// A stitching log that learns how far a skein goes, and plans where a change of dye lot will hide.
import icons { Icon }
import widgets/toasts
import ./store
import ./views/worktable { Worktable }

view Page() {
  <div class="page">
    <header>
      <h1><img src="/icon.svg" alt=""/>"Thread Diary"</h1>
      <div class="tools">
        <button
          class="ghost icon"
          aria-label="Undo"
          title="Undo"
          disabled={not store.can_undo}
          on.click={store.step_back()}
        >
          <Icon name={icons.undo_2}/>
        </button>
        <button
          class="ghost icon"
          aria-label="Redo"
          title="Redo"
          disabled={not store.can_redo}
          on.click={store.step_forward()}
        >
          <Icon name={icons.redo_2}/>
        </button>
      </div>
    </header>
    <main><Worktable/></main>
    <toasts.ToastList/>
  </div>
}
