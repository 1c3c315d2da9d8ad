// The buttons in the top bar, which act on the whole diary.
import icons { Icon }
import uploads
import widgets/menus
import ../backups
import ../store

pub view Tools() {
  <div class="tools">
    <button
      class="ghost icon"
      aria-label="Undo"
      data-tip="Undo"
      disabled={not store.can_undo}
      on.click={store.step_back()}
    >
      <Icon name={icons.undo_2}/>
    </button>
    <button
      class="ghost icon"
      aria-label="Redo"
      data-tip="Redo"
      disabled={not store.can_redo}
      on.click={store.step_forward()}
    >
      <Icon name={icons.redo_2}/>
    </button>
    <menus.Popover
      class="ghost icon"
      aria-label="Backups"
      data-tip="Backups"
      popup_label="Keeping your diary"
    >
      view label() { <Icon name={icons.archive}/> }
      <div class="backups">
        <p class="muted">
          "Your diary is kept only in this browser, so download a backup now and then."
        </p>
        <button on.click={backups.download()}>"Download a backup"</button>
        if store.has_unread_text {
          <button on.click={backups.download_unread()}>
            "Download the diary that couldn't be read"
          </button>
        }
        <uploads.FileButton
          accept=".json"
          multiple={false}
          on.files={for file in value { backups.restore(file) }}
        >
          "Restore a backup…"
        </uploads.FileButton>
        <button class="ghost" on.click={backups.start_afresh()}>"Start an empty diary…"</button>
        <button class="ghost" on.click={backups.show_sample()}>"Load the sample…"</button>
      </div>
    </menus.Popover>
  </div>
}
