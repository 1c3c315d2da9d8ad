// What has to be said above every screen.
import ../backups
import ../store

pub view Notices() {
  if store.is_unreadable {
    <p class="alert danger" role="alert">
      "The diary that this browser had saved couldn't be read, so it isn't the one that's showing. Keep a copy, since it may yet be mended, and restore a backup if you have one. "
      <button class="small" on.click={backups.download_unread()}>"Download it"</button>
    </p>
  }
  if store.has_save_failed {
    <p class="alert danger" role="alert">
      "This browser couldn't save your last change. Download a backup before you close the page."
    </p>
  }
  if store.is_sample {
    <div class="sample">
      <p>
        <b>"This is a sample. "</b>
        "The diary learns how far a skein goes in your hands, and plans where a change of dye lot won't show. Try logging some stitches."
      </p>
      <button class="small" on.click={backups.start_afresh()}>"Start my own diary"</button>
    </div>
  }
}
