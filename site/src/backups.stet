// Replacing the whole diary, and taking it out of the browser.
import browser
import json
import widgets/dialog
import widgets/menus
import widgets/toasts
import ./rules/diary { Diary }
import ./sample
import ./store { Saved }

pub fn download() {
  text = json.encode(Saved { diary: store.diary })
  Files.download(File([text], "thread-diary-{store.today}.json"))
}

// It may be mended by hand, or restored by the version of the page that saved it.
pub fn download_unread() {
  text = store.unread_text() else return
  Files.download(File([text], "thread-diary-unread-{store.today}.json"))
}

pub action restore(file: File) {
  queue if running

  saved = store.read_saved(await Files.read_text(file) else "") else {
    toasts.show("That file isn't a Thread Diary backup, or it's damaged.", kind: :error)
    return
  }

  await replace_diary(saved, "Restore this backup?", "Restore")
}

pub action start_afresh() {
  skip if running

  await replace_diary(Saved { diary: Diary() }, "Start an empty diary?", "Start")
}

pub action show_sample() {
  skip if running

  await replace_diary(
    Saved { diary: sample.diary(store.today), is_sample: true },
    "Load the sample?",
    "Load",
  )
}

fn replace_diary(saved: Saved, question: Str, accept: Str) {
  menus.close_popover()
  detail = "It replaces everything in the diary now, so download a backup first if you want to keep that. Undo goes back only {store.undo_steps} steps, and only until this page is closed or reloaded, or another tab saves."
  if await dialog.confirm(question, detail: detail, accept: accept, is_destructive: true) {
    store.replace_all(saved)
  }
}
