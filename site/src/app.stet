// A stitching log that learns how far a skein goes, and plans where a change of dye lot will hide.
import router
import widgets/dialog
import widgets/tabs
import widgets/toasts
import widgets/tooltips
import ./rules/edits
import ./rules/logging
import ./rules/trials
import ./sample
import ./store
import ./views/journal { Journal }
import ./views/lessons { Lessons }
import ./views/notices { Notices }
import ./views/shopping_list { ShoppingList }
import ./views/thread_box { ThreadBox }
import ./views/tools { Tools }
import ./views/worktable { Worktable }

// The diary is written only by a change that's checked, by replacing it, or by Undo and Redo.
claim never uses Storage.set except [
  store.change,
  store.replace_all,
  store.step_back,
  store.step_forward,
]

// It's never replaced unless she has just agreed to that.
claim before store.replace_all(_) { dialog.confirm returned true }

// An entry is written only by way of the check on its skein, except in the sample or in a trial
// that isn't saved. That check is waived only if she has just said that it should be.
claim never uses edits.log except [logging.log, sample.diary, trials.first_stitch]

claim before logging.log(_, _, _, _, is_confirmed) {
  not is_confirmed or dialog.confirm returned true
}

table Screen | label: Str      | short_label: Str {
  worktable  | "Worktable"     | "Worktable"
  thread     | "Thread box"    | "Thread"
  shopping   | "Shopping list" | "Shopping"
  stitches   | "Your stitches" | "Stitches"
  diary      | "Diary"         | "Diary"
}

view Page(edit screen: Screen = :worktable) at "/" {
  <div class="page">
    <header>
      <h1><img src="/icon.svg" alt=""/>"Thread Diary"</h1>
      <tabs.Tabs
        id="screens"
        class="screens"
        aria-label="Screens"
        items={Screen.all}
        selected={@screen}
        on.select={@screen = value}
      >
        view label(item) {
          <span class="whole-label">{item.label}</span>
          <span class="short-label" aria-hidden="true">{item.short_label}</span>
        }
      </tabs.Tabs>
      <Tools/>
    </header>
    <main>
      <Notices/>
      <tabs.Panel id="screens" class="screen">
        match @screen {
          :worktable => <Worktable/>
          :thread => <ThreadBox/>
          :shopping => <ShoppingList/>
          :stitches => <Lessons/>
          :diary => <Journal/>
        }
      </tabs.Panel>
    </main>
    <dialog.ConfirmDialog/>
    <toasts.ToastList/>
    <tooltips.Tooltips/>
  </div>
}

// A host may serve the page at another address, such as /index.html.
view Elsewhere() at else {
  task go_home { router.replace("/") }

  <a href="/">"Open the diary"</a>
}
