// A stitching log that learns how far a skein goes, and plans where a change of dye lot will hide.
import ./views/worktable { Worktable }

view Page() {
  <div class="page">
    <header>
      <h1><img src="/icon.svg" alt=""/>"Thread Diary"</h1>
    </header>
    <main><Worktable/></main>
  </div>
}
