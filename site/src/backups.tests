import test_tabs { css, open_tab }
import ./pages { log_stitches, motif_figures, open_with }
import ./rules/edits
import ./rules/fixtures { begun_rose, buy, january, one_rose, rose }
import ./rules/units { SkeinId }

with test_tabs

test "leaving the sample asks first, and can be undone" {
  tab = open_tab("/")
  tab.click("Start my own diary")
  tab.click("Cancel")
  expect tab.count(css(".motif")) == 17
  tab.click("Start my own diary")
  tab.click("Start")
  expect tab.is_visible("A clean cloth") and not tab.is_visible("Start my own diary")
  tab.click("Undo")
  expect tab.count(css(".motif")) == 17
  tab.click("Redo")
  tab.reload()
  expect tab.is_visible("A clean cloth")
}

test "her diary comes back after she has tried the sample and held an arrow key" {
  set_time_limit(3m)
  tab = open_with(begun_rose())
  tab.click("Backups")
  tab.click("Load the sample…")
  tab.click("Load")
  tab.focus("Corner bud on the cloth")
  tab.key_down("right")
  for _ in 0..50 { tab.key_repeat("right") }
  tab.key_up("right")
  while not tab.is_disabled("Undo") { tab.click("Undo") }
  expect tab.texts(css(".commission strong")) == ["Banner"]
}

test "the question before a replacement names each thing that puts it beyond Undo" {
  set_time_limit(3m)
  limit = each("50 steps", "reloaded", "another tab")
  tab = open_with(begun_rose())
  tab.add_file("backup.json", "application/json", json.encode(Saved { diary: one_rose() }).bytes)
  tab.click("Backups")
  tab.type(css("input[type=file]"), "backup.json")
  expect tab.has_text(css("dialog"), limit)
  tab.click("Restore")
  match limit {
    "50 steps" => for at in 0..50 { tab.press_in("Rose on the cloth", ["up", "down"][at % 2]) }
    "reloaded" => tab.reload()
    else => open_tab("/").press_in("Rose on the cloth", "up")
  }

  while not tab.is_disabled("Undo") { tab.click("Undo") }
  expect motif_figures(tab)[0] == "0 of 300 stitches"
}

test "a backup brings the diary back in another browser" {
  tab = open_with(begun_rose())
  log_stitches(tab, "25")
  tab.click("Backups")
  tab.click("Download a backup")
  backup = tab.downloads()[0]
  expect backup.name == "thread-diary-2027-03-01.json"
  phone = open_tab("/", browser: "phone")
  phone.add_file("backup.json", "application/json", backup.body)
  phone.click("Backups")
  phone.type(css("input[type=file]"), "backup.json")
  phone.click("Restore")
  expect motif_figures(phone) == ["125 of 300 stitches", "needs 1.9 m"]
}

fn rose_in_two_lots() -> Text {
  var mixed = begun_rose()
  _ = buy(edit mixed, "B", 8000)
  edits.log(edit mixed, january(2), :opened(SkeinId(2)))
  edits.log(edit mixed, january(2), :stitched(rose, SkeinId(2), 5, :satin, 2))
  json.encode(Saved { diary: mixed })
}

test "a file that's damaged, or has a motif in two lots, isn't restored" {
  text = each(rose_in_two_lots(), `{}`, "Dear diary")
  tab = open_with(begun_rose())
  tab.add_file("backup.json", "application/json", text.bytes)
  tab.click("Backups")
  tab.type(css("input[type=file]"), "backup.json")
  expect tab.is_visible("That file isn't a Thread Diary backup, or it's damaged.")
  expect motif_figures(tab)[0] == "100 of 300 stitches"
}

test "she's told if what was saved can't be read, or if saving fails" {
  tab = open_with(begun_rose())
  expect tab.count(css("main > .alert.danger")) == 0
  tab.set_storage_full(true)
  log_stitches(tab, "5")
  expect tab.has_text(css("main > .alert.danger"), "couldn't save")
  tab.set_storage_full(false)
  tab.store(:unsent, "thread-diary", "scribble")
  tab.reload()
  expect tab.has_text(css("main > .alert.danger"), "couldn't be read")
}

test "a saved diary that can't have happened isn't read, and the next save keeps a copy of it" {
  tab = open_tab("/")
  tab.store(:unsent, "thread-diary", rose_in_two_lots())
  tab.reload()
  expect tab.has_text(css("main > .alert.danger"), "couldn't be read")
  expect tab.count(css(".motif")) == 17
  log_stitches(tab, "5")
  expect tab.stored(:unsent, "thread-diary.unread") == rose_in_two_lots()
}

test "a saved diary that can't be read can be downloaded" {
  tab = open_tab("/")
  tab.store(:unsent, "thread-diary", rose_in_two_lots())
  tab.reload()
  tab.click("Download it")
  expect tab.downloads().map(file => file.body) == [rose_in_two_lots().bytes]
}

const unread_button = "Download the diary that couldn't be read"

test "whatever she does after a diary couldn't be read, she can still download it" {
  set_time_limit(3m)
  saved = json.encode(Saved { diary: begun_rose() })
  newer = saved.replace(`"stet_version":2`, `"stet_version":99`)
  text = each(rose_in_two_lots(), saved.first_bytes(saved.size / 2), newer)
  tab = open_with(begun_rose())
  tab.click("Backups")
  expect not tab.is_visible(unread_button)
  tab.press("escape")
  tab.store(:unsent, "thread-diary", text)
  if each(false, true) { tab.reload() }
  match each("nothing", "log", "undo", "other tab", "start afresh", "restore") {
    "nothing" => {}
    "log" => log_stitches(tab, "5")
    "undo" => {
      log_stitches(tab, "5")
      tab.click("Undo")
    }
    "other tab" => log_stitches(open_tab("/"), "5")
    "start afresh" => {
      tab.click("Backups")
      tab.click("Start an empty diary…")
      tab.click("Start")
    }
    else => {
      tab.add_file("backup.json", "application/json", saved.bytes)
      tab.click("Backups")
      tab.type(css("input[type=file]"), "backup.json")
      tab.click("Restore")
    }
  }

  for _ in 0..2 {
    tab.click("Backups")
    tab.click(unread_button)
    tab.reload()
  }

  expect tab.downloads().map(file => file.body) == [text.bytes, text.bytes]
}
