// Changing the stitch or the strands of a motif that has entries.
import test_tabs { BrowserTab, css, open_tab }
import ./pages { log_stitches, motif_figures, open_with, skein_choices }
import ./rules/edits
import ./rules/fixtures { january, one_rose, rose, skein_a }

with test_tabs

// One open skein of 8 m, and a rose of 300 satin stitches with 4 strands, which take 20 mm each.
fn open_heavy_rose() -> BrowserTab {
  var diary = one_rose()
  diary.motifs[rose].strands = 4
  edits.log(edit diary, january(1), :opened(skein_a))
  open_with(diary)
}

fn change_rose(tab: BrowserTab, field: Str, value: Str) {
  tab.click("Edit Rose")
  tab.type(field, value)
  tab.click("Save motif")
}

fn restore(tab: BrowserTab, backup: [u8]) {
  tab.add_file("backup.json", "application/json", backup)
  tab.click("Backups")
  tab.type(css("input[type=file]"), "backup.json")
  tab.click("Restore")
}

test "unpicked thread stays spent when the motif is to be redone another way" {
  (field, value, need) = each(("Strands", "2", "4.1 m"), ("Stitch", "stem", "3.2 m"))
  tab = open_heavy_rose()
  log_stitches(tab, "300")
  log_stitches(tab, "300", button: "Unpick")
  change_rose(tab, field, value)
  expect skein_choices(tab).last() == "Skein 1 of lot A (about 2.0 m left)"
  expect tab.texts(css(".shortage li"))
    == ["Rose (Banner) needs {need}, and no one lot has that to spare."]
}

test "each entry keeps its strands, through a reload and a backup" {
  tab = open_heavy_rose()
  log_stitches(tab, "100")
  change_rose(tab, "Strands", "2")
  log_stitches(tab, "100")
  expect skein_choices(tab) == ["Skein 1 of lot A (about 5.0 m left)"]
  expect motif_figures(tab)[1] == "needs 1.1 m"
  tab.reload()
  tab.click("Backups")
  tab.click("Download a backup")
  phone = open_tab("/", browser: "phone")
  restore(phone, tab.downloads()[0].body)
  for page in [tab, phone] {
    expect skein_choices(page) == ["Skein 1 of lot A (about 5.0 m left)"]
    expect motif_figures(page)[1] == "needs 1.1 m"
  }

  phone.click("Diary")
  phone.click("Delete entry 2")
  phone.click("Worktable")
  expect skein_choices(phone) == ["Skein 1 of lot A (about 7.0 m left)"]
}

const correction = "The earlier entries were wrong too, so give them this stitch and these strands"

test "a slip in typing is corrected in the earlier entries, as one step for Undo" {
  tab = open_heavy_rose()
  log_stitches(tab, "100")
  tab.click("Edit Rose")
  tab.type("Strands", "2")
  tab.click(correction)
  tab.click("Save motif")
  expect skein_choices(tab) == ["Skein 1 of lot A (about 7.0 m left)"]
  expect motif_figures(tab)[1] == "needs 2.2 m"
  tab.click("Undo")
  expect skein_choices(tab) == ["Skein 1 of lot A (about 6.0 m left)"]
  expect motif_figures(tab)[1] == "needs 4.4 m"
  expect tab.has_text(css("#motif-panel"), "4 strands")
}

test "the diary shows each entry's own stitch and strands, until they're corrected" {
  var diary = one_rose()
  edits.log(edit diary, january(1), :opened(skein_a))
  tab = open_with(diary)
  log_stitches(tab, "100")
  change_rose(tab, "Strands", "4")
  log_stitches(tab, "50")
  tab.click("Diary")
  expect tab.texts(css("tbody td:is(:nth-child(2), :nth-child(3))"))[..4]
    == ["50 stitches on Rose", "Satin, 4 strands", "100 stitches on Rose", "Satin, 2 strands"]
  tab.click("Worktable")
  tab.click("Edit Rose")
  tab.click(correction)
  tab.click("Save motif")
  tab.click("Diary")
  expect tab.texts(css("tbody td:nth-child(3)")) == ["Satin, 4 strands", "Satin, 4 strands", ""]
}

test "the box is offered once there are entries, and is unticked each time" {
  tab = open_heavy_rose()
  tab.click("Edit Rose")
  expect not tab.is_visible(correction)
  tab.click("Cancel")
  log_stitches(tab, "100")
  for way_out in ["Cancel", "Save motif", "Cancel"] {
    tab.click("Edit Rose")
    expect not tab.is_checked(correction)
    tab.click(correction)
    tab.click(way_out)
  }
}

test "stitches that another tab logs during an edit keep their strands, unless the box is ticked" {
  (is_ticked, left) = each((false, "4.0 m"), (true, "6.0 m"))
  first = open_heavy_rose()
  log_stitches(first, "100")
  first.click("Edit Rose")
  first.type("Strands", "2")
  if is_ticked { first.click(correction) }
  second = open_tab("/")
  log_stitches(second, "100")
  first.click("Save motif")
  expect skein_choices(second) == ["Skein 1 of lot A (about {left} left)"]
}

test "a measurement goes on teaching the stitch that was worked" {
  tab = open_heavy_rose()
  log_stitches(tab, "100")
  tab.click("Measure or use up…")
  tab.type("Meters left", "5")
  tab.click("Save")
  if each(false, true) { change_rose(tab, "Stitch", "chain") }
  tab.click("Your stitches")

  // With the rule of thumb's meter, 300 stitches of two strands would take 4 m.
  expect tab.texts(css("tbody td"))[..5] == ["Satin", "599", "", "800", "3.0 m"]
  expect tab.texts(css("tbody td"))[20..25] == ["Chain", "1,250", "", "1,250", "Nothing yet"]
}

// The page wrote this when entries had no stitch or strands of their own.
const first_version = [
  `{"diary":{"colors":[[1,{"name":"Red","swatch":"#c81e32"}]],`,
  `"lots":[[1,{"color":1,"label":"A1","shade":0}]],"skeins":[[1,{"lot":1,"length":8000}]],`,
  `"commissions":[[1,{"name":"Banner","client":"","due":"2027-01-20","is_put_away":false}]],`,
  `"motifs":[[1,{"commission":1,"name":"Rose","color":1,"stitch":"satin","strands":4,`,
  `"stitches":300,"shape":"rose","spot":{"x":20,"y":45,"radius":5,"turn":0},"is_dropped":false}]],`,
  `"entries":[{"day":"2027-01-01","event":{"opened":1},"note":""},`,
  `{"day":"2027-03-01","event":{"stitched":[1,1,300]},"note":""},`,
  `{"day":"2027-03-01","event":{"unpicked":[1,300]},"note":"Too heavy"}]},"is_sample":false}`,
].join("")

test "a diary or a backup of the first version has the figures that it had, and keeps them" {
  tab = open_tab("/")
  if each(false, true) {
    restore(tab, first_version.bytes)
  } else {
    tab.store(:unsent, "thread-diary", first_version)
    tab.reload()
  }

  expect skein_choices(tab).last() == "Skein 1 of lot A1 (about 2.0 m left)"
  expect motif_figures(tab) == ["0 of 300 stitches", "needs 8.1 m"]
  change_rose(tab, "Strands", "2")
  tab.reload()
  expect skein_choices(tab).last() == "Skein 1 of lot A1 (about 2.0 m left)"
  expect motif_figures(tab) == ["0 of 300 stitches", "needs 4.1 m"]
}
