import test_tabs { css }
import ./pages { open_with }
import ./rules/edits { add_motif }
import ./rules/fixtures { add_commission, begun_rose, old_lot, satin }

with test_tabs

test "a skein that two commissions share is promised no further than it goes" {
  var diary = begun_rose()
  edits.add_skeins(edit diary, old_lot, 1, 8000)
  cushion = add_commission(edit diary, "Cushion", 30)
  _ = add_motif(edit diary, satin(cushion, "Poppy", 800, 20))
  _ = add_motif(edit diary, satin(cushion, "Tulip", 500, 100))
  tab = open_with(diary)
  tab.click("Thread box")
  tab.reload()
  expect tab.texts(css(".totals dd")) == ["16.5 m", "15.0 m", "4.0 m", "5.5 m"]
  expect tab.texts(css(".skein .name small")) == ["about 7.0 m", "sealed, 8.0 m"]
  expect tab.texts(css(".shares span"))
    == ["Banner 2.2 m", "Cushion 4.8 m", "Cushion 4.0 m", "Unpromised 4.0 m"]
  expect tab.attribute(css(".free"), "style")?.contains("width: 50%") == true
  expect tab.attribute(css(".skein:first-child .promised:first-child"), "style")
      ?.contains("width: 27.5%")
    == true
}

test "skeins are opened, used up and removed from the box" {
  var diary = begun_rose()
  edits.add_skeins(edit diary, old_lot, 2, 8000)
  tab = open_with(diary)
  tab.click("Thread box")
  tab.click("Remove skein 3 of lot A1")
  tab.click("Open skein 2 of lot A1")
  tab.click("Open it")
  expect tab.texts(css(".lot header small")) == ["True to color · 1 skein used up"]
  tab.click("Measure skein 2 of lot A1")
  tab.type("Meters left", "2.5")
  tab.click("Save")
  expect tab.texts(css(".skein .name small")) == ["about 2.5 m"]
}
