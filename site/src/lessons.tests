import test_tabs { css }
import ./pages { open_with }
import ./rules/edits { log }
import ./rules/fixtures { begun_rose, january, rose, skein_a }

test "the learned figures follow the log, and unpicked stitches count as thread used"
    with test_tabs {
  var diary = begun_rose()
  log(edit diary, january(2), :unpicked(rose, 7))
  log(edit diary, january(2), :measured(skein_a, 5000, true))
  tab = open_with(diary)
  tab.click("Your stitches")

  // With the rule of thumb's meter, 200 stitches took 4 m.
  expect tab.texts(css("tbody td"))[..5] == ["Satin", "400", "", "800", "3.0 m"]
  expect tab.texts(css("tbody td"))[10..15] == ["Stem", "2,000", "", "2,000", "Nothing yet"]
  expect tab.attribute(css(".learned .yarn"), "style")?.contains("16%") == true
  expect tab.attribute(css(".learned .pin"), "style")?.contains("32%") == true
  expect tab.texts(css(".allowance strong")) == ["+17%"]
  tab.type("An 8 m skein, worked with", "1")
  expect tab.texts(css("tbody td"))[1] == "800"
}
