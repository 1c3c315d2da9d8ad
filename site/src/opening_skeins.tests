// What becomes of a color's open skeins when she opens another.
import test_tabs { css, open_tab }

with test_tabs

test "opening a skein for a second hoop doesn't write off the first" {
  tab = open_tab("/?screen=thread")
  tab.click("Open skein 4 of lot 2208")
  tab.click("Open it")
  expect tab.count(css("[aria-label='Measure skein 3 of lot 2208']")) == 1
}
