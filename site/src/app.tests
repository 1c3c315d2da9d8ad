import test_tabs { css, open_tab }

test "a first visit draws the sample's motifs" with test_tabs {
  expect open_tab("/").count(css(".motif")) == 25
}
