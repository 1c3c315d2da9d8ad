import ../rules/fixtures { buy, lot_a, one_rose, red }

test "a lighter lot is drawn lighter" {
  var diary = one_rose()
  pale = buy(edit diary, "B", 8000, shade: 1)
  expect tint(diary, red, lot_a) == diary.colors[red].swatch
  expect tint(diary, red, pale).to_oklab().0 > diary.colors[red].swatch.to_oklab().0 + 0.03
}
