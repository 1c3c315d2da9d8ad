const rose = MotifId(1)
const old_lot = LotId(2)
const new_lot = LotId(3)

test "a motif keeps its lot until its last stitch is unpicked" {
  var progress = Progress()
  progress.stitch(rose, 40, old_lot, 100)
  progress.unpick(rose, 39)
  progress.stitch(rose, 5, new_lot, 100)
  progress.stitch(rose, 5, old_lot, 100)
  progress.unpick(rose, 10)
  expect progress.mixed.get(rose) == old_lot
  progress.unpick(rose, 1)
  progress.stitch(rose, 5, new_lot, 100)
  expect (progress.done(rose), progress.lot(rose)) == (5, some(new_lot))
  expect progress.mixed.is_empty()
}

test "progress stays between nothing and the whole motif" {
  var progress = Progress()
  expect progress.unpick(rose, 1) fails :more_than_done(0)
  progress.stitch(rose, 40, old_lot, 100)
  expect progress.stitch(rose, 61, old_lot, 100) fails :more_than_remain(60)
  expect progress.unpick(rose, 41) fails :more_than_done(40)
  progress.stitch(rose, 60, old_lot, 100)
  expect progress.done(rose) == 100
}
