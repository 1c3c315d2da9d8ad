import ./units { Length, LotId }

// Why the diary can't take a change.
pub type Refusal =
  | more_than_remain(Int)
  | more_than_done(Int)
  | mixes_lots(begun_in: LotId)
  | wrong_color
  | not_open
  | opened_twice
  | longer_than_before(Length)
  | missing  // Something is named that isn't in the diary.
