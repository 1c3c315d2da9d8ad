import ./units { Length, LotId, MotifId, SkeinId }

// Why the diary can't take a change.
pub type Refusal =
  | more_than_remain(Int)
  | more_than_done(Int)
  | mixes_lots(begun_in: Map<MotifId, LotId>)
  | wrong_color
  | not_open
  | beyond_skein(share: Int)  // The skein has thread for only this many of the new stitches.
  | opened_twice
  | unanswered(List<SkeinId>)  // She hasn't said whether these are used up.
  | longer_than_before(Length)
  | missing  // Something is named that isn't in the diary.
