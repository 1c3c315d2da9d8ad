// How far each motif has got, and the dye lot that its stitches are in.
import ./refusal { Refusal }
import ./units { LotId, MotifId, StitchCount }

pub data Begun { done: StitchCount, lot: LotId }

// A motif with no stitches on the cloth isn't listed, so it's free to take any lot. One that has
// them in two lots is in `mixed` too, with the lot that it was begun in.
pub type Progress {
  pub readonly begun: Map<MotifId, Begun>,
  pub readonly mixed: Map<MotifId, LotId>,
}

pub fn Progress.new() -> Progress { Progress { begun: Map(), mixed: Map() } }

pub fn Progress.done(self, motif: MotifId) -> Int { @begun.get(motif)?.done else 0 }

pub fn Progress.lot(self, motif: MotifId) -> LotId? { @begun.get(motif)?.lot }

// Adds stitches in `lot` to a motif that has `total` when it's finished.
pub fn Progress.stitch(
  edit self,
  motif: MotifId,
  count: StitchCount,
  lot: LotId,
  total: StitchCount,
) {
  spec is_same_lot = old @lot(motif) is none or old @lot(motif) == lot
  claim succeeds == (old @done(motif) + count <= total)
  claim if succeeds {
    @done(motif) == old @done(motif) + count and @lot(motif) == lot
  }

  claim if succeeds {
    every id: MotifId {
      @mixed.has(id) == ((old @mixed).has(id) or (id == motif and not is_same_lot))
    }
  }

  claim if fails { identical(self, old self) }
  claim every other: MotifId {
    other == motif or @begun.get(other) == (old @begun).get(other)
  }

  done = @done(motif)
  if count > total - done { fail Refusal.more_than_remain(total - done) }
  if @lot(motif) is some(first) and first != lot and not @mixed.has(motif) { @mixed[motif] = first }
  @begun[motif] = Begun { done: done + count, lot }
}

pub fn Progress.unpick(edit self, motif: MotifId, count: StitchCount) {
  claim succeeds == (count <= old @done(motif))
  claim if succeeds { @done(motif) == old @done(motif) - count }
  claim if fails { identical(self, old self) }
  claim @lot(motif) == if @done(motif) > 0 { old @lot(motif) } else { none }
  claim if succeeds {
    every id: MotifId {
      @mixed.has(id) == ((old @mixed).has(id) and (id != motif or @done(motif) > 0))
    }
  }

  claim every other: MotifId {
    other == motif or @begun.get(other) == (old @begun).get(other)
  }

  Begun { done, lot } = @begun.get(motif) else fail Refusal.more_than_done(0)
  if count > done { fail Refusal.more_than_done(done) }
  if count == done {
    @begun.swap_remove(motif)
    @mixed.swap_remove(motif)
  } else {
    @begun[motif] = Begun { done: done - count, lot }
  }
}
