// What has been taken from each skein. Nothing here puts thread back.
import ./rates { Rates, Sample, Work }
import ./refusal { Refusal }
import ./units { Length, SkeinId, Stitch }

// `known` is its length when it was opened or last measured, and `since` is the work after that.
pub data Opened { known: Length, since: Work }

pub type Usage { pub readonly opened: Map<SkeinId, Opened>, pub readonly samples: List<Sample> }

pub type SkeinState = sealed | open | used_up

pub fn Usage.new() -> Usage { Usage { opened: Map(), samples: [] } }

pub fn Usage.state(self, skein: SkeinId) -> SkeinState {
  opened = @opened.get(skein) else return :sealed
  if opened.known == 0 { :used_up } else { :open }
}

pub fn Usage.open(edit self, skein: SkeinId, length: Length) {
  if @opened.has(skein) { fail Refusal.opened_twice }
  @opened[skein] = Opened { known: length, since: Map() }
}

// `amount` counts each stitch once for each strand in the needle.
pub fn Usage.spend(edit self, skein: SkeinId, stitch: Stitch, amount: Int) {
  if @state(skein) != :open { fail Refusal.not_open }
  @opened[skein].since.get_or_insert(stitch, 0) += amount
}

// A measurement replaces the estimate. It also teaches how far thread goes, unless some of what's
// gone was lost or used elsewhere.
pub fn Usage.measure(edit self, skein: SkeinId, left: Length, teaches: Bool) {
  if @state(skein) != :open { fail Refusal.not_open }
  Opened { known, since } = copy @opened[skein]
  if left > known { fail Refusal.longer_than_before(known) }
  if teaches and not since.is_empty() { @samples.push(Sample { work: since, used: known - left }) }
  @opened[skein] = Opened { known: left, since: Map() }
}

// What remains of a skein that was `length` when it was new. More stitches may have come from it
// than the rates would allow, and then it counts as empty.
pub fn Usage.left(self, skein: SkeinId, length: Length, rates: Rates) -> Length {
  opened = @opened.get(skein) else return length
  (opened.known - rates.length_of(opened.since)).clamp(0, opened.known)
}
