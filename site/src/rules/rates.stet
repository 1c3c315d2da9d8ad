// Learns how much thread each kind of stitch takes, from skeins that were measured or used up.
import ./units { Length, Stitch }

// The stitches of each kind, counting one for each strand in the needle.
pub type Work = Map<Stitch, Int>

// Some work, and the length of floss that it turned out to take.
pub data Sample { work: Work, used: Length }

// Micrometers of a skein for one stitch of one strand.
pub type Rate = Int where 1 <= it <= 1_000_000

// `evidence` is how many millimeters of the samples went on this kind of stitch.
pub data Lesson { rate: Rate, evidence: Int }

pub type Rates { lessons: List<Lesson> } where lessons.size == Stitch.all.size

// The rule of thumb counts for as much as a meter of real stitching, so the first whole skein
// outweighs it by eight to one.
const usual_weight = 1000.0

const rounds = 200

// A skein often goes on several kinds of stitch, and nobody saw how it was divided. So each round
// divides every sample by the rates so far, and then works out the rates again from those shares.
pub fn learn(samples: [Sample]) -> Rates {
  usual = Stitch.all.map(stitch => F64(stitch.usual_rate) / 1000.0)
  work = Stitch.all.map(stitch => F64(samples.sum(sample => sample.work.get(stitch) else 0)))
  var rates = copy usual, shares = List.filled(usual.size, 0.0)
  for _ in 0..rounds {
    shares = divide(samples, rates)
    for at, edit rate in rates {
      rate = (usual_weight + shares[at]) / (usual_weight / usual[at] + work[at])
    }
  }

  Rates { lessons: List.filled_by(Stitch.all.size, at => rounded(rates[at], shares[at])) }
}

// Returns the millimeters that each kind of stitch took, if they're in proportion to `rates`.
fn divide(samples: [Sample], rates: [F64]) -> List<F64> {
  var shares = List.filled(rates.size, 0.0)
  for sample in samples {
    var expected = 0.0
    for stitch, amount in sample.work { expected += F64(amount) * rates[Int(stitch)] }
    if expected == 0.0 { continue }
    for stitch, amount in sample.work {
      shares[Int(stitch)] += F64(sample.used) * F64(amount) * rates[Int(stitch)] / expected
    }
  }

  shares
}

fn rounded(millimeters: F64, share: F64) -> Lesson {
  Lesson {
    rate: (millimeters * 1000.0).round().to_int_clamped(1, 1_000_000),
    evidence: share.round().to_int_clamped(0),
  }
}

pub fn Rates.of(self, stitch: Stitch) -> Lesson { @lessons[Int(stitch)] }

// The millimeters that this work takes, rounded up.
pub fn Rates.length_of(self, work: Work) -> Int { @micrometers_of(work).ceil_div(1000) }

pub fn Rates.micrometers_of(self, work: Work) -> Int {
  Stitch.all.sum(stitch => (work.get(stitch) else 0) * @of(stitch).rate)
}
