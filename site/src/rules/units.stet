// The ids and quantities that the rest of the rules are written in.

pub type ColorId = distinct Int
pub type LotId = distinct Int
pub type SkeinId = distinct Int
pub type CommissionId = distinct Int
pub type MotifId = distinct Int

pub const max_stitches = 1_000_000
pub const max_length = 1_000_000

// A skein of stranded cotton is 8 m long.
pub const usual_skein = 8000

pub type StitchCount = Int where 1 <= it <= max_stitches

// A length of floss in millimeters, with all six of its strands together, as a skein is sold.
pub type Length = Int where 0 <= it <= max_length

// How many of the six strands are in the needle.
pub type Strands = Int where 1 <= it <= 6

// `usual_rate` is the rule of thumb that holds until the diary has learned better. It's how many
// micrometers of a skein one stitch uses, for each strand in the needle.
pub table Stitch | label: Str       | usual_rate: Int {
  satin          | "Satin"          | 5000
  long_and_short | "Long and short" | 4000
  stem           | "Stem"           | 2000
  back           | "Backstitch"     | 1600
  chain          | "Chain"          | 3200
  cross          | "Cross"          | 2500
  french_knot    | "French knot"    | 6250
}
