// Lengths as they're typed, in meters, and as they're kept, in millimeters.
import ../rules/diary { SkeinLength }
import ../rules/units { Length }

pub type Meters = Decimal(2)

pub const bad_skein_length = "A skein's length has to be more than nothing, and at most 1,000 m."

pub fn to_length(meters: Meters?) -> Length? { Length.of(try (try meters).units.checked_mul(10)) }

pub fn to_skein_length(meters: Meters?) -> SkeinLength? { SkeinLength.of(try to_length(meters)) }

// Only a backup that was edited by hand has a length that isn't whole centimeters.
pub fn to_meters(length: SkeinLength) -> Meters { Meters.units(length.ceil_div(10)) }
