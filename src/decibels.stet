// Converts between hundredths of a decibel and linear amplitudes or powers, in fixed point. There
// are no floats, so a sum is exact whatever its order, and is the same on every machine.
part decibels_proofs

// The amplitude of a signal at the reference level.
pub const unit = 1_000_000_000_000_000

// An amplitude grows tenfold in 20 dB.
const decade = 2_000

// 80 dB, which is the rise of 10,000 copies of one signal.
pub const max_rise = 8_000

pub type Amplitude = Int where 0 <= it <= unit
pub type Rise = Int where 0 <= it <= max_rise

type Mantissa = Int where unit <= it < 10 * unit

// Item n is unit * 10^(n / 2000).
const mantissas: List<Mantissa> = make_mantissas()

fn make_mantissas() -> List<Mantissa> {
  // This works to three more places than it keeps, so that its rounding errors don't add up.
  scale = i128(unit) * 1_000
  step = 1_001_151_955_538_168_877  // scale * 10^(1 / 2000)
  var made = List<Mantissa>(), value = scale
  for _ in 0..decade {
    made.push(Int((value + 500) / 1_000))
    value = (value * step + scale / 2) / scale
  }

  made
}

// Returns the amplitude of a signal that's this many hundredths of a decibel below the reference.
pub fn amplitude_below(drop: Int) -> Amplitude {
  require drop >= 0
  claim never panics

  if drop > 15 * decade { return 0 }  // It's less than one part in `unit`.
  decades = drop.ceil_div(decade)
  mantissas[decades * decade - drop] / 10.pow(decades)
}

// This stands for `amplitude_below` in claims.
pub spec fn amplitude_at(drop: Int) -> Int {
  opaque
  if 0 <= drop <= 1 << 41 { amplitude_below(drop) } else { 0 }
}

// Returns the least power that rounds to more than this rise, which is that of half a hundredth
// more. A power is the square of an amplitude, so it grows tenfold in half as many decibels.
fn power_beyond(rise: Int) -> i128 {
  require 0 <= rise <= max_rise

  doubled = 2 * rise + 1
  i128(mantissas[doubled % decade]) * 10.pow(doubled / decade) * unit
}

// True if the power is within half a hundredth of this rise. One that's below the reference has a
// rise of 0.
pub spec fn rounds_to(power: Int, rise: Int) -> Bool {
  0 <= rise <= max_rise
    and power < power_beyond(rise)
    and (rise == 0 or power >= power_beyond(rise - 1))
}

// Returns the Rise that's nearest to how far a power is above the reference.
pub fn rise_of(power: i128) -> Rise {
  require power < power_beyond(max_rise)
  claim never panics
  claim terminates
  claim rounds_to(power, result)

  var low = 0, high = max_rise
  while low < high {
    // The answer is from `low` to `high`.
    invariant 0 <= low <= high <= max_rise and power < power_beyond(high)

    // The power is too great for any rise below `low`.
    invariant low == 0 or power >= power_beyond(low - 1)

    middle = (low + high) / 2
    if power >= power_beyond(middle) { low = middle + 1 } else { high = middle }
  }

  low
}

// Writes hundredths as decibels, as in "-6.02".
pub fn text(hundredths: Int) -> Text {
  sign = if hundredths < 0 { "-" } else { "" }
  fraction = (hundredths % 100).abs()
  "{sign}{(hundredths / 100).abs()}.{fraction / 10}{fraction % 10}"
}

// A power rounds to only one rise.
pub proof fn rise_is_unique(power: Int, a: Int, b: Int) {
  require rounds_to(power, a), rounds_to(power, b)
  claim a == b

  if a < b { thresholds_grow(a, b - 1) }
  if b < a { thresholds_grow(b, a - 1) }
}

// Twice the amplitude is 6.02 dB more, and twice the power is 3.01 dB more.
pub proof fn doubling() {
  claim rounds_to(4 * amplitude_at(0) * amplitude_at(0), 602)
  claim rounds_to(2 * amplitude_at(0) * amplitude_at(0), 301)
  claim rounds_to(4 * amplitude_at(602) * amplitude_at(602), 0)
  claim rounds_to(2 * amplitude_at(301) * amplitude_at(301), 0)
}
