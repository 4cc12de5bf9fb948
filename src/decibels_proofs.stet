// The steps behind the claims in decibels.stet.
part of decibels

proof fn thresholds_grow(low: Int, high: Int) {
  require 0 <= low <= high <= max_rise
  decreases high
  claim power_beyond(low) <= power_beyond(high)

  if low < high {
    thresholds_grow(low, high - 1)
    next_threshold_is_higher(high - 1)
  }
}

proof fn next_threshold_is_higher(rise: Int) {
  require 0 <= rise < max_rise
  claim power_beyond(rise) <= power_beyond(rise + 1)

  spec at = (2 * rise + 1) % decade
  if at + 2 < decade {
    prove mantissas[at] < mantissas[at + 1]
    prove mantissas[at + 1] < mantissas[at + 2]
  }
}
