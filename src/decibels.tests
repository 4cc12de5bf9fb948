fn power_of(amplitude: Int) -> i128 { i128(amplitude) * amplitude }

// Returns the power that's this many hundredths of a decibel above the reference, using floats.
fn power_at(hundredths: F64) -> i128 {
  amplitude = F64(unit) / 10.0 * F64(10).pow(hundredths / 2000.0)
  power_of(amplitude.to_int() else panic("it's at most 10^18")) * 100
}

test "every amplitude matches the formula" {
  for drop in 0..=31_000 {
    exact = F64(unit) * F64(10).pow(F64(-drop) / 2000.0)
    expect (F64(amplitude_below(drop)) - exact).abs() <= 1.0 + exact * 1e-14
  }
}

test "every rise is rounded to the nearest hundredth" {
  for rise in 0..=max_rise {
    expect rise_of(power_at(F64(rise) - 0.499_999)) == rise
    expect rise_of(power_at(F64(rise) + 0.499_999)) == rise
  }
}

expect amplitude_below(0) == unit
expect rise_of(power_of(2 * unit)) == 602
expect rise_of(2 * power_of(unit)) == 301

expect [0, 5, -5, -602, 1_800].map(level => text(level))
  == ["0.00", "0.05", "-0.05", "-6.02", "18.00"]
