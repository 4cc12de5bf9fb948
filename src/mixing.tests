fn level_of(channels: [(Str, Int)], trim: Int = 0) -> Int? {
  mix(channels.map(((group, level)) => Feed.of_channel(group, level)), trim)?.level
}

// A channel's level is its peak plus its fader, so this tries every one that there can be.
test "two equal copies rise by 6.02 dB, and two equal independent channels by 3.01 dB" {
  for level in -40_000..=40_000 {
    expect level_of([("kick", level), ("kick", level)]) == level + 602
    expect level_of([("", level), ("", level)]) == level + 301
    expect level_of([("kick", level), ("snare", level)]) == level + 301
    expect level_of([("kick", level), ("", level)]) == level + 301
  }
}

test "one channel keeps its level, apart from the trim" {
  expect level_of([("", -1_234)]) == -1_234
  expect level_of([("kick", -1_234)], trim: 34) == -1_200
}

test "a group adds as amplitudes even if other channels are between its members" {
  // Amplitudes of 2 and 1 make a power of 5.
  expect level_of([("keys", 0), ("", 0), ("keys", 0)]) == 699
}

test "quiet channels add up, though each is too quiet to matter" {
  expect level_of([("", 0), ("", -3_000)]) == 0
  expect level_of(List.filled_by(1_001, at => ("", if at == 0 { 0 } else { -3_000 }))) == 301
}

expect level_of([]) is none
expect level_of([("", 40_000), ("", -40_000)]) == 40_000
