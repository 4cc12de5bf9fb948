import random
import ./model
import ./rig { Name, Setting }

pub fn channel(peak: Setting, group: Name? = none) -> Channel {
  Channel { name: "Mic", peak, group }
}

pub fn bus(take channels: List<Channel>, take buses: List<Bus> = [], trim: Setting = 0) -> Bus {
  Bus { name: "Bus", trim, channels, buses }
}

pub fn top_level(tree: Bus) -> Int? { of_bus(tree, Keys()).level }

test "a fader and each trim above it are added to a peak" {
  vocal = Channel { name: "Vocal", peak: -1_000, fader: 250 }
  expect top_level(bus([], [bus([vocal], trim: -100)], trim: 30)) == -820
}

test "a group stays correlated when its channels go through different buses" {
  (dry, crushed) = (bus([channel(0, "kick")]), bus([channel(-600, "kick")], trim: 600))
  expect top_level(bus([], [dry, crushed])) == 602
  expect top_level(bus([channel(0, "kick")], [bus([], [crushed])])) == 602
  expect top_level(bus([], [dry, bus([channel(0)])])) == 301
}

test "a bus with nothing unmuted is silent, whatever its trim" {
  silent = bus([Channel { ..channel(0, "kick"), muted: true }], [bus([])], trim: 20_000)
  expect top_level(silent) is none
  expect top_level(bus([channel(-900, "kick")], [silent])) == -900
}

test "rounding doesn't build up through the tree" {
  // Each channel adds 0.0043 dB, so rounding at every bus would leave the level at 0.
  var tree = bus([channel(0)])
  for _ in 0..15 { tree = bus([channel(-3_000)], [tree]) }
  expect top_level(tree) == 6
}

fn expect_levels_as_modeled(found: Levels, tree: Bus) {
  match model.level(tree) {
    some(exact) => expect (F64(try found.level) - exact).abs() <= 0.500_001
    none => expect found.level is none
  }

  for at, inner in tree.buses { expect_levels_as_modeled(found.inner[at], inner) }
}

fn expect_as_modeled(tree: Bus) { expect_levels_as_modeled(of_bus(tree, Keys()), tree) }

test "every bus is the model's level, to the nearest hundredth" (seed: u64) {
  var rng = random.new(seed)
  for spread in [0, 3, 600, 20_000] { expect_as_modeled(model.random_bus(edit rng, 3, spread)) }
}

test "the most channels that a show can have are the model's level too" (seed: u64) {
  var rng = random.new(seed)
  group_count = each(1, 40, 4_000)
  channels = List.filled_by(4_000, _ => {
    channel(
      -rng.below(3_000),
      if rng.below(4) > 0 { "group {rng.below(group_count)}" } else { none },
    )
  })

  expect_as_modeled(bus(channels[..1_000], [bus(channels[1_000..], trim: 150)]))
}
