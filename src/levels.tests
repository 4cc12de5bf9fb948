import random
import ./rig { Name, Setting }

fn channel(peak: Setting, group: Name? = none) -> Channel { Channel { name: "Mic", peak, group } }

fn bus(take channels: List<Channel>, take buses: List<Bus> = [], trim: Setting = 0) -> Bus {
  Bus { name: "Bus", trim, channels, buses }
}

test "a fader and each trim above it are added to a peak" {
  vocal = Channel { name: "Vocal", peak: -1_000, fader: 250 }
  expect of_bus(bus([], [bus([vocal], trim: -100)], trim: 30)) == -820
}

test "a group stays correlated when its channels go through different buses" {
  (dry, crushed) = (bus([channel(0, "kick")]), bus([channel(-600, "kick")], trim: 600))
  expect of_bus(bus([], [dry, crushed])) == 602
  expect of_bus(bus([channel(0, "kick")], [bus([], [crushed])])) == 602
  expect of_bus(bus([], [dry, bus([channel(0)])])) == 301
}

test "a group's name is matched whatever its case, or the spaces around it" {
  expect of_bus(bus([channel(0, "Flügel"), channel(0, " FLÜGEL ")])) == 602
  expect of_bus(bus([channel(0, "Flügel"), channel(0, "Flügel 2")])) == 301
}

test "a bus with nothing unmuted is silent, whatever its trim" {
  silent = bus([Channel { ..channel(0, "kick"), muted: true }], [bus([])], trim: 20_000)
  expect of_bus(silent) is none
  expect of_bus(bus([channel(-900, "kick")], [silent])) == -900
}

test "rounding doesn't build up through the tree" {
  // Each channel adds 0.0043 dB, so rounding at every bus would leave the level at 0.
  var tree = bus([channel(0)])
  for _ in 0..15 { tree = bus([channel(-3_000)], [tree]) }
  expect of_bus(tree) == 6
}

// The model is written from SPEC.md, with floats. This lists the group and the amplitude of each
// unmuted channel, as it leaves the bus.
fn model_amplitudes(tree: Bus) -> List<(Text?, F64)> {
  var found = tree.buses.flat_map(inner => model_amplitudes(inner))
  for each in tree.channels {
    if not each.muted { found.push((each.group, model_gain(each.peak + each.fader))) }
  }

  found.map(((group, amplitude)) => (group, amplitude * model_gain(tree.trim)))
}

fn model_gain(hundredths: Int) -> F64 { F64(10).pow(F64(hundredths) / 100.0 / 20.0) }

fn model_level(tree: Bus) -> F64? {
  amplitudes = model_amplitudes(tree)
  if amplitudes.is_empty() { return none }
  var power = 0.0, groups = Map<Text, F64>()
  for (group, amplitude) in amplitudes {
    match group {
      some(name) => groups.get_or_insert(name, 0.0) += amplitude
      none => power += amplitude * amplitude
    }
  }

  for _, amplitude in groups { power += amplitude * amplitude }
  10.0 * power.log10() * 100.0
}

fn random_setting(edit rng: random.Rng, spread: Int) -> Setting {
  rng.below(2 * spread + 1) - spread
}

// There are few groups, so that they often span buses.
fn random_bus(edit rng: random.Rng, depth: Int, spread: Int) -> Bus {
  var made = bus([], trim: random_setting(edit rng, spread))
  for _ in 0..rng.below(6) {
    made.channels.push(Channel {
      name: "Mic",
      peak: random_setting(edit rng, spread),
      fader: random_setting(edit rng, spread),
      group: if rng.below(2) == 0 { "group {rng.below(3)}" } else { none },
      muted: rng.below(5) == 0,
    })
  }

  for _ in 0..rng.below(depth + 1) { made.buses.push(random_bus(edit rng, depth - 1, spread)) }
  made
}

fn expect_as_modeled(tree: Bus) {
  match model_level(tree) {
    some(exact) => expect (F64(try of_bus(tree)) - exact).abs() <= 0.500_001
    none => expect of_bus(tree) is none
  }

  for inner in tree.buses { expect_as_modeled(inner) }
}

test "every bus is the model's level, to the nearest hundredth" (seed: u64) {
  var rng = random.new(seed)
  for spread in [0, 3, 600, 20_000] { expect_as_modeled(random_bus(edit rng, 3, spread)) }
}
