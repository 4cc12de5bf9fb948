import random
import ./model
import ./rig { BusChange }

test "a change leaves alone whatever it doesn't give, and a bus that shares its name" {
  vocal = Channel { name: "Vocal", peak: -600, fader: 100, group: "voice", muted: true }
  master = Bus { name: "Vocal", trim: -300, channels: [vocal] }

  fader_to_zero = BandSet { name: "Duo", channels: [ChannelChange { name: "Vocal", fader: 0 }] }
  expect apply(fader_to_zero, master) == Bus { ..master, channels: [Channel { ..vocal, fader: 0 }] }

  trim_to_zero = BandSet { name: "Jazz", buses: [BusChange { name: "Vocal", trim: 0 }] }
  expect apply(trim_to_zero, master) == Bus { ..master, trim: 0 }
}

test "a set gives the rig that its changes would, if they were made by hand" (seed: u64) {
  var rng = random.new(seed)
  master = model.random_bus(edit rng, 3, 600)
  set = model.random_set(edit rng, "Band", master, 600)
  expect apply(set, master) == model.by_hand(master, set)
}
