// Works out the level of any channel or bus in a rig, in hundredths of a decibel.
part levels_proofs

import unicode
import ./mixing { Feed }
import ./rig { Bus, Channel }

// Returns the channel's peak after its fader, or none if it's muted.
pub fn of_channel(channel: Channel) -> Int? {
  claim (result is none) == channel.muted
  claim if result is some(level) { level == channel.peak + channel.fader }

  channel_output(channel)?.level
}

// Returns the bus's level after its trim, or none if no unmuted channel reaches it.
pub fn of_bus(bus: Bus) -> Int? { bus_output(bus)?.level }

fn channel_output(channel: Channel) -> Feed? {
  if channel.muted { return none }

  // If "Kick" and "kick " were different groups, a slip in typing would hide up to 3.01 dB.
  group = unicode.name_key(channel.group else "")
  Feed.of_channel(group, channel.peak + channel.fader)
}

fn channel_outputs(channels: [Channel]) -> List<Feed> {
  claim every channel in channels { channel_output(channel) returns _ }
  claim identical(result, channels.filter_map(channel_output))

  channels.filter_map(channel_output)
}

// Mixes a bus's own channels with what the buses inside it send.
fn mix_bus(channels: [Channel], inner: [Feed?], trim: Int) -> Feed? {
  mixing.mix(channel_outputs(channels) + inner.filter_map(feed => feed), trim)
}

fn bus_output(bus: Bus) -> Feed? {
  claim is_mixable(bus) and identical(result, output_of(bus))

  mix_bus(bus.channels, bus.buses.map(bus_output), bus.trim)
}

// A bus is never quieter than any unmuted channel or any bus that feeds it, after its trim.
pub proof fn never_below_an_input(bus: Bus) {
  claim if of_bus(bus) returns found {
    every channel in bus.channels {
      if not channel.muted {
        found is some(level) and level >= channel.peak + channel.fader + bus.trim
      }
    }
  }

  claim if of_bus(bus) returns found {
    every inner in bus.buses {
      if of_bus(inner) returns some(input) { found is some(level) and level >= input + bus.trim }
    }
  }
}

spec fn unmuted(channels: [Channel]) -> [Channel] { channels.filter(channel => not channel.muted) }

// True if the two trees differ only in their muted channels and in the order of their channels, at
// any depth, or in the order of the buses that feed some bus. Any reordering of a whole tree is a
// chain of such steps.
spec fn is_same_mix(a: Bus, b: Bus) -> Bool {
  a.trim == b.trim
    and is_permutation(unmuted(a.channels), unmuted(b.channels))
    and (is_permutation(a.buses, b.buses)
      or (a.buses.size == b.buses.size
        and every at in 0..a.buses.size { is_same_mix(a.buses[at], b.buses[at]) }))
}

// Neither a muted channel nor the order of a bus's inputs changes that bus or any above it.
pub proof fn muted_channels_and_order_are_ignored(a: Bus, b: Bus) {
  require is_same_mix(a, b)
  claim if of_bus(a) returns first and of_bus(b) returns second { first == second }

  if bus_output(a) returns _ and bus_output(b) returns _ { same_output(a, b) }
}
