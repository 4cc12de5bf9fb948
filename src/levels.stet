// Works out the level of any channel or bus in a rig, in hundredths of a decibel.
part levels_proofs

import ./addition { Source }
import ./decibels
import ./groups { Keys }
import ./mixing { Feed }
import ./rig { Bus, Channel, is_within_limits }

// Returns the channel's peak after its fader, or none if it's muted.
pub fn of_channel(channel: Channel) -> Int? {
  claim (result is none) == channel.muted
  claim if result is some(level) { level == channel.peak + channel.fader }

  if channel.muted { none } else { channel.peak + channel.fader }
}

// A bus's level after its trim, or none if no unmuted channel reaches it. `inner` has the same for
// each bus that feeds it.
pub data Levels { level: Level?, inner: List<Levels> }

pub type Level = Int where -(1 << 40) <= it <= 1 << 40

// Returns the levels of the bus and of all those that feed it, at any depth.
pub fn of_bus(bus: Bus, keys: Keys) -> Levels {
  proved require is_within_limits(bus)
  claim never panics except ["deep recursion"]
  claim are_levels_of(result, bus)
  claim mixing.mix.calls.size <= rig.buses_in(bus)

  bus_output(bus, keys).levels
}

// This stands for the level that `of_bus` gives the bus itself, in other modules' claims.
pub spec fn level_of(bus: Bus) -> Int? {
  opaque
  output_of(bus)?.level
}

// True if every bus in the tree has its own level.
pub spec fn are_levels_of(found: Levels, bus: Bus) -> Bool {
  found.level == level_of(bus)
    and is_mixable(bus)
    and found.inner.size == bus.buses.size
    and every at in 0..bus.buses.size { are_levels_of(found.inner[at], bus.buses[at]) }
}

fn channel_output(channel: Channel, keys: Keys) -> Feed? {
  claim identical(result, feed_of(channel))

  if channel.muted { return none }
  group: Text = if channel.group is some(name) { keys.of(name) } else { "" }
  Feed.of_channel(group, channel.peak + channel.fader)
}

fn channel_outputs(channels: [Channel], keys: Keys) -> List<Feed> {
  claim identical(result, channels.filter_map(feed_of))

  channels.filter_map(channel => channel_output(channel, keys))
}

fn inputs_of(channels: [Channel], inner: [Feed?], keys: Keys) -> List<Feed> {
  claim identical(result, feeds_into(channels, inner))
  claim result.sum(feed => feed.signal_count())
    <= channels.size + inner.sum(feed => signals_in(feed))
  claim every limit in 40_000..=1 << 40 {
    if every feed in inner { stays_within(feed, limit) } {
      every feed in result { feed.is_within(limit) }
    }
  }

  own = channel_outputs(channels, keys)
  proof silent_buses_add_no_signals(inner)
  own + inner.filter_map(feed => feed)
}

// Mixes a bus's own channels with what the buses inside it send.
fn mix_bus(channels: [Channel], inner: [Feed?], trim: Int, keys: Keys) -> Feed? {
  proved require can_mix_bus(channels, inner, trim)
  claim never panics
  claim is_mix_of(result, feeds_into(channels, inner), trim)
  claim signals_in(result) <= channels.size + inner.sum(feed => signals_in(feed))

  inputs = inputs_of(channels, inner, keys)
  prove inputs.size <= inputs.sum(feed => feed.signal_count())  // No feed is empty.
  mixing.mix(inputs, trim)
}

// What a bus sends on, and the levels that were found on the way.
data Output { feed: Feed?, levels: Levels }

// A channel is within 400 dB of zero, and a bus moves it by at most 80 dB and its trim.
spec fn is_output_of(output: Output, bus: Bus) -> Bool {
  is_mixable(bus)
    and identical(output.feed, output_of(bus))
    and are_levels_of(output.levels, bus)
    and signals_in(output.feed) <= rig.channels_in(bus)
    and stays_within(output.feed, 40_000 + 28_000 * rig.buses_in(bus))
}

fn bus_output(bus: Bus, keys: Keys) -> Output {
  proved require is_within_limits(bus)
  claim never panics except ["deep recursion"]
  claim is_output_of(result, bus)
  claim mixing.mix.calls.size <= rig.buses_in(bus)

  // The inner buses are smaller than this one, so their feeds leave room for its own work.
  proof rig.inner_buses_are_within_limits(bus)
  var outputs = List<Output>()
  for at, each in bus.buses {
    invariant mixing.mix.calls.size <= bus.buses[..at].sum(done => rig.buses_in(done))
    invariant outputs.size == at and every i in 0..at { is_output_of(outputs[i], bus.buses[i]) }

    outputs.push(bus_output(each, keys))
  }

  inner = outputs.map(output => output.feed)
  proof {
    // These save the prover a long search.
    prove every feed in inner {
      stays_within(feed, 40_000 + 28_000 * (rig.buses_in(bus) - 1))
    }

    sum_le(bus.buses, each => signals_in(output_of(each)), each => rig.channels_in(each))
    prove inner.sum(feed => signals_in(feed)) <= bus.buses.sum(each => rig.channels_in(each))
  }

  sent = mix_bus(bus.channels, inner, bus.trim, keys)
  Output {
    feed: sent,
    levels: Levels { level: sent?.level, inner: outputs.map(output => output.levels) },
  }
}

// A bus is never quieter than any unmuted channel or any bus that feeds it, after its trim.
pub proof fn never_below_an_input(bus: Bus, keys: Keys) {
  require is_within_limits(bus)
  claim if of_bus(bus, keys) returns found {
    every channel in bus.channels {
      if not channel.muted {
        found.level is some(level) and level >= channel.peak + channel.fader + bus.trim
      }
    }
  }

  claim if of_bus(bus, keys) returns found {
    every inner in bus.buses {
      if level_of(inner) is some(input) { found.level is some(level) and level >= input + bus.trim }
    }
  }

  // Each bus that isn't silent is among the inputs that are mixed.
  inner_levels(bus.buses)
}

spec fn unmuted(channels: [Channel]) -> [Channel] { channels.filter(channel => not channel.muted) }

// True if the two trees differ only in their muted channels and in the order of their channels, at
// any depth, or in the order of the buses that feed some bus. Any reordering of a whole tree is a
// chain of such steps.
spec fn is_same_mix(a: Bus, b: Bus) -> Bool {
  a.trim == b.trim
    and is_permutation(unmuted(a.channels), unmuted(b.channels))
    and (is_permutation(a.buses, b.buses)
      or (a.buses.size == b.buses.size
        and every at in 0..a.buses.size { is_same_mix(a.buses[at], b.buses[at]) }))
}

// Neither a muted channel nor the order of a bus's inputs changes that bus or any above it.
pub proof fn muted_channels_and_order_are_ignored(a: Bus, b: Bus, keys: Keys) {
  require is_within_limits(a), is_within_limits(b), is_same_mix(a, b)
  claim if of_bus(a, keys) returns first and of_bus(b, keys) returns second {
    first.level == second.level
  }

  if is_mixable(a) and is_mixable(b) { same_output(a, b) }
}

spec fn group_of(channel: Channel) -> Text {
  if channel.group is some(name) { groups.key_of(name) } else { "" }
}

spec fn source_of(channel: Channel) -> Source {
  Source { group: group_of(channel), level: channel.peak + channel.fader }
}

// Lists every unmuted channel that reaches the bus, at the level that it has before this bus's
// trim.
spec fn arrivals(bus: Bus) -> [Source] {
  unmuted(bus.channels).map(channel => source_of(channel))
    + bus.buses.flat_map(inner => addition.with_gain(arrivals(inner), inner.trim))
}

spec fn input_levels(bus: Bus) -> [Int] {
  unmuted(bus.channels).map(channel => source_of(channel).level)
    + bus.buses.filter_map(inner => level_of(inner))
}

// True if the sources add up to this level, taking the loudest of the inputs as the reference.
spec fn is_sum_of(level: Int, sources: [Source], inputs: [Int]) -> Bool {
  any loudest in inputs {
    every input in inputs { input <= loudest }
      and decibels.rounds_to(addition.power(sources, loudest), level - loudest)
  }
}

// A bus's level is the sum of all the channels that reach it, rounded once, and then its trim.
pub proof fn level_is_the_sum_of_its_channels(bus: Bus, keys: Keys) {
  require is_within_limits(bus)
  claim if of_bus(bus, keys) returns found { (found.level is none) == (arrivals(bus).size == 0) }
  claim if of_bus(bus, keys) returns found and found.level is some(level) {
    is_sum_of(level - bus.trim, arrivals(bus), input_levels(bus))
  }

  if is_mixable(bus) { output_is_the_sum(bus) }
}

// A channel by itself keeps its level. Two that reach a bus at one level rise by 6.02 dB if they're
// in one group, and otherwise by 3.01 dB, whichever buses they came through.
pub proof fn equal_channels_rise(bus: Bus, keys: Keys) {
  require is_within_limits(bus)

  spec channels = arrivals(bus)
  claim if channels.size == 1 and of_bus(bus, keys) returns found {
    found.level is some(level) and level == channels[0].level + bus.trim
  }

  claim if channels.size == 2
      and channels[0].level == channels[1].level
      and of_bus(bus, keys) returns found {
    found.level is some(level)
      and level == channels[0].level + addition.rise_of_pair(channels[0], channels[1]) + bus.trim
  }

  if is_mixable(bus) { few_channels(bus) }
}
