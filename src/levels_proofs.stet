// The steps behind the claims in levels.stet.
part of levels

spec fn signals_in(output: Feed?) -> Int {
  if output is some(feed) { feed.signal_count() } else { 0 }
}

spec fn stays_within(output: Feed?, limit: Int) -> Bool {
  if output is some(feed) { feed.is_within(limit) } else { true }
}

spec fn can_mix_bus(channels: [Channel], inner: [Feed?], trim: Int) -> Bool {
  channels.size + inner.sum(feed => signals_in(feed)) <= mixing.max_signals
    and every feed in inner { stays_within(feed, 1 << 40) }
    and -20_000 <= trim <= 20_000
}

proof fn silent_buses_add_no_signals(inner: [Feed?]) {
  claim inner.filter_map(feed => feed).sum(feed => feed.signal_count())
    == inner.sum(feed => signals_in(feed))
}

// This stands for `channel_output`, whose result doesn't depend on which keys it's given.
spec fn feed_of(channel: Channel) -> Feed? {
  if channel.muted { return none }
  Feed.of_channel(group_of(channel), channel.peak + channel.fader)
}

spec fn feeds_into(channels: [Channel], inner: [Feed?]) -> [Feed] {
  channels.filter_map(feed_of) + inner.filter_map(feed => feed)
}

spec fn can_be_mixed(inputs: [Feed], trim: Int) -> Bool {
  inputs.size <= mixing.max_signals
    and mixing.can_mix(inputs, trim)
    and mixing.mix(inputs, trim) returns _
}

spec fn is_mix_of(output: Feed?, inputs: [Feed], trim: Int) -> Bool {
  can_be_mixed(inputs, trim) and identical(output, mixing.mix(inputs, trim))
}

// The prover can't look inside recursive code, so this stands for `bus_output`. It needs a value
// even where that would panic, and `is_mixable` says that this isn't such a case.
spec fn output_of(bus: Bus) -> Feed? {
  inputs = feeds_into(bus.channels, bus.buses.map(each => output_of(each)))
  if not can_be_mixed(inputs, bus.trim) { return none }
  mixing.mix(inputs, bus.trim)
}

spec fn inner_outputs(bus: Bus) -> [Feed?] { bus.buses.map(each => output_of(each)) }

spec fn is_mixable(bus: Bus) -> Bool {
  bus.buses.count(each => not is_mixable(each)) == 0
    and can_be_mixed(feeds_into(bus.channels, inner_outputs(bus)), bus.trim)
}

proof fn same_output(a: Bus, b: Bus) {
  require is_same_mix(a, b), is_mixable(a), is_mixable(b)
  claim identical(output_of(a), output_of(b))

  if not is_permutation(a.buses, b.buses) {
    prove every at in 0..a.buses.size {
      identical(output_of(a.buses[at]), output_of(b.buses[at]))
    } by {
      same_output(a.buses[at], b.buses[at])
    }
  }

  same_bus(a.channels, b.channels, inner_outputs(a), inner_outputs(b), a.trim)
}

proof fn same_bus(a: [Channel], b: [Channel], inner_a: [Feed?], inner_b: [Feed?], trim: Int) {
  require is_permutation(unmuted(a), unmuted(b)), is_permutation(inner_a, inner_b)

  spec feeds_a = feeds_into(a, inner_a)
  spec feeds_b = feeds_into(b, inner_b)

  require can_be_mixed(feeds_a, trim), can_be_mixed(feeds_b, trim)

  claim identical(mixing.mix(feeds_a, trim), mixing.mix(feeds_b, trim))

  // On both sides only the unmuted channels count, and those are the same but for their order.
  muted_are_skipped(a)
  muted_are_skipped(b)
  permutation_filter_map(unmuted(a), unmuted(b), feed_of)
  permutation_filter_map(inner_a, inner_b, feed => feed)
  mixing.order_is_ignored(feeds_a, feeds_b, trim)
}

proof fn muted_are_skipped(channels: [Channel]) {
  claim identical(channels.filter_map(feed_of), unmuted(channels).filter_map(feed_of))
}

proof fn permutation_filter_map<T: Exact, U: Exact>(a: [T], b: [T], f: fn(T) -> U?) {
  require is_permutation(a, b)
  claim is_permutation(a.filter_map(f), b.filter_map(f))

  // A value's count is a sum over the items, and a sum ignores their order.
  prove every value in a.filter_map(f) + b.filter_map(f) {
    a.filter_map(f).count_of(value) == b.filter_map(f).count_of(value)
  } by {
    count_filter_map(a, f, value)
    count_filter_map(b, f, value)  // The same goes for both lists.
  }
}

proof fn count_filter_map<T: Exact, U: Exact>(items: [T], f: fn(T) -> U?, value: U) {
  claim items.filter_map(f).count_of(value)
    == items.sum(item => if identical(f(item), some(value)) { 1 } else { 0 })
}

spec fn sources_of(output: Feed?) -> [Source] {
  if output is some(feed) { feed.sources() } else { [] }
}

spec fn is_the_sum(bus: Bus) -> Bool {
  match level_of(bus) {
    some(level) =>
      arrivals(bus).size > 0 and is_sum_of(level - bus.trim, arrivals(bus), input_levels(bus))
    none => arrivals(bus).size == 0
  }
}

proof fn output_is_the_sum(bus: Bus) {
  require is_mixable(bus)
  claim is_permutation(sources_of(output_of(bus)), addition.with_gain(arrivals(bus), bus.trim))
  claim is_the_sum(bus)

  prove every inner in bus.buses {
    is_permutation(sources_of(output_of(inner)), addition.with_gain(arrivals(inner), inner.trim))
  } by {
    output_is_the_sum(inner)
  }

  spec inputs = feeds_into(bus.channels, inner_outputs(bus))
  inputs_carry_the_arrivals(bus, inputs)
  inputs_have_their_levels(bus, inputs)
  mix_is_the_sum(inputs, bus.trim, arrivals(bus), input_levels(bus))
}

proof fn mix_is_the_sum(inputs: [Feed], trim: Int, sources: [Source], levels: [Int]) {
  require can_be_mixed(inputs, trim)
  require is_permutation(mixing.sources_in(inputs), sources),
    levels == inputs.map(input => input.level)
  claim if mixing.mix(inputs, trim) returns output {
    is_permutation(sources_of(output), addition.with_gain(sources, trim)) and match output {
      some(feed) => sources.size > 0 and is_sum_of(feed.level - trim, sources, levels)
      none => sources.size == 0
    }
  }

  if inputs.map(input => input.level).max() is some(loudest) {
    addition.power_ignores_order(mixing.sources_in(inputs), sources, loudest)
  }
}

spec fn are_inputs_of(inputs: [Feed], bus: Bus) -> Bool {
  identical(inputs, feeds_into(bus.channels, inner_outputs(bus)))
}

proof fn inputs_carry_the_arrivals(bus: Bus, inputs: [Feed]) {
  require are_inputs_of(inputs, bus)
  require every inner in bus.buses {
    is_permutation(sources_of(output_of(inner)), addition.with_gain(arrivals(inner), inner.trim))
  }

  claim is_permutation(mixing.sources_in(inputs), arrivals(bus))

  own_inputs(bus.channels)
  inner_inputs(bus.buses)
}

proof fn inputs_have_their_levels(bus: Bus, inputs: [Feed]) {
  require are_inputs_of(inputs, bus)
  claim input_levels(bus) == inputs.map(input => input.level)

  own_inputs(bus.channels)
  inner_levels(bus.buses)
}

proof fn own_inputs(channels: [Channel]) {
  spec feeds = channels.filter_map(feed_of)
  claim identical(mixing.sources_in(feeds), unmuted(channels).map(channel => source_of(channel)))
  claim feeds.map(feed => feed.level) == unmuted(channels).map(channel => source_of(channel).level)

  if channels.last() is some(last) { own_inputs(channels[..channels.size - 1]) }
}

proof fn inner_inputs(buses: [Bus]) {
  require every inner in buses {
    is_permutation(sources_of(output_of(inner)), addition.with_gain(arrivals(inner), inner.trim))
  }

  claim is_permutation(
    mixing.sources_in(buses.map(each => output_of(each)).filter_map(feed => feed)),
    buses.flat_map(inner => addition.with_gain(arrivals(inner), inner.trim)),
  )

  if buses.size > 0 { inner_inputs(buses[..buses.size - 1]) }
}

proof fn inner_levels(buses: [Bus]) {
  claim buses.map(each => output_of(each)).filter_map(feed => feed).map(feed => feed.level)
    == buses.filter_map(inner => level_of(inner))
}

// The level of one source, or of two equal ones.
spec fn simple_sum(sources: [Source]) -> Int? {
  if sources.size == 1 { return sources[0].level }
  if sources.size != 2 or sources[0].level != sources[1].level { return none }
  sources[0].level + addition.rise_of_pair(sources[0], sources[1])
}

proof fn few_channels(bus: Bus) {
  require is_mixable(bus)
  claim if simple_sum(arrivals(bus)) is some(sum) {
    level_of(bus) is some(level) and level == sum + bus.trim
  }

  spec sources = arrivals(bus)
  output_is_the_sum(bus)
  if simple_sum(sources) is some(sum) and level_of(bus) is some(level) {
    // An inner bus that isn't silent has either one of the sources or both.
    prove every inner in bus.buses {
      if level_of(inner) is some(input) { input == sources[0].level or input == sum }
    } by {
      output_is_the_sum(inner)
      few_channels(inner)
      part_of_few(bus, inner)
    }

    prove every input in input_levels(bus) {
      if decibels.rounds_to(addition.power(sources, input), level - bus.trim - input) {
        level - bus.trim == sum
      }
    } by {
      if sources.size == 1 {
        addition.one_source_keeps_its_level(sources, level - bus.trim)
      } else {
        addition.equal_pair_rises(sources, input, level - bus.trim)
      }
    }
  }
}

proof fn part_of_few(bus: Bus, inner: Bus) {
  require any each in bus.buses { identical(each, inner) }
  require arrivals(inner).size > 0
  claim if simple_sum(arrivals(bus)) is some(whole) {
    simple_sum(arrivals(inner)) is some(part)
      and (part + inner.trim == whole or part + inner.trim == arrivals(bus)[0].level)
  }

  spec piece = addition.with_gain(arrivals(inner), inner.trim)
  spec all = arrivals(bus)
  if bus.buses.find_where(each => identical(each, inner)) is some(at) {
    spec before = unmuted(bus.channels).map(channel => source_of(channel))
      + bus.buses[..at].flat_map(each => addition.with_gain(arrivals(each), each.trim))
    spec after = bus.buses[at + 1..].flat_map(each => addition.with_gain(arrivals(each), each.trim))
    flat_map_around(bus.buses, at, each => addition.with_gain(arrivals(each), each.trim))
    prove identical(all, before + piece + after)
    prove identical(piece[0], all[before.size])
    if piece.size >= 2 { prove identical(piece[1], all[before.size + 1]) }
  }
}

proof fn flat_map_around<T: Exact, U: Exact>(items: [T], at: Int, f: fn(T) -> List<U>) {
  require 0 <= at < items.size
  claim identical(
    items.flat_map(f),
    items[..at].flat_map(f) + f(items[at]) + items[at + 1..].flat_map(f),
  )
}
