// Adds up the inputs of one bus. Every level here is in hundredths of a decibel.
part mixing_proofs

import ./addition { Source }
import ./decibels { unit }

// One channel's share of a feed. Signals with the same group are correlated, and one whose group is
// empty is independent of every other.
data Signal { group: Text, level: Int }
Signal is Ordered

// What a channel or a bus sends on, if it isn't silent. It keeps its signals apart, because a group
// may have more members in another feed, and because rounding errors then can't build up.
pub type Feed { pub readonly level: Int, signals: List<Signal> }
  claim @signals.size > 0
  claim every signal in @signals { signal.level <= @level }

// The most signals that can be mixed without going past `decibels.max_rise`.
pub const max_signals = 10_000

pub spec fn Feed.signal_count(self) -> Int { @signals.size }

spec fn as_sources(signals: [Signal]) -> [Source] {
  signals.map(signal => Source { group: signal.group, level: signal.level })
}

pub spec fn Feed.sources(self) -> [Source] { as_sources(@signals) }

pub spec fn sources_in(inputs: [Feed]) -> [Source] { inputs.flat_map(input => input.sources()) }

// True if no level in the feed is further than this from 0 dB.
pub spec fn Feed.is_within(self, limit: Int) -> Bool {
  -limit <= @level <= limit and every signal in @signals { -limit <= signal.level }
}

// True if mixing these overflows nothing.
pub spec fn can_mix(inputs: [Feed], trim: Int) -> Bool {
  inputs.sum(input => input.signal_count()) <= max_signals
    and every input in inputs { input.is_within(1 << 40) }
    and -(1 << 40) <= trim <= 1 << 40
}

pub fn Feed.of_channel(group: Str, level: Int) -> Feed {
  Feed { level, signals: [Signal { group, level }] }
}

// Returns the power of these signals together, relative to a level that none of them is above.
// Those of one group have to be next to each other.
fn power(signals: [Signal], reference: Int) -> i128 {
  proved require signals.size <= max_signals, is_grouped(signals)
  proved require every signal in signals { 0 <= reference - signal.level <= 1 << 41 }
  claim never panics
  claim 0 <= result <= signals.size * max_signals * unit * unit
  claim result == addition.power(as_sources(signals), reference)

  runs = signals.chunks_by(signal => signal.group)
  proof power_by_runs(signals, reference)
  var total = i128(0)
  for at, run in runs {
    invariant 0 <= total <= runs[..at].sum(each => each.size) * max_signals * unit * unit
    invariant total == runs[..at].sum(each => addition.power(as_sources(each), reference))

    total += run_power(run, reference)
  }

  total
}

fn run_power(run: [Signal], reference: Int) -> i128 {
  proved require 0 < run.size <= max_signals, every signal in run { signal.group == run[0].group }
  proved require every signal in run { 0 <= reference - signal.level <= 1 << 41 }
  claim never panics
  claim 0 <= result <= run.size * max_signals * unit * unit
  claim result == addition.power(as_sources(run), reference)

  var amplitudes = i128(0), powers = i128(0)
  for at, signal in run {
    invariant 0 <= amplitudes <= at * unit and 0 <= powers <= at * unit * unit

    // The two totals are those of `addition.power_of_one_kind`, so far.
    invariant amplitudes
      == as_sources(run)[..at].sum(source => addition.amplitude(source, reference))

    // A signal's power is the square of its amplitude.
    invariant powers == as_sources(run)[..at]
      .sum(source => addition.amplitude(source, reference) * addition.amplitude(source, reference))

    amplitude = i128(decibels.amplitude_below(reference - signal.level))
    prove amplitude == addition.amplitude(as_sources(run)[at], reference)
    amplitudes += amplitude
    powers += amplitude * amplitude
  }

  proof product_grows(amplitudes, amplitudes, run.size * unit, max_signals * unit)
  proof addition.power_of_one_kind(as_sources(run), run[0].group, reference)
  if run[0].group.is_empty() { powers } else { amplitudes * amplitudes }
}

fn loudest_level(inputs: [Feed]) -> Int? { inputs.map(input => input.level).max() }

// True if no input is louder than this level, and one has it.
pub spec fn is_loudest(level: Int, inputs: [Feed]) -> Bool {
  every input in inputs { input.level <= level } and any input in inputs { input.level == level }
}

// Sorting brings each group together, and leaves no trace of the order that the inputs came in.
fn sorted_signals(inputs: [Feed]) -> List<Signal> {
  claim is_permutation(result, inputs.flat_map(input => input.signals))
  claim result.sorted((a, b) => a < b)
  claim result.size == inputs.sum(input => input.signal_count())

  inputs.flat_map(input => input.signals).sorted()
}

fn trimmed(signals: [Signal], trim: Int) -> List<Signal> {
  claim identical(as_sources(result), addition.with_gain(as_sources(signals), trim))

  signals.map(signal => Signal { group: signal.group, level: signal.level + trim })
}

// Returns what a bus with these inputs and this trim sends on, or none if it's silent.
pub fn mix(inputs: [Feed], trim: Int) -> Feed? {
  proved require can_mix(inputs, trim)
  claim never panics
  claim (result is none) == inputs.is_empty()
  claim if result is some(output) {
    every input in inputs { output.level >= input.level + trim }
  }

  claim if result is some(output) {
    is_permutation(output.sources(), addition.with_gain(sources_in(inputs), trim))
  }

  claim if result is some(output) {
    every input in inputs {
      if is_loudest(input.level, inputs) {
        decibels.rounds_to(
          addition.power(sources_in(inputs), input.level),
          output.level - trim - input.level,
        )
      }
    }
  }

  claim if result is some(output) {
    output.signal_count() == inputs.sum(input => input.signal_count())
  }

  claim if result is some(output) {
    every limit in 0..=1 << 40 {
      if every input in inputs { input.is_within(limit) } {
        output.is_within(limit + decibels.max_rise + max(trim, -trim))
      }
    }
  }

  loudest = try loudest_level(inputs)
  signals = sorted_signals(inputs)
  prove every signal in signals { -(1 << 40) <= signal.level <= loudest }
  proof {
    sorted_is_grouped(signals)
    same_sources(signals, inputs, trim)
    addition.power_ignores_order(as_sources(signals), sources_in(inputs), loudest)
  }

  Feed {
    level: loudest + decibels.rise_of(power(signals, loudest)) + trim,
    signals: trimmed(signals, trim),
  }
}

// Reordering a bus's inputs changes nothing that it sends on.
pub proof fn order_is_ignored(a: [Feed], b: [Feed], trim: Int) {
  require is_permutation(a, b), can_mix(a, trim), can_mix(b, trim)
  claim if mix(a, trim) returns first and mix(b, trim) returns second { identical(first, second) }

  spec of_a = a.flat_map(input => input.signals)
  spec of_b = b.flat_map(input => input.signals)

  // A signal's count is a sum over the inputs, and a sum ignores their order.
  prove every signal: Signal { of_a.count_of(signal) == of_b.count_of(signal) } by {
    count_by_input(a, signal)
    count_by_input(b, signal)
  }

  prove is_permutation(of_a, of_b)
  prove loudest_level(a) == loudest_level(b)

  // Both lists have the same signals, which have only one sorted order.
  if sorted_signals(a) returns x and sorted_signals(b) returns y {
    permutation_transitive(x, of_a, of_b)
    permutation_transitive(x, of_b, y)
    permutation_sorted(x, y, (p, q) => p < q)
  }
}
