// Adds up the inputs of one bus. Every level here is in hundredths of a decibel.
import ./decibels

// One channel's share of a feed. Signals with the same group are correlated, and one whose group is
// empty is independent of every other.
data Signal { group: Text, level: Int }
Signal is Ordered

// What a channel or a bus sends on, if it isn't silent. It keeps its signals apart, because a group
// may have more members in another feed, and because rounding errors then can't build up.
pub type Feed { pub readonly level: Int, signals: List<Signal> }
  claim every signal in @signals { signal.level <= @level }

pub fn Feed.of_channel(group: Str, level: Int) -> Feed {
  Feed { level, signals: [Signal { group, level }] }
}

// Returns the power of these signals together, relative to a level that none of them is above.
// Those of one group have to be next to each other.
fn power(signals: [Signal], reference: Int) -> i128 {
  var total = i128(0)
  for run in signals.chunks_by(signal => signal.group) {
    amplitudes = run.map(signal => i128(decibels.amplitude_below(reference - signal.level)))
    total += if run[0].group.is_empty() {
      amplitudes.sum(amplitude => amplitude * amplitude)
    } else {
      amplitudes.sum() * amplitudes.sum()
    }
  }

  total
}

fn loudest_level(inputs: [Feed]) -> Int? { inputs.map(input => input.level).max() }

// Sorting brings each group together, and leaves no trace of the order that the inputs came in.
fn sorted_signals(inputs: [Feed]) -> List<Signal> {
  claim is_permutation(result, inputs.flat_map(input => input.signals))
  claim result.sorted((a, b) => a < b)

  inputs.flat_map(input => input.signals).sorted()
}

// Returns what a bus with these inputs and this trim sends on, or none if it's silent.
pub fn mix(inputs: [Feed], trim: Int) -> Feed? {
  claim (result is none) == inputs.is_empty()
  claim if result is some(output) {
    every input in inputs { output.level >= input.level + trim }
  }

  loudest = try loudest_level(inputs)
  signals = sorted_signals(inputs)
  Feed {
    level: loudest + decibels.rise_of(power(signals, loudest)) + trim,
    signals: signals.map(signal => Signal { group: signal.group, level: signal.level + trim }),
  }
}

// Reordering a bus's inputs changes nothing that it sends on.
pub proof fn order_is_ignored(a: [Feed], b: [Feed], trim: Int) {
  require is_permutation(a, b)
  claim if mix(a, trim) returns first and mix(b, trim) returns second { identical(first, second) }

  spec of_a = a.flat_map(input => input.signals)
  spec of_b = b.flat_map(input => input.signals)

  // A signal's count is a sum over the inputs, and a sum ignores their order.
  prove every signal: Signal { of_a.count_of(signal) == of_b.count_of(signal) } by {
    count_by_input(a, signal)
    count_by_input(b, signal)
  }

  prove is_permutation(of_a, of_b)
  prove loudest_level(a) == loudest_level(b)

  // Both lists have the same signals, which have only one sorted order.
  if sorted_signals(a) returns x and sorted_signals(b) returns y {
    permutation_transitive(x, of_a, of_b)
    permutation_transitive(x, of_b, y)
    permutation_sorted(x, y, (p, q) => p < q)
  }
}

proof fn count_by_input(inputs: [Feed], signal: Signal) {
  claim inputs.flat_map(input => input.signals).count_of(signal)
    == inputs.sum(input => input.signals.count_of(signal))
}
