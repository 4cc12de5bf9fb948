// The steps behind the claims in mixing.stet.
part of mixing

proof fn count_by_input(inputs: [Feed], signal: Signal) {
  claim inputs.flat_map(input => input.signals).count_of(signal)
    == inputs.sum(input => input.signals.count_of(signal))
}

// Sorting is one way to get this.
spec fn is_grouped(signals: [Signal]) -> Bool {
  every j in 0..signals.size {
    every i in 0..j { signals[i].group <= signals[j].group }
  }
}

proof fn sorted_is_grouped(signals: [Signal]) {
  require signals.sorted((a, b) => a < b)
  claim is_grouped(signals)
}

proof fn power_by_runs(signals: [Signal], reference: Int) {
  require is_grouped(signals)
  decreases signals.size
  claim addition.power(as_sources(signals), reference)
    == signals
      .chunks_by(signal => signal.group)
      .sum(run => addition.power(as_sources(run), reference))

  if signals.size > 0 {
    spec runs = signals.chunks_by(signal => signal.group)
    spec end = runs[0].size
    spec first = signals[..end]
    spec rest = signals[end..]
    prove identical(runs, [first] + rest.chunks_by(signal => signal.group))
    prove end == signals.size or signals[end].group != signals[0].group
    prove every signal in rest { signal.group != signals[0].group }
    addition.powers_add(as_sources(first), as_sources(rest), reference)
    power_by_runs(rest, reference)
  }
}

proof fn same_sources(signals: [Signal], inputs: [Feed], trim: Int) {
  require is_permutation(signals, inputs.flat_map(input => input.signals))
  claim is_permutation(as_sources(signals), sources_in(inputs))
  claim is_permutation(
    addition.with_gain(as_sources(signals), trim),
    addition.with_gain(sources_in(inputs), trim),
  )

  sources_by_input(inputs)
}

proof fn sources_by_input(inputs: [Feed]) {
  claim identical(as_sources(inputs.flat_map(input => input.signals)), sources_in(inputs))
}
