// How SPEC.md says that signals add, for claims to use. None of this runs.
part addition_proofs

import ./decibels

// An unmuted channel, at the level that it has somewhere in the tree. If its group is empty, it's
// independent of every other.
pub spec data Source { group: Text, level: Int }

pub spec fn with_gain(sources: [Source], gain: Int) -> [Source] {
  sources.map(source => Source { group: source.group, level: source.level + gain })
}

pub spec fn amplitude(source: Source, reference: Int) -> Int {
  decibels.amplitude_at(reference - source.level)
}

spec fn group_amplitude(sources: [Source], group: Text, reference: Int) -> Int {
  sources.sum(source => if source.group == group { amplitude(source, reference) } else { 0 })
}

// An independent source brings the square of its amplitude. A group brings the square of the sum of
// its amplitudes, which this shares out among its members.
spec fn share(source: Source, sources: [Source], reference: Int) -> Int {
  own = amplitude(source, reference)
  if source.group.size == 0 {
    own * own
  } else {
    own * group_amplitude(sources, source.group, reference)
  }
}

// The power of these sources together, relative to a level that none of them is above.
pub spec fn power(sources: [Source], reference: Int) -> Int {
  sources.sum(source => share(source, sources, reference))
}

// Sources in one group add as amplitudes, and independent ones as power.
pub proof fn power_of_one_kind(sources: [Source], group: Text, reference: Int) {
  require every source in sources { source.group == group }

  spec total = sources.sum(source => amplitude(source, reference))
  claim if group.size > 0 { power(sources, reference) == total * total }
  claim if group.size == 0 {
    power(sources, reference)
      == sources.sum(source => amplitude(source, reference) * amplitude(source, reference))
  }

  if group.size > 0 {
    sum_scaled(
      sources,
      total,
      source => amplitude(source, reference),
      source => share(source, sources, reference),
    )
  }
}

// Sources that have no group in common add as power.
pub proof fn powers_add(a: [Source], b: [Source], reference: Int) {
  require every x in a {
    every y in b { x.group != y.group }
  }

  claim power(a + b, reference) == power(a, reference) + power(b, reference)

  // Neither list changes the share of a source in the other.
  prove every x in a { share(x, a + b, reference) == share(x, a, reference) } by {
    // The other list has nothing in this source's group.
    absent_group_is_silent(b, x.group, reference)
  }

  prove every y in b { share(y, a + b, reference) == share(y, b, reference) } by {
    // The same goes the other way round.
    absent_group_is_silent(a, y.group, reference)
  }
}

pub proof fn power_ignores_order(a: [Source], b: [Source], reference: Int) {
  require is_permutation(a, b)
  claim power(a, reference) == power(b, reference)

  prove every x in a { share(x, a, reference) == share(x, b, reference) }
}

pub spec fn are_correlated(a: Source, b: Source) -> Bool { a.group.size > 0 and a.group == b.group }

// What two sources at one level should rise by.
pub spec fn rise_of_pair(a: Source, b: Source) -> Int {
  if are_correlated(a, b) { 602 } else { 301 }
}
