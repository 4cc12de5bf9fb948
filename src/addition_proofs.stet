// The steps behind the claims in addition.stet.
part of addition

proof fn absent_group_is_silent(sources: [Source], group: Text, reference: Int) {
  require every source in sources { source.group != group }
  claim group_amplitude(sources, group, reference) == 0
}

pub proof fn one_source_keeps_its_level(sources: [Source], level: Int) {
  require sources.size == 1
  require decibels.rounds_to(power(sources, sources[0].level), level - sources[0].level)
  claim level == sources[0].level

  decibels.rise_is_unique(decibels.unit * decibels.unit, 0, level - sources[0].level)
}

// The reference is their own level if they meet here, or their sum if they met on an earlier bus.
pub proof fn equal_pair_rises(sources: [Source], reference: Int, level: Int) {
  require sources.size == 2 and sources[0].level == sources[1].level

  spec wanted = sources[0].level + rise_of_pair(sources[0], sources[1])

  require reference == sources[0].level or reference == wanted
  require decibels.rounds_to(power(sources, reference), level - reference)

  claim level == wanted

  spec each = amplitude(sources[0], reference)
  prove identical(sources, [sources[0], sources[1]])
  prove power(sources, reference)
    == if are_correlated(sources[0], sources[1]) { 4 * each * each } else { 2 * each * each }
  decibels.doubling()
  decibels.rise_is_unique(power(sources, reference), wanted - reference, level - reference)
}
