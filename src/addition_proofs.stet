// The steps behind the claims in addition.stet.
part of addition

proof fn absent_group_is_silent(sources: [Source], group: Text, reference: Int) {
  require every source in sources { source.group != group }
  claim group_amplitude(sources, group, reference) == 0
}
