// The steps behind the claims in worst_sets.stet.
part of headroom

spec fn place_in(place: Place, set: BandSet) -> Place {
  Place { bus: sets.bus_in(place.bus, set), above: place.above }
}

proof fn places_are_kept(bus: Bus, above: [Text], set: BandSet) {
  claim identical(
    places(sets.bus_in(bus, set), above),
    places(bus, above).map(place => place_in(place, set)),
  )

  spec path = above + [bus.name]
  prove every inner in bus.buses {
    identical(
      places(sets.bus_in(inner, set), path),
      places(inner, path).map(place => place_in(place, set)),
    )
  } by {
    places_are_kept(inner, path, set)
  }

  places_of_each(bus.buses, path, set)
}

proof fn places_of_each(buses: [Bus], path: [Text], set: BandSet) {
  require every inner in buses {
    identical(
      places(sets.bus_in(inner, set), path),
      places(inner, path).map(place => place_in(place, set)),
    )
  }

  claim identical(
    buses.map(inner => sets.bus_in(inner, set)).flat_map(inner => places(inner, path)),
    buses.flat_map(inner => places(inner, path)).map(place => place_in(place, set)),
  )

  if buses.size > 0 { places_of_each(buses[..buses.size - 1], path, set) }
}

spec fn is_worse_of(row: Row, earlier: Row, later: Row) -> Bool {
  kept = if is_louder(later.reading.level, earlier.reading.level) { later } else { earlier }
  identical(row, Row { ..kept, clips_in: row.clips_in })
    and row.clips_in == earlier.clips_in + later.clips_in
}

proof fn one_more_set(
  earlier: Row,
  later: Row,
  row: Row,
  place: Place,
  all: [BandSet],
  clip_point: Int,
) {
  require all.size > 0
  require is_worst_row_of(earlier, place, all[..all.size - 1], clip_point)
  require is_worst_row_of(later, place, [all[all.size - 1]], clip_point)
  require is_worse_of(row, earlier, later)
  claim is_worst_row_of(row, place, all, clip_point)

  prove identical(all, all[..all.size - 1] + [all[all.size - 1]])
}

proof fn rows_have_the_highest_levels(found: [Row], show: Show) {
  require is_table_of(found, show)

  spec all = places(show.master, [])
  claim found.size == all.size
  claim every at in 0..all.size {
    found[at].name == all[at].bus.name
      and is_reading_at(found[at].reading, highest_level(all[at].bus, show.sets), show.clip_point)
  }
}
