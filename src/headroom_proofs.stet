// The steps behind the claims in headroom.stet.
part of headroom

proof fn each_bus_has_one_place(bus: Bus, above: [Text]) {
  claim places(bus, above).size == rig.buses_in(bus)

  spec path = above + [bus.name]
  prove every inner in bus.buses { places(inner, path).size == rig.buses_in(inner) } by {
    each_bus_has_one_place(inner, path)
  }

  size_of_flat_map(bus.buses, inner => places(inner, path))
}

proof fn size_of_flat_map<T: Exact, U: Exact>(items: [T], f: fn(T) -> List<U>) {
  claim items.flat_map(f).size == items.sum(item => f(item).size)
}

proof fn clipping_rows_are_clipping_buses(found: [Row], all: [Place], show: Show) {
  require found.size == all.size
  require every at in 0..all.size {
    found[at].name == all[at].bus.name
      and (found[at].reading.status == :clips) == ever_reaches(all[at], show, show.clip_point)
  }

  claim found.filter_map(row => clipping_name(row))
    == all.filter(place => ever_reaches(place, show, show.clip_point)).map(place => place.bus.name)

  if found.size > 0 {
    clipping_rows_are_clipping_buses(found[..found.size - 1], all[..found.size - 1], show)
  }
}

// The prover can't look inside recursive code, so this stands for `groups_in`.
spec fn groups_under(bus: Bus) -> [Text] {
  bus.channels.filter_map(channel => channel.group)
    + bus.buses.flat_map(inner => groups_under(inner))
}

proof fn groups_are_in_the_order_of_places(bus: Bus, above: [Text]) {
  claim groups_under(bus) == group_names(places(bus, above))

  spec path = above + [bus.name]
  prove every inner in bus.buses { groups_under(inner) == group_names(places(inner, path)) } by {
    groups_are_in_the_order_of_places(inner, path)
  }

  groups_of_each(bus.buses, path)
}

proof fn groups_of_each(buses: [Bus], path: [Text]) {
  require every inner in buses { groups_under(inner) == group_names(places(inner, path)) }
  claim buses.flat_map(inner => groups_under(inner))
    == group_names(buses.flat_map(inner => places(inner, path)))

  if buses.size > 0 { groups_of_each(buses[..buses.size - 1], path) }
}
