// The steps behind the claims in headroom.stet.
part of headroom

proof fn each_bus_has_one_place(bus: Bus, above: [Text]) {
  claim places(bus, above).size == rig.buses_in(bus)

  spec path = above + [bus.name]
  prove every inner in bus.buses { places(inner, path).size == rig.buses_in(inner) } by {
    each_bus_has_one_place(inner, path)
  }

  size_of_flat_map(bus.buses, inner => places(inner, path))
  sum_same(bus.buses, inner => places(inner, path).size, inner => rig.buses_in(inner))
}

proof fn size_of_flat_map<T: Exact, U: Exact>(items: [T], f: fn(T) -> List<U>) {
  claim items.flat_map(f).size == items.sum(item => f(item).size)
}
