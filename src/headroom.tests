fn bus_at(peak: Setting) -> Bus {
  Bus { name: "Bus", channels: [Channel { name: "Mic", peak }] }
}

fn reading_for(bus: Bus, clip_point: Setting) -> Reading {
  reading_of(levels.of_bus(bus, Keys()), bus, clip_point)
}

test "a bus clips once it reaches the clip point" {
  expect reading_for(bus_at(1_799), 1_800) == Reading { level: 1_799, headroom: 1, status: :ok }
  expect reading_for(bus_at(1_800), 1_800) == Reading { level: 1_800, headroom: 0, status: :clips }
  expect reading_for(bus_at(1_801), 1_800) == Reading { level: 1_801, headroom: -1, status: :clips }
}

test "a bus that's over by too little to show still clips" {
  // These make +0.004 dB.
  channels: List<Channel> = [
    Channel { name: "Lead", peak: 0 },
    Channel { name: "Hiss", peak: -3_000 },
  ]
  expect reading_for(Bus { name: "Bus", channels }, 0)
    == Reading { level: 0, headroom: 0, status: :clips }
}

test "each bus has a row, in the order of the tree, even if it shares its name" {
  first = Bus { name: "Band A", trim: -200, buses: [bus_at(100)] }
  second = Bus { name: "Band B", buses: [Bus { name: "Bus" }] }
  found = rows(Bus { name: "Master", buses: [first, second] }, 0, Keys())
  expect found.map(row => "{row.above.join("/")}: {row.name} {row.reading.status.name}") == [
    ": Master ok",
    "Master: Band A ok",
    "Master/Band A: Bus clips",
    "Master: Band B silent",
    "Master/Band B: Bus silent",
  ]
}
