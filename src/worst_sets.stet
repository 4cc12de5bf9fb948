// Works out each of a show's sets alone, and keeps each bus's row from the one that's worst for it.
part of headroom

// `headroom` is the least of any bus in the set, or none if they're all silent.
pub data SetReading { name: Text, headroom: Int?, status: Status }
pub SetReading is Json { writes_null = true }

// The master's row is first, and each bus is followed by those inside it.
pub data Table { rows: List<Row>, sets: List<SetReading> }

spec fn level_in(bus: Bus, set: BandSet) -> Int? { levels.level_of(sets.bus_in(bus, set)) }

// The bare rig only counts if there are no sets.
spec fn highest_level(bus: Bus, all: [BandSet]) -> Int? {
  if all.size == 0 { return levels.level_of(bus) }
  all.filter_map(set => level_in(bus, set)).max()
}

// True if the row is that of the first set to give the bus its highest level, and it names every
// set in which the bus clips.
spec fn is_worst_row_of(row: Row, place: Place, all: [BandSet], clip_point: Int) -> Bool {
  highest = highest_level(place.bus, all)
  worst = all.first_where(set => level_in(place.bus, set) == highest) else return false
  is_row_of(row, Place { bus: sets.bus_in(place.bus, worst), above: place.above }, clip_point)
    and (if highest is none {
      row.set is none
    } else {
      row.set is some(name) and name == worst.name
    })
    and row.clips_in
      == all.filter(set => reaches(level_in(place.bus, set), clip_point)).map(set => set.name)
}

// True if there's a row for each of the show's buses, in order, with that bus's own worst reading.
pub spec fn is_table_of(found: [Row], show: Show) -> Bool {
  all = places(show.master, [])
  if show.sets.size == 0 { return are_rows_of(found, all, show.clip_point) }
  found.size == all.size and every at in 0..all.size {
    is_worst_row_of(found[at], all[at], show.sets, show.clip_point)
  }
}

pub fn table_of(show: Show) -> Table {
  claim never panics except ["deep recursion"]
  claim terminates
  claim is_table_of(result.rows, show)
  claim result.rows.size == rig.buses_in(show.master)

  keys = Keys(groups_in(show.master))
  if show.sets.is_empty() {
    return Table { rows: rows(show.master, show.clip_point, keys), sets: [] }
  }

  // Only the worst rows so far are kept, since 30 whole tables could fill a request's memory.
  var worst = List<Row>(), readings = List<SetReading>()
  for at, set in show.sets {
    own = rows(sets.apply(set, show.master), show.clip_point, keys)
    readings.push(set_reading(set.name, own))
    named = own.map(row => in_set(row, set.name))
    worst = if at == 0 { named } else { List.filled_by(own.size, i => worse(worst[i], named[i])) }
  }

  Table { rows: worst, sets: readings }
}

fn set_reading(name: Str, own: [Row]) -> SetReading {
  headroom = least_headroom(own)
  SetReading { name, headroom, status: status_of(headroom) }
}

// Returns the row that the bus would have if the show had only this set.
fn in_set(row: Row, name: Text) -> Row {
  Row {
    ..row,
    set: if row.reading.status is :silent { none } else { name },
    clips_in: if row.reading.status is :clips { [name] } else { [] },
  }
}

// The earlier row wins a tie.
fn worse(earlier: Row, later: Row) -> Row {
  clips_in = earlier.clips_in + later.clips_in
  if is_louder(later.reading.level, earlier.reading.level) { return Row { ..later, clips_in } }
  Row { ..earlier, clips_in }
}

// Any level is louder than silence.
fn is_louder(level: Int?, other: Int?) -> Bool {
  (level else return false) > (other else return true)
}
