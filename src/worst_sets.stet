// Works out each of a show's sets alone, and keeps each bus's row from the one that's worst for it.
part of headroom

// `headroom` is the least of any bus in the set, or none if they're all silent.
pub data SetReading { name: Text, headroom: Int?, status: Status }
pub SetReading is Json { writes_null = true }

// The master's row is first, and each bus is followed by those inside it.
pub data Table { rows: List<Row>, sets: List<SetReading> }

spec fn level_in(bus: Bus, set: BandSet) -> Int? { levels.level_of(sets.bus_in(bus, set)) }

// The bare rig only counts if there are no sets.
spec fn highest_level(bus: Bus, all: [BandSet]) -> Int? {
  if all.size == 0 { return levels.level_of(bus) }
  all.filter_map(set => level_in(bus, set)).max()
}

// True if the row is that of the first set to give the bus its highest level, and it names every
// set in which the bus clips.
spec fn is_worst_row_of(row: Row, place: Place, all: [BandSet], clip_point: Int) -> Bool {
  highest = highest_level(place.bus, all)
  worst = all.first_where(set => level_in(place.bus, set) == highest) else return false
  is_row_of(row, Place { bus: sets.bus_in(place.bus, worst), above: place.above }, clip_point)
    and (if highest is none {
      row.set is none
    } else {
      row.set is some(name) and name == worst.name
    })
    and row.clips_in
      == all.filter(set => reaches(level_in(place.bus, set), clip_point)).map(set => set.name)
}

spec fn are_worst_rows_of(found: [Row], wanted: [Place], all: [BandSet], clip_point: Int) -> Bool {
  found.size == wanted.size
    and every at in 0..found.size { is_worst_row_of(found[at], wanted[at], all, clip_point) }
}

// True if there's a row for each of the show's buses, in order, with that bus's own worst reading.
pub spec fn is_table_of(found: [Row], show: Show) -> Bool {
  all = places(show.master, [])
  if show.sets.size == 0 { return are_rows_of(found, all, show.clip_point) }
  are_worst_rows_of(found, all, show.sets, show.clip_point)
}

// True if it has the set's name, the least headroom of any bus in that set, and a status to match.
spec fn is_set_reading_of(said: SetReading, set: BandSet, show: Show) -> Bool {
  all = places(show.master, [])
  said.name == set.name and match said.headroom {
    some(least) => every place in all {
      not reaches(level_in(place.bus, set), show.clip_point - least + 1)
    }
      and any place in all { reaches(level_in(place.bus, set), show.clip_point - least) }
      and said.status == if least > 0 { :ok } else { :clips }
    none => said.status == :silent and every place in all { level_in(place.bus, set) is none }
  }
}

pub spec fn are_set_readings_of(said: [SetReading], show: Show) -> Bool {
  said.size == show.sets.size
    and every at in 0..said.size { is_set_reading_of(said[at], show.sets[at], show) }
}

pub fn table_of(show: Show) -> Table {
  claim never panics except ["deep recursion"]
  claim terminates
  claim is_table_of(result.rows, show)
  claim are_set_readings_of(result.sets, show)
  claim result.rows.size == rig.buses_in(show.master) by { each_bus_has_one_place(show.master, []) }

  // No bus is mixed more than once for each set.
  claim mixing.mix.calls.size <= max(show.sets.size, 1) * rig.buses_in(show.master)

  keys = Keys(groups_in(show.master))
  if show.sets.is_empty() {
    return Table { rows: rows(show.master, show.clip_point, keys), sets: [] }
  }

  // Only the worst rows so far are kept, since 30 whole tables could fill a request's memory.
  var worst = List<Row>(), readings = List<SetReading>()
  for at, set in show.sets {
    spec all = places(show.master, [])

    invariant at == 0 or are_worst_rows_of(worst, all, show.sets[..at], show.clip_point)
    invariant readings.size == at
      and every i in 0..at { is_set_reading_of(readings[i], show.sets[i], show) }
    invariant mixing.mix.calls.size <= at * rig.buses_in(show.master)

    own = rows_in(set, show, keys)
    readings.push(set_reading(own, set, show))
    worst = if at == 0 { own } else { worse_rows(worst, own, show, at) }
  }

  Table { rows: worst, sets: readings }
}

// Returns the rows that the show would have if this were its only set.
fn rows_in(set: BandSet, show: Show, keys: Keys) -> List<Row> {
  claim are_worst_rows_of(result, places(show.master, []), [set], show.clip_point)
  claim mixing.mix.calls.size <= rig.buses_in(show.master)

  proof {
    sets.size_is_kept(show.master, set)
    places_are_kept(show.master, [], set)
  }

  rows(sets.apply(set, show.master), show.clip_point, keys).map(row => in_set(row, set.name))
}

// Only the claims read the show.
fn set_reading(own: [Row], set: BandSet, _show: Show) -> SetReading {
  proved require are_worst_rows_of(own, places(_show.master, []), [set], _show.clip_point)
  claim is_set_reading_of(result, set, _show)

  headroom = least_headroom(own)
  SetReading { name: set.name, headroom, status: status_of(headroom) }
}

// `later` has the rows of the set at `_at`, and `earlier` the worst of those before it.
fn worse_rows(earlier: [Row], later: [Row], _show: Show, _at: Size) -> List<Row> {
  spec all = places(_show.master, [])
  proved require _at < _show.sets.size
  proved require are_worst_rows_of(earlier, all, _show.sets[.._at], _show.clip_point)
  proved require are_worst_rows_of(later, all, [_show.sets[_at]], _show.clip_point)
  claim are_worst_rows_of(result, all, _show.sets[.._at + 1], _show.clip_point)

  found = List.filled_by(earlier.size, at => worse(earlier[at], later[at]))
  prove every at in 0..found.size {
    is_worst_row_of(found[at], all[at], _show.sets[.._at + 1], _show.clip_point)
  } by {
    one_more_set(
      earlier[at],
      later[at],
      found[at],
      all[at],
      _show.sets[.._at + 1],
      _show.clip_point,
    )
  }

  found
}

fn in_set(row: Row, name: Text) -> Row {
  Row {
    ..row,
    set: if row.reading.status is :silent { none } else { name },
    clips_in: if row.reading.status is :clips { [name] } else { [] },
  }
}

// The earlier row wins a tie.
fn worse(earlier: Row, later: Row) -> Row {
  claim is_worse_of(result, earlier, later)

  clips_in = earlier.clips_in + later.clips_in
  if is_louder(later.reading.level, earlier.reading.level) { return Row { ..later, clips_in } }
  Row { ..earlier, clips_in }
}

// Any level is louder than silence.
fn is_louder(level: Int?, other: Int?) -> Bool {
  (level else return false) > (other else return true)
}

// No set makes a bus louder than the table says, so one that clips in any set isn't shown as safe.
pub proof fn no_set_is_hidden(found: [Row], show: Show) {
  require is_table_of(found, show)

  spec all = places(show.master, [])
  claim every at in 0..all.size {
    every set in show.sets {
      if level_in(all[at].bus, set) is some(level) {
        reaches(found[at].reading.level, level)
          and (level < show.clip_point or found[at].reading.status == :clips)
      }
    }
  }

  rows_have_the_highest_levels(found, show)
}
