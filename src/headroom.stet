// How far each bus of a show is below the clip point, in hundredths of a decibel.
part headroom_proofs

import ./groups
import ./levels { Levels }
import ./mixing
import ./rig { Bus, Channel, Setting, Show }

pub table Status | label: Str {
  silent         | "Silent"
  ok             | "OK"
  clips          | "CLIPS"
}

// A silent bus has no level and no headroom. One that's over the clip point has negative headroom.
pub data Reading { level: Int?, headroom: Int?, status: Status }

// True if this is what should be reported of the bus.
spec fn is_reading_of(reading: Reading, bus: Bus, clip_point: Int) -> Bool {
  reading.level == levels.level_of(bus) and match reading.level {
    some(level) => reading.headroom is some(headroom)
      and headroom == clip_point - level
      and reading.status == if level >= clip_point { :clips } else { :ok }
    none => reading.headroom is none and reading.status == :silent
  }
}

// Only the claims read the bus.
fn reading_of(found: Levels, _bus: Bus, clip_point: Setting) -> Reading {
  proved require levels.are_levels_of(found, _bus)
  claim is_reading_of(result, _bus, clip_point)

  // A channel that's enough to clip the bus by itself is never hidden by the other inputs.
  claim every channel in _bus.channels {
    if not channel.muted and channel.peak + channel.fader + _bus.trim >= clip_point {
      result.status == :clips
    }
  }

  level = found.level else return Reading { level: none, headroom: none, status: :silent }

  // A level that rounds to the clip point may really be just over it, so that counts as clipping.
  headroom = clip_point - level
  Reading { level, headroom, status: if headroom > 0 { :ok } else { :clips } }
}

// One bus in a show's table. `above` names the buses that it goes through, from the master down.
pub data Row {
  name: Text,
  above: List<Text>,
  trim: Setting,
  channels: List<Channel>,
  reading: Reading,
}

// A bus, and the names of those that it goes through, from the master down.
spec data Place { bus: Bus, above: List<Text> }

// Lists the bus and each one that feeds it, at any depth.
spec fn places(bus: Bus, above: [Text]) -> [Place] {
  [Place { bus, above }] + bus.buses.flat_map(inner => places(inner, above + [bus.name]))
}

spec fn is_row_of(row: Row, place: Place, clip_point: Int) -> Bool {
  row.name == place.bus.name
    and row.above == place.above
    and row.trim == place.bus.trim
    and row.channels == place.bus.channels
    and is_reading_of(row.reading, place.bus, clip_point)
}

spec fn are_rows_of(found: [Row], wanted: [Place], clip_point: Int) -> Bool {
  found.size == wanted.size
    and every at in 0..found.size { is_row_of(found[at], wanted[at], clip_point) }
}

// True if there's a row for each of the show's buses, in order, with that bus's own reading.
pub spec fn is_table_of(found: [Row], show: Show) -> Bool {
  are_rows_of(found, places(show.master, []), show.clip_point)
}

// Returns a row for each bus. The master is first, and each bus is followed by those inside it.
pub fn rows(show: Show) -> List<Row> {
  claim never panics except ["deep recursion"]
  claim terminates
  claim is_table_of(result, show)
  claim result.size == rig.buses_in(show.master) by { each_bus_has_one_place(show.master, []) }

  // A bus isn't mixed again for each one above it, which would make a deep show slow.
  claim mixing.mix.calls.size <= rig.buses_in(show.master)

  rows_from(show.master, levels.of_bus(show.master), [], show.clip_point)
}

fn rows_from(bus: Bus, mixed: Levels, above: [Text], clip_point: Setting) -> List<Row> {
  proved require levels.are_levels_of(mixed, bus)
  claim never panics except ["deep recursion"]
  claim are_rows_of(result, places(bus, above), clip_point)

  reading = reading_of(mixed, bus, clip_point)
  path = above + [bus.name]
  var found: List<Row> = [
    Row { name: bus.name, above, trim: bus.trim, channels: bus.channels, reading },
  ]
  for at, inner in bus.buses {
    spec done =
      [Place { bus, above }] + bus.buses[..at].flat_map(each => places(each, above + [bus.name]))

    invariant are_rows_of(found, done, clip_point)

    found.append(rows_from(inner, mixed.inner[at], path, clip_point))
  }

  found
}

// What's said of a show as a whole: the buses that clip, or else the least headroom of any bus.
pub type Verdict = clips(List<Text>) | safe(Int) | silent

spec fn reaches(bus: Bus, level: Int) -> Bool {
  levels.level_of(bus) is some(found) and found >= level
}

// This speaks only of the show's buses and their levels, and not of its rows.
pub spec fn is_verdict_of(said: Verdict, show: Show) -> Bool {
  all = places(show.master, [])
  match said {
    :clips(names) => names.size > 0
      and names
        == all.filter(place => reaches(place.bus, show.clip_point)).map(place => place.bus.name)
    :safe(least) => least > 0
      and every place in all { not reaches(place.bus, show.clip_point - least + 1) }
      and any place in all { reaches(place.bus, show.clip_point - least) }
    :silent => every place in all { levels.level_of(place.bus) is none }
  }
}

// Only the claims read the show.
pub fn verdict(found: [Row], _show: Show) -> Verdict {
  proved require is_table_of(found, _show)
  claim is_verdict_of(result, _show)

  clipping = found.filter_map(row => clipping_name(row))
  proof clipping_rows_are_clipping_buses(found, places(_show.master, []), _show.clip_point)
  if not clipping.is_empty() { return :clips(clipping) }
  :safe(found.filter_map(row => row.reading.headroom).min() else return :silent)
}

fn clipping_name(row: Row) -> Text? {
  if row.reading.status is :clips { row.name } else { none }
}

// Lists the group of each channel that has one, as it was typed.
spec fn group_names(all: [Place]) -> [Text] {
  all.flat_map(place => place.bus.channels.filter_map(channel => channel.group))
}

pub spec fn are_lone_groups_of(named: [Text], show: Show) -> Bool {
  named == groups.lone_among(group_names(places(show.master, [])))
}

// Returns the name of each group that only one channel has, muted or not, in the order of the rows.
// Such a name may be misspelled, which would make a bus read too low. Only the claims read the
// show.
pub fn lone_groups(found: [Row], _show: Show) -> List<Text> {
  proved require is_table_of(found, _show)
  claim are_lone_groups_of(result, _show)

  proof rows_have_the_groups_of_their_buses(found, places(_show.master, []), _show.clip_point)
  names = found.flat_map(row => row.channels.filter_map(channel => channel.group))
  groups.lone(names)
}
