// How far each bus of a show is below the clip point, in hundredths of a decibel.
part headroom_proofs, worst_sets, worst_sets_proofs

import json { Json }
import ./groups { Keys }
import ./levels { Levels }
import ./mixing
import ./rig { BandSet, Bus, Channel, Setting, Show }
import ./sets

pub table Status | label: Str {
  silent         | "Silent"
  ok             | "OK"
  clips          | "CLIPS"
}

// A silent bus has no level and no headroom. One that's over the clip point has negative headroom.
pub data Reading { level: Int?, headroom: Int?, status: Status }

// True if this is what should be reported of a bus that has this level.
spec fn is_reading_at(reading: Reading, wanted: Int?, clip_point: Int) -> Bool {
  reading.level == wanted and match reading.level {
    some(level) => reading.headroom is some(headroom)
      and headroom == clip_point - level
      and reading.status == if level >= clip_point { :clips } else { :ok }
    none => reading.headroom is none and reading.status == :silent
  }
}

spec fn is_reading_of(reading: Reading, bus: Bus, clip_point: Int) -> Bool {
  is_reading_at(reading, levels.level_of(bus), clip_point)
}

// Only the claims read the bus.
fn reading_of(found: Levels, _bus: Bus, clip_point: Setting) -> Reading {
  proved require levels.are_levels_of(found, _bus)
  claim is_reading_of(result, _bus, clip_point)

  // A channel that's enough to clip the bus by itself is never hidden by the other inputs.
  claim every channel in _bus.channels {
    if not channel.muted and channel.peak + channel.fader + _bus.trim >= clip_point {
      result.status == :clips
    }
  }

  headroom = found.level.map(level => clip_point - level)
  Reading { level: found.level, headroom, status: status_of(headroom) }
}

// A level that rounds to the clip point may really be just over it, so that counts as clipping.
fn status_of(headroom: Int?) -> Status {
  if (headroom else return :silent) > 0 { :ok } else { :clips }
}

// One bus in a show's table. `above` names the buses that it goes through, from the master down.
// `set` is its worst set, which its trim, channels and reading are from.
pub data Row {
  name: Text,
  above: List<Text>,
  trim: Setting,
  channels: List<Channel>,
  reading: Reading,
  set: Text? = none,
  clips_in: List<Text> = [],
}

// A bus, and the names of those that it goes through, from the master down.
spec data Place { bus: Bus, above: List<Text> }

// Lists the bus and each one that feeds it, at any depth.
spec fn places(bus: Bus, above: [Text]) -> [Place] {
  [Place { bus, above }] + bus.buses.flat_map(inner => places(inner, above + [bus.name]))
}

spec fn is_row_of(row: Row, place: Place, clip_point: Int) -> Bool {
  row.name == place.bus.name
    and row.above == place.above
    and row.trim == place.bus.trim
    and row.channels == place.bus.channels
    and is_reading_of(row.reading, place.bus, clip_point)
}

// True if these are the rows of one rig, which name no sets.
spec fn are_rows_of(found: [Row], wanted: [Place], clip_point: Int) -> Bool {
  found.size == wanted.size
    and every at in 0..found.size { is_row_of(found[at], wanted[at], clip_point) }
    and every row in found { row.set is none and row.clips_in.size == 0 }
}

// Returns a row for each bus of one rig.
fn rows(master: Bus, clip_point: Setting, keys: Keys) -> List<Row> {
  proved require rig.is_within_limits(master)
  claim never panics except ["deep recursion"]
  claim terminates
  claim are_rows_of(result, places(master, []), clip_point)
  claim result.size == rig.buses_in(master) by { each_bus_has_one_place(master, []) }

  // A bus isn't mixed again for each one above it, which would make a deep show slow.
  claim mixing.mix.calls.size <= rig.buses_in(master)

  rows_from(master, levels.of_bus(master, keys), [], clip_point)
}

fn rows_from(bus: Bus, mixed: Levels, above: [Text], clip_point: Setting) -> List<Row> {
  proved require levels.are_levels_of(mixed, bus)
  claim never panics except ["deep recursion"]
  claim are_rows_of(result, places(bus, above), clip_point)

  reading = reading_of(mixed, bus, clip_point)
  path = above + [bus.name]
  var found: List<Row> = [
    Row { name: bus.name, above, trim: bus.trim, channels: bus.channels, reading },
  ]
  for at, inner in bus.buses {
    spec done =
      [Place { bus, above }] + bus.buses[..at].flat_map(each => places(each, above + [bus.name]))

    invariant are_rows_of(found, done, clip_point)

    found.append(rows_from(inner, mixed.inner[at], path, clip_point))
  }

  found
}

// What's said of a show as a whole: the buses that clip, or else the least headroom of any bus.
pub type Verdict = clips(List<Text>) | safe(Int) | silent

spec fn reaches(level: Int?, mark: Int) -> Bool { level is some(found) and found >= mark }

spec fn ever_reaches(place: Place, show: Show, mark: Int) -> Bool {
  reaches(highest_level(place.bus, show.sets), mark)
}

// This speaks only of the show's buses and their levels, and not of its rows.
pub spec fn is_verdict_of(said: Verdict, show: Show) -> Bool {
  all = places(show.master, [])
  match said {
    :clips(names) => names.size > 0
      and names == all
        .filter(place => ever_reaches(place, show, show.clip_point))
        .map(place => place.bus.name)
    :safe(least) => least > 0
      and every place in all { not ever_reaches(place, show, show.clip_point - least + 1) }
      and any place in all { ever_reaches(place, show, show.clip_point - least) }
    :silent => every place in all { highest_level(place.bus, show.sets) is none }
  }
}

// Only the claims read the show.
pub fn verdict(found: [Row], _show: Show) -> Verdict {
  proved require is_table_of(found, _show)
  claim is_verdict_of(result, _show)

  proof rows_have_the_highest_levels(found, _show)
  clipping = found.filter_map(row => clipping_name(row))
  proof clipping_rows_are_clipping_buses(found, places(_show.master, []), _show)
  if not clipping.is_empty() { return :clips(clipping) }
  :safe(least_headroom(found) else return :silent)
}

fn least_headroom(found: [Row]) -> Int? { found.filter_map(row => row.reading.headroom).min() }

fn clipping_name(row: Row) -> Text? {
  if row.reading.status is :clips { row.name } else { none }
}

// Lists the group of each channel that has one, as it was typed.
spec fn group_names(all: [Place]) -> [Text] {
  all.flat_map(place => place.bus.channels.filter_map(channel => channel.group))
}

pub spec fn are_lone_groups_of(named: [Text], show: Show) -> Bool {
  named == groups.lone_among(group_names(places(show.master, [])))
}

// Returns the name of each group that only one channel has, muted or not, in the order of the rows.
// Such a name may be misspelled, which would make a bus read too low.
pub fn lone_groups(show: Show) -> List<Text> {
  claim are_lone_groups_of(result, show)

  proof groups_are_in_the_order_of_places(show.master, [])
  groups.lone(groups_in(show.master))
}

fn groups_in(bus: Bus) -> List<Text> {
  claim result == groups_under(bus)

  own: List<Text> = bus.channels.filter_map(channel => channel.group)
  own + bus.buses.flat_map(inner => groups_in(inner))
}
