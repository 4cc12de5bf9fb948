// How far each bus of a show is below the clip point, in hundredths of a decibel.
import ./levels
import ./rig { Bus, Channel, Setting, Show, is_within_limits }

pub table Status | label: Str {
  silent         | "Silent"
  ok             | "OK"
  clips          | "CLIPS"
}

// A silent bus has no level and no headroom. One that's over the clip point has negative headroom.
pub data Reading { level: Int?, headroom: Int?, status: Status }

fn reading_of(bus: Bus, clip_point: Setting) -> Reading {
  proved require is_within_limits(bus)
  claim if levels.of_bus(bus) returns level { result.level == level }
  claim match result.level {
    some(level) => result.headroom is some(headroom)
      and headroom == clip_point - level
      and result.status == if level >= clip_point { :clips } else { :ok }
    none => result.headroom is none and result.status == :silent
  }

  // A channel that's enough to clip the bus by itself is never hidden by the other inputs.
  claim every channel in bus.channels {
    if not channel.muted and channel.peak + channel.fader + bus.trim >= clip_point {
      result.status == :clips
    }
  }

  level = levels.of_bus(bus) else return Reading { level: none, headroom: none, status: :silent }

  // A level that rounds to the clip point may really be just over it, so that counts as clipping.
  headroom = clip_point - level
  Reading { level, headroom, status: if headroom > 0 { :ok } else { :clips } }
}

// One bus in a show's table. `above` names the buses that it goes through, from the master down.
pub data Row {
  name: Text,
  above: List<Text>,
  trim: Setting,
  channels: List<Channel>,
  reading: Reading,
}

// Returns a row for each bus. The master is first, and each bus is followed by those inside it.
pub fn rows(show: Show) -> List<Row> {
  claim never panics except ["deep recursion"]
  claim terminates

  rows_from(show.master, [], show.clip_point)
}

fn rows_from(bus: Bus, above: [Text], clip_point: Setting) -> List<Row> {
  proved require is_within_limits(bus)
  claim never panics except ["deep recursion"]

  proof rig.inner_buses_are_within_limits(bus)
  reading = reading_of(bus, clip_point)
  row = Row { name: bus.name, above, trim: bus.trim, channels: bus.channels, reading }
  path = above + [bus.name]
  [row] + bus.buses.flat_map(inner => rows_from(inner, path, clip_point))
}
