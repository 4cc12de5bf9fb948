// A show's rig, as the engineer describes it: channels in a tree of buses. Buses are nested, so
// every input feeds exactly one bus, and there's no way to write a loop.
import json { Json }
import unicode

// A level or a gain in hundredths of a decibel, as the engineer may enter it. 200 dB either way is
// beyond any desk.
pub type Setting = Int where -20_000 <= it <= 20_000

pub type Name = Text
  where it.char_count() <= 80, "must have at most 80 characters",
    not unicode.trim(it).is_empty(), "can't be blank"

// Channels with the same `group` carry the same signal. One with no group is independent.
pub data Channel {
  name: Name,
  peak: Setting,
  fader: Setting = 0,
  group: Name? = none,
  muted: Bool = false,
}

pub data Bus { name: Name, trim: Setting = 0, channels: List<Channel> = [], buses: List<Bus> = [] }

// These count the bus itself and everything that feeds it.
fn Bus.channel_count(self) -> Int { @channels.size + @buses.sum(inner => inner.channel_count()) }
fn Bus.bus_count(self) -> Int { 1 + @buses.sum(inner => inner.bus_count()) }
fn Bus.depth(self) -> Int { 1 + (@buses.map(inner => inner.depth()).max() else 0) }

// The limits bound the work of a request. The one on channels also keeps every bus within
// `decibels.max_rise` of its loudest input.
pub data Show { name: Name, clip_point: Setting = 0, master: Bus }
  where master.channel_count() <= 4_000, "must have at most 4,000 channels",
    master.bus_count() <= 1_000, "must have at most 1,000 buses",
    master.depth() <= 16, "must have buses at most 16 deep"

pub Show is Json
