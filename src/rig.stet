// A show's rig, as the engineer describes it: channels in a tree of buses. Buses are nested, so
// every input feeds exactly one bus, and there's no way to write a loop.
import json { Json }
import unicode

// A level or a gain in hundredths of a decibel, as the engineer may enter it. 200 dB either way is
// beyond any desk.
pub type Setting = Int where -20_000 <= it <= 20_000

pub type Name = Text
  where it.char_count() <= 80, "must have at most 80 characters",
    not unicode.trim(it).is_empty(), "can't be blank"

// Channels with the same `group` carry the same signal. One with no group is independent.
pub data Channel {
  name: Name,
  peak: Setting,
  fader: Setting = 0,
  group: Name? = none,
  muted: Bool = false,
}

pub data Bus { name: Name, trim: Setting = 0, channels: List<Channel> = [], buses: List<Bus> = [] }

pub data Show { name: Name, clip_point: Setting = 0, master: Bus }
pub Show is Json
