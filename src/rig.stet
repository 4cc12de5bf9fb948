// A show's rig, as the engineer describes it: channels in a tree of buses. Buses are nested, so
// every input feeds exactly one bus, and there's no way to write a loop.
import json { Json }
import unicode

// A level or a gain in hundredths of a decibel, as the engineer may enter it. 200 dB either way is
// beyond any desk.
pub type Setting = Int where -20_000 <= it <= 20_000

pub type Name = Text
  where it.char_count() <= 80, "must have at most 80 characters",
    not unicode.trim(it).is_empty(), "can't be blank"

// Channels with the same `group` carry the same signal. One with no group is independent.
pub data Channel {
  name: Name,
  peak: Setting,
  fader: Setting = 0,
  group: Name? = none,
  muted: Bool = false,
}

pub data Bus { name: Name, trim: Setting = 0, channels: List<Channel> = [], buses: List<Bus> = [] }

// These count the bus itself and everything that feeds it.
pub spec fn channels_in(bus: Bus) -> Int {
  claim result >= 0

  bus.channels.size + bus.buses.sum(inner => channels_in(inner))
}

pub spec fn buses_in(bus: Bus) -> Int {
  claim result >= 1

  1 + bus.buses.sum(inner => buses_in(inner))
}

// This is true of every bus in a Show.
pub spec fn is_within_limits(bus: Bus) -> Bool {
  channels_in(bus) <= 4_000 and buses_in(bus) <= 1_000
}

pub proof fn inner_buses_are_within_limits(bus: Bus) {
  require is_within_limits(bus)
  claim every inner in bus.buses { is_within_limits(inner) and buses_in(inner) < buses_in(bus) }
}

fn Bus.channel_count(self) -> Int {
  claim result == channels_in(self)

  @channels.size + @buses.sum(inner => inner.channel_count())
}

fn Bus.bus_count(self) -> Int {
  claim result == buses_in(self)

  1 + @buses.sum(inner => inner.bus_count())
}

fn Bus.depth(self) -> Int { 1 + (@buses.map(inner => inner.depth()).max() else 0) }

// These are never none. A proof can only use a count in a `where` if it's optional, since it
// doesn't otherwise know that the counting returned.
fn Bus.known_channel_count(self) -> Int? { @channel_count() }
fn Bus.known_bus_count(self) -> Int? { @bus_count() }

// What a change leaves out is as on the rig. A null is refused, as it is in a channel.
pub data ChannelChange {
  name: Name,
  peak: Setting? = none,
  fader: Setting? = none,
  muted: Bool? = none,
}

pub ChannelChange is Json { null_is_none = false }

pub data BusChange { name: Name, trim: Setting }

// One band's turn on the rig.
pub data BandSet { name: Name, channels: List<ChannelChange> = [], buses: List<BusChange> = [] }

pub type BandSets = List<BandSet> where it.size <= 30, "must have at most 30 sets"

// The master is at depth 1, and the buses that feed it are at 2. A `where` can't interpolate, so
// Show's message has this number written out.
pub const max_depth = 16

// The limits bound the work of a request. The one on channels also keeps every bus within
// `decibels.max_rise` of its loudest input.
pub data Show { name: Name, clip_point: Setting = 0, master: Bus, sets: BandSets = [] }
  where master.known_channel_count() is some(count) and count <= 4_000,
    "must have at most 4,000 channels",
    master.known_bus_count() is some(count) and count <= 1_000, "must have at most 1,000 buses",
    master.depth() <= max_depth, "must have buses at most 16 deep"

pub Show is Json

pub fn Show.has_sets(self) -> Bool { not @sets.is_empty() }
