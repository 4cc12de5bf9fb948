// A set is one band's changes to the rig. It finds channels and buses by their names, exactly as
// they were typed.
import error { Sentence }
import ./rig { BandSet, Bus, Channel, ChannelChange, Setting, Show }

spec fn channel_in(channel: Channel, set: BandSet) -> Channel {
  change = set.channels.last_where(each => each.name == channel.name) else return channel
  Channel {
    name: channel.name,
    peak: change.peak else channel.peak,
    fader: change.fader else channel.fader,
    group: channel.group,
    muted: change.muted else channel.muted,
  }
}

spec fn trim_in(bus: Bus, set: BandSet) -> Setting {
  set.buses.last_where(each => each.name == bus.name)?.trim else bus.trim
}

// The bus and all that feeds it, once the set's changes have been made by hand.
pub spec fn bus_in(bus: Bus, set: BandSet) -> Bus {
  Bus {
    name: bus.name,
    trim: trim_in(bus, set),
    channels: bus.channels.map(channel => channel_in(channel, set)),
    buses: bus.buses.map(inner => bus_in(inner, set)),
  }
}

pub proof fn size_is_kept(bus: Bus, set: BandSet) {
  claim rig.channels_in(bus_in(bus, set)) == rig.channels_in(bus)
  claim rig.buses_in(bus_in(bus, set)) == rig.buses_in(bus)

  prove every inner in bus.buses {
    rig.channels_in(bus_in(inner, set)) == rig.channels_in(inner)
      and rig.buses_in(bus_in(inner, set)) == rig.buses_in(inner)
  } by {
    size_is_kept(inner, set)
  }
}

// Returns a copy of the rig with the set's changes made.
pub fn apply(set: BandSet, master: Bus) -> Bus {
  claim never panics except ["deep recursion"]
  claim identical(result, bus_in(master, set))

  changed_bus(master, Changes.of(set))
}

// A set's changes, by the name of what they change.
data Changes { channels: Map<Text, ChannelChange>, trims: Map<Text, Setting> }

spec fn are_changes_of(changes: Changes, set: BandSet) -> Bool {
  every name: Text {
    changes.channels.get(name) == set.channels.last_where(each => each.name == name)
      and changes.trims.get(name) == set.buses.last_where(each => each.name == name)?.trim
  }
}

fn Changes.of(set: BandSet) -> Changes {
  claim are_changes_of(result, set)

  var channels = Map<Text, ChannelChange>(), trims = Map<Text, Setting>()
  for at, change in set.channels {
    invariant every name: Text {
      channels.get(name) == set.channels[..at].last_where(each => each.name == name)
    }

    channels[change.name] = change
  }

  for at, change in set.buses {
    invariant every name: Text {
      trims.get(name) == set.buses[..at].last_where(each => each.name == name)?.trim
    }

    trims[change.name] = change.trim
  }

  Changes { channels, trims }
}

fn changed_bus(bus: Bus, changes: Changes) -> Bus {
  claim every set: BandSet {
    if are_changes_of(changes, set) { identical(result, bus_in(bus, set)) }
  }

  Bus {
    name: bus.name,
    trim: changes.trims.get(bus.name) else bus.trim,
    channels: bus.channels.map(channel => changed_channel(channel, changes)),
    buses: bus.buses.map(inner => changed_bus(inner, changes)),
  }
}

fn changed_channel(channel: Channel, changes: Changes) -> Channel {
  change = changes.channels.get(channel.name) else return channel
  Channel {
    ..channel,
    peak: change.peak else channel.peak,
    fader: change.fader else channel.fader,
    muted: change.muted else channel.muted,
  }
}

// How many of the rig's channels, and how many of its buses, have each name.
data NameCounts { channels: Map<Text, Int> = Map(), buses: Map<Text, Int> = Map() }

fn NameCounts.add(edit self, bus: Bus) {
  @buses.increment(bus.name)
  for channel in bus.channels { @channels.increment(channel.name) }
  for inner in bus.buses { @add(inner) }
}

fn bad_name(owner: Str, reason: Sentence) -> error.Error {
  error.with_field(error.bad_request(reason), "{owner}.name")
}

// Fails with 400 unless each set has a name of its own, and each of its changes is to exactly one
// channel or bus, which it doesn't change again.
pub fn refuse_unclear_names(show: Show) {
  if show.sets.is_empty() { return }
  var counts = NameCounts {}
  counts.add(show.master)
  for at, set in show.sets {
    if show.sets[..at].any(earlier => earlier.name == set.name) {
      fail bad_name("sets[{at}]", "is the name of an earlier set")
    }

    channels = set.channels.map(change => change.name[..])
    refuse_unclear_changes("sets[{at}].channels", channels, counts.channels)
    refuse_unclear_changes(
      "sets[{at}].buses",
      set.buses.map(change => change.name[..]),
      counts.buses,
    )
  }
}

fn refuse_unclear_changes(field: Str, names: [Str], on_rig: Map<Text, Int>) {
  var changed = Set<Text>()
  for at, name in names {
    count = on_rig.get(name) else fail bad_name("{field}[{at}]", "matches none on the rig")
    if count > 1 {
      fail bad_name("{field}[{at}]", "matches more than one on the rig")
    }

    if not changed.add(name) {
      fail bad_name("{field}[{at}]", "is already changed by this set")
    }
  }
}
