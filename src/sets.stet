// Makes a set's changes on a copy of the rig. It finds channels and buses by their names, exactly
// as they were typed.
//
// refusals.stet keeps a set that changes something twice from being saved. But a BandSet can still
// hold one, and the claims are about every BandSet, so they have to say which change counts. It's
// the last, as it would be if the changes were made by hand.
import ./rig { BandSet, Bus, Channel, ChannelChange, Setting }

spec fn channel_in(channel: Channel, set: BandSet) -> Channel {
  change = set.channels.last_where(each => each.name == channel.name) else return channel
  Channel {
    name: channel.name,
    peak: change.peak else channel.peak,
    fader: change.fader else channel.fader,
    group: channel.group,
    muted: change.muted else channel.muted,
  }
}

spec fn trim_in(bus: Bus, set: BandSet) -> Setting {
  set.buses.last_where(each => each.name == bus.name)?.trim else bus.trim
}

// The bus and all that feeds it, once the set's changes have been made by hand.
pub spec fn bus_in(bus: Bus, set: BandSet) -> Bus {
  Bus {
    name: bus.name,
    trim: trim_in(bus, set),
    channels: bus.channels.map(channel => channel_in(channel, set)),
    buses: bus.buses.map(inner => bus_in(inner, set)),
  }
}

pub proof fn size_is_kept(bus: Bus, set: BandSet) {
  claim rig.channels_in(bus_in(bus, set)) == rig.channels_in(bus)
  claim rig.buses_in(bus_in(bus, set)) == rig.buses_in(bus)

  prove every inner in bus.buses {
    rig.channels_in(bus_in(inner, set)) == rig.channels_in(inner)
      and rig.buses_in(bus_in(inner, set)) == rig.buses_in(inner)
  } by {
    size_is_kept(inner, set)
  }
}

// Returns a copy of the rig with the set's changes made.
pub fn apply(set: BandSet, master: Bus) -> Bus {
  claim never panics except ["deep recursion"]
  claim identical(result, bus_in(master, set))

  changed_bus(master, Changes.of(set))
}

// A set's changes, by the name of what they change.
data Changes { channels: Map<Text, ChannelChange>, trims: Map<Text, Setting> }

spec fn are_changes_of(changes: Changes, set: BandSet) -> Bool {
  every name: Text {
    changes.channels.get(name) == set.channels.last_where(each => each.name == name)
      and changes.trims.get(name) == set.buses.last_where(each => each.name == name)?.trim
  }
}

fn Changes.of(set: BandSet) -> Changes {
  claim are_changes_of(result, set)

  var channels = Map<Text, ChannelChange>(), trims = Map<Text, Setting>()
  for at, change in set.channels {
    invariant every name: Text {
      channels.get(name) == set.channels[..at].last_where(each => each.name == name)
    }

    channels[change.name] = change
  }

  for at, change in set.buses {
    invariant every name: Text {
      trims.get(name) == set.buses[..at].last_where(each => each.name == name)?.trim
    }

    trims[change.name] = change.trim
  }

  Changes { channels, trims }
}

fn changed_bus(bus: Bus, changes: Changes) -> Bus {
  claim every set: BandSet {
    if are_changes_of(changes, set) { identical(result, bus_in(bus, set)) }
  }

  Bus {
    name: bus.name,
    trim: changes.trims.get(bus.name) else bus.trim,
    channels: bus.channels.map(channel => changed_channel(channel, changes)),
    buses: bus.buses.map(inner => changed_bus(inner, changes)),
  }
}

fn changed_channel(channel: Channel, changes: Changes) -> Channel {
  change = changes.channels.get(channel.name) else return channel
  Channel {
    ..channel,
    peak: change.peak else channel.peak,
    fader: change.fader else channel.fader,
    muted: change.muted else channel.muted,
  }
}
