// A set is one band's changes to the rig. It finds channels and buses by their names, exactly as
// they were typed.
import error { Sentence }
import ./rig { Bus, Show }

// How many of the rig's channels, and how many of its buses, have each name.
data NameCounts { channels: Map<Text, Int> = Map(), buses: Map<Text, Int> = Map() }

fn NameCounts.add(edit self, bus: Bus) {
  @buses.increment(bus.name)
  for channel in bus.channels { @channels.increment(channel.name) }
  for inner in bus.buses { @add(inner) }
}

fn bad_name(owner: Str, reason: Sentence) -> error.Error {
  error.with_field(error.bad_request(reason), "{owner}.name")
}

// Fails with 400 unless each set has a name of its own, and each of its changes is to exactly one
// channel or bus, which it doesn't change again.
pub fn refuse_unclear_names(show: Show) {
  if show.sets.is_empty() { return }
  var counts = NameCounts {}
  counts.add(show.master)
  for at, set in show.sets {
    if show.sets[..at].any(earlier => earlier.name == set.name) {
      fail bad_name("sets[{at}]", "is the name of an earlier set")
    }

    channels = set.channels.map(change => change.name[..])
    refuse_unclear_changes("sets[{at}].channels", channels, counts.channels)
    refuse_unclear_changes(
      "sets[{at}].buses",
      set.buses.map(change => change.name[..]),
      counts.buses,
    )
  }
}

fn refuse_unclear_changes(field: Str, names: [Str], on_rig: Map<Text, Int>) {
  var changed = Set<Text>()
  for at, name in names {
    count = on_rig.get(name) else fail bad_name("{field}[{at}]", "matches none on the rig")
    if count > 1 {
      fail bad_name("{field}[{at}]", "matches more than one on the rig")
    }

    if not changed.add(name) {
      fail bad_name("{field}[{at}]", "is already changed by this set")
    }
  }
}
