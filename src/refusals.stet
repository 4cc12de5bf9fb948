// Refuses the mistakes in a write that the types in rig.stet don't catch. Each gets 400, with its
// field.
import error { Sentence }
import json
import url
import server/http { Body, Request }
import ./rig { Bus, Show }

// The server ignores a parameter that a route doesn't read, so `?set=Rock` would act on the whole
// show, where its sender meant one set.
pub fn refuse_query(request: Request) {
  query = request.target().cut('?').1 else return
  first = url.parse_query(query).first() else return
  refusal = error.bad_request("isn't allowed, since this acts on the whole show")
  fail error.with_field(refusal, first.name)
}

// `show` is what the server read from `body`.
pub fn refuse_mistakes(show: Show, body: Body) {
  refuse_decimal_points(body)
  refuse_unclear_names(show)
}

// The server reads 6.0 as 6, which would turn a fader that's meant as 6 dB into 0.06 dB. The strict
// reader refuses that. It runs second, so that other mistakes get the server's own answers.
fn refuse_decimal_points(body: Body) {
  // allow(mass-assignment): this copy of the show is thrown away.
  _ = json.decode_strict<Show>(body.bytes) catch e {
    fail e.copy_path_to(error.bad_request(e.reason_as_sentence()))
  }
}

// How many of the rig's channels, and how many of its buses, have each name.
data NameCounts { channels: Map<Text, Int> = Map(), buses: Map<Text, Int> = Map() }

fn NameCounts.add(edit self, bus: Bus) {
  @buses.increment(bus.name)
  for channel in bus.channels { @channels.increment(channel.name) }
  for inner in bus.buses { @add(inner) }
}

fn bad_name(owner: Str, reason: Sentence) -> error.Error {
  error.with_field(error.bad_request(reason), "{owner}.name")
}

// Fails with 400 unless each set has a name of its own, and each of its changes is to exactly one
// channel or bus, which it doesn't change again.
fn refuse_unclear_names(show: Show) {
  if show.sets.is_empty() { return }
  var counts = NameCounts {}
  counts.add(show.master)
  for at, set in show.sets {
    if show.sets[..at].any(earlier => earlier.name == set.name) {
      fail bad_name("sets[{at}]", "is the name of an earlier set")
    }

    channels = set.channels.map(change => change.name[..])
    refuse_unclear_changes("sets[{at}].channels", channels, counts.channels)
    refuse_unclear_changes(
      "sets[{at}].buses",
      set.buses.map(change => change.name[..]),
      counts.buses,
    )
  }
}

fn refuse_unclear_changes(field: Str, names: [Str], on_rig: Map<Text, Int>) {
  var changed = Set<Text>()
  for at, name in names {
    count = on_rig.get(name) else fail bad_name("{field}[{at}]", "matches none on the rig")
    if count > 1 {
      fail bad_name("{field}[{at}]", "matches more than one on the rig")
    }

    if not changed.add(name) {
      fail bad_name("{field}[{at}]", "is already changed by this set")
    }
  }
}
