// The shows and the writes that the server refuses, and the field that it blames for each.
import random
import server/scenarios { Reply, anonymous, power_loss, start }
import ./client { all_reports, expect_field_refused, get, holds, post, save }
import ./main { with_server }
import ./model
import ./samples {
  club, festival, gig, gig_rig, house, jazz, master_with, nested_bus, rock, two_bands,
}

// Both POST and PUT have to refuse the show, and save nothing.
fn expect_show_refused(show: Str, field: Str) {
  path = save(club)
  count = get("/shows").int_at("shows.size")
  expect_field_refused(post(show), field)
  expect_field_refused(anonymous().put(path, show), field)
  expect holds(path, club) and get("/shows").int_at("shows.size") == count
}

test "a missing peak, a misspelled field or a bad name is refused" with scenarios {
  with_server(() => {
    expect post(gig(master_with(`{"name":"Kick"}`))).status() == 400
    expect post(gig(master_with(`{"name":"Kick","peak":0,"grop":"kick"}`))).status() == 400
    expect post(gig(master_with(`{"name":"Kick","peak":0,"group":" "}`))).status() == 400
    expect post(gig(master_with(`{"peak":0,"name":"` + "é".repeat(80) + `"}`))).status() == 201
    expect post(gig(master_with(`{"peak":0,"name":"` + "é".repeat(81) + `"}`))).status() == 400
  })
}

test "an ignored character counts toward the 80 of a group's name" with scenarios {
  with_server(() => {
    grouped = two_bands.replace("-500", "-500, \"group\": \"{"k".repeat(80)}\u{200b}\"")
    expect_show_refused(grouped, "master.channels[0].group")
  })
}

test "a level is a whole number of hundredths, within 200 dB of zero" with scenarios {
  with_server(() => {
    expect post(gig(master_with(`{"name":"Kick","peak":20000,"fader":-20000}`))).status() == 201
    for peak in ["20001", "-20001", "-6.02", `"-602"`, "null"] {
      reply = post(gig(master_with(`{"name":"Kick","peak":` + peak + "}")))
      expect reply.status() == 400 and reply.text_at("field") == "master.channels[0].peak"
    }
  })
}

test "a fader with a decimal point is refused, and isn't taken for hundredths" with scenarios {
  with_server(() => {
    reply = post(gig(master_with(`{"name":"Vocal","peak":-300,"fader":6.0}`)))
    expect_field_refused(reply, "master.channels[0].fader")
    expect get("/shows").int_at("shows.size") == 0

    path = save(gig(master_with(`{"name":"Vocal","peak":-300,"fader":600}`)))
    expect get("{path}/headroom.json").json_at("buses.0")
      == `{"name":"Master","above":[],"level":300,"headroom":-300,"status":"clips",`
        + `"set":null,"clips_in":[]}`
  })
}

test "a clip point or a trim with a decimal point is refused" with scenarios {
  with_server(() => {
    reply = post(`{"name":"Gig","clip_point":18.0,"master":{"name":"Master"}}`)
    expect_field_refused(reply, "clip_point")
    expect_field_refused(
      post(gig(master_with("", `,"buses":[{"name":"Band","trim":-0.0}]`))),
      "master.buses[0].trim",
    )
  })
}

test "a number with an exponent is refused, even if it's whole" with scenarios {
  with_server(() => {
    expect_show_refused(two_bands.replace("-500", "-5e2"), "master.channels[0].peak")
  })
}

test "a name may hold a decimal point, but a replacement's peak may not" with scenarios {
  with_server(() => {
    show = `{"name":"Gig 2.0","master":{"name":"5.1 out","channels":[`
      + `{"name":"Vox \"peak\": 6.0","peak":-600}]}}`
    path = save(show)
    expect get("{path}/headroom.json").int_at("buses.0.level") == -600

    reply = anonymous().put(path, show.replace("-600", "-6.0"))
    expect_field_refused(reply, "master.channels[0].peak")
    expect get("{path}/headroom.json").int_at("buses.0.level") == -600
  })
}

// Lists the path of each number in a JSON value, in the order in which they're written.
fn number_fields(node: json.Node, path: Str) -> List<Text> {
  var found = List<Text>()
  match node.value() {
    :number(_) => found.push(path.trim_prefix("."))
    :object(_) => for member in node.entries() {
      found.append(number_fields(member.value, "{path}.{member.name}"))
    }
    :list(_) => for at, item in node.items().list() {
      found.append(number_fields(item, "{path}[{at}]"))
    }
    else => {}
  }

  found
}

const digits = ascii_set("0123456789")

// Writes `fraction` after the number at this place in the list from `number_fields`. No name in
// the show may have a colon.
fn with_fraction(show: Str, place: Int, fraction: Str) -> Text {
  var parts = show.split(':').map(part => "{part}")
  at = List.filled_by(parts.size, i => i).filter(i => parts[i][0] is '-' | '0'..='9')[place]
  end = parts[at].skip(1, digits)
  parts[at].insert(end, fraction)
  parts.join(":")
}

test "no number in a show is saved if it has a decimal point, wherever it is" (seed: u64)
    with scenarios {
  with_server(() => {
    var rng = random.new(seed)
    show = json.encode_deep(model.random_show_with_sets(edit rng, [0, 600, 20_000][rng.below(3)]))
    fields = number_fields(json.parse(show).root(), "")
    path = save(club)

    // This draws a number of each kind, including any kind that's added to a show later.
    places = List.filled_by(fields.size, place => place)
    for _, alike in places.group_by(place => "{fields[place].cut_last('.').1 else fields[place]}") {
      place = alike[rng.below(alike.size)]
      for fraction in [".0", ".00", ".{rng.below(100)}", ".0e0"] {
        mistyped = with_fraction(show, place, fraction)
        expect_field_refused(post(mistyped), fields[place])
        expect_field_refused(anonymous().put(path, mistyped), fields[place])
      }
    }

    expect holds(path, club) and get("/shows").int_at("shows.size") == 1
    expect anonymous().put(path, show).status() == 204 and holds(path, show)
  })
}

// Returns a bus whose field `kind` has this many copies of `input`.
fn bus_with(kind: Str, count: Int, input: Str) -> Text {
  inputs = List.filled(count, "{input}").join(",")
  "\{\"name\":\"Bus\",\"{kind}\":[{inputs}]}"
}

fn stage_box(count: Int) -> Text { bus_with("channels", count, `{"name":"Mic","peak":0}`) }

fn expect_refused(reply: Reply, reason: Str) {
  expect reply.status() == 400 and reply.contains(reason)
}

test "a show has at most 4,000 channels and 1,000 buses, which are at most 16 deep" with scenarios {
  with_server(() => {
    expect post(gig(bus_with("buses", 2, stage_box(2_000)))).status() == 201
    expect_refused(post(gig(bus_with("buses", 2, stage_box(2_001)))), "4,000 channels")

    expect post(gig(bus_with("buses", 999, nested_bus(1)))).status() == 201
    expect_refused(post(gig(bus_with("buses", 500, nested_bus(2)))), "1,000 buses")

    expect post(gig(nested_bus(16))).status() == 201
    expect_refused(post(gig(nested_bus(17))), "16 deep")
    expect post(gig(nested_bus(10_000))).status() == 400
  })
}

test "a show has at most 30 sets" with scenarios {
  with_server(() => {
    sets = List.filled_by(31, at => "\{\"name\":\"S{at}\"}")
    expect post(gig(gig_rig, sets[..30])).status() == 201
    expect_show_refused(gig(gig_rig, sets), "sets")
  })
}

test "a show of over 2 MB is refused" with scenarios {
  with_server(() => {
    expect post(festival.pad_end(2_000_000)).status() == 201
    expect post(festival.pad_end(2_100_000)).status() == 413
  })
}

// Returns the set "Band", whose field `kind` has these changes.
fn changing(kind: Str, changes: Str) -> Text { "\{\"name\":\"Band\",\"{kind}\":[{changes}]}" }

test "the rules on numbers, names and unknown fields apply inside a set" with scenarios {
  with_server(() => {
    for (field, value) in [
      ("fader", "6.0"),
      ("fader", "20001"),
      ("peak", "-20001"),
      ("peak", `"6"`),
      ("peak", "null"),
      ("fader", "null"),
      ("muted", "null"),
      ("group", `"kick"`),
    ] {
      set = changing("channels", "\{\"name\":\"Vocal\",\"{field}\":{value}}")
      expect_show_refused(gig(gig_rig, [set]), "sets[0].channels[0].{field}")
    }

    for change in [`{"name":"Keys"}`, `{"name":"Keys","trim":-6.0}`] {
      expect_show_refused(gig(gig_rig, [changing("buses", change)]), "sets[0].buses[0].trim")
    }

    for name in [" ", "é".repeat(81)] {
      expect_show_refused(gig(gig_rig, ["\{\"name\":\"{name}\"}"]), "sets[0].name")
    }

    expect_show_refused(gig(gig_rig, [`{"name":"Band","clip_point":0}`]), "sets[0].clip_point")
  })
}

test "a change has to name exactly one channel or bus, as it was typed" with scenarios {
  with_server(() => {
    for name in ["vocal", "Vocal ", "Drums"] {
      set = changing("channels", "\{\"name\":\"{name}\",\"peak\":0}")
      expect_show_refused(gig(gig_rig, [set]), "sets[0].channels[0].name")
    }

    set = changing("buses", `{"name":"Keys","trim":0},{"name":"Vocal","trim":0}`)
    expect_show_refused(gig(gig_rig, [house, set]), "sets[1].buses[1].name")

    two_kicks = gig_rig.replace("Synth", "Kick in")
    expect_show_refused(gig(two_kicks, [rock]), "sets[0].channels[0].name")

    // A channel may share its name with a bus.
    expect post(gig(gig_rig.replace("Vocal", "Drums"), [jazz])).status() == 201
  })
}

test "buses may share a name, so long as no set changes them" with scenarios {
  with_server(() => {
    two_drums = gig_rig.replace("Keys", "Drums")
    path = save(gig(two_drums, [house, rock]))
    reports = all_reports(path)

    reply = anonymous().put(path, gig(two_drums, [house, rock, jazz]))
    expect_field_refused(reply, "sets[2].buses[0].name")
    expect all_reports(path) == reports
    expect get("{path}/headroom.json").int_at("buses.1.level") == 208
  })
}

test "a repeated change or set is refused, at the later name" with scenarios {
  with_server(() => {
    twice = changing("channels", `{"name":"Vocal","peak":0},{"name":"Vocal","muted":true}`)
    expect_show_refused(gig(gig_rig, [twice]), "sets[0].channels[1].name")

    trims = `{"name":"Keys","trim":0},{"name":"Master","trim":0},{"name":"Keys","trim":0}`
    expect_show_refused(gig(gig_rig, [changing("buses", trims)]), "sets[0].buses[2].name")

    expect_show_refused(gig(gig_rig, [house, rock, house]), "sets[2].name")
    expect post(gig(gig_rig, [house, `{"name":"house"}`, `{"name":"House "}`])).status() == 201
  })
}

test "a decimal point is blamed first, and then each set in turn, its channels before its buses"
    with scenarios {
  with_server(() => {
    master = master_with(`{"name":"Vocal","peak":-500}`)
    unclear = `{"name":"A","buses":[{"name":"Nope","trim":0}],"channels":[{"name":"Nope"}]}`
    show = gig(master, [unclear, `{"name":"A"}`])
    expect_show_refused(show, "sets[0].channels[0].name")

    no_channels = show.replace(`[{"name":"Nope"}]`, "[]")
    expect_show_refused(no_channels, "sets[0].buses[0].name")
    expect_show_refused(no_channels.replace("-500", "-500.0"), "master.channels[0].peak")
  })
}

test "a request that names one set doesn't delete or replace the show" with scenarios {
  with_server(() => {
    path = save(two_bands)
    for query in ["set=Rock", "set=Punk", "set="] {
      expect_field_refused(anonymous().delete("{path}?{query}"), "set")
    }

    expect_field_refused(anonymous().delete("{path}?bus=Master"), "bus")
    expect_field_refused(anonymous().put("{path}?set=Rock", club), "set")
    expect holds(path, two_bands)

    power_loss()
    start([])
    expect holds(path, two_bands)
    expect anonymous().put(path, club).status() == 204 and holds(path, club)
    expect anonymous().delete(path).status() == 204 and get(path).status() == 404
  })
}

// Each is a query parameter's name as it's sent, and as it's meant.
const parameter_names: List<(Text, Text)> = [
  ("set", "set"),
  ("depth", "depth"),
  ("from", "from"),
  ("id", "id"),
  ("SET", "SET"),
  ("%73et", "set"),
  ("set%5B%5D", "set[]"),
  ("my+band", "my band"),
  ("b%C3%BCs", "büs"),
  ("%zz", "%zz"),
  ("%FF", "\u{fffd}"),
  ("?set", "?set"),
  (";", ";"),
]

const parameter_values: List<Text> = ["", "=", "=Rock", "=Jazz", "=1", "=%", "=a=b", "=?"]

// Each body but the first is a mistake too, such as the one set that the caller meant to replace.
const replacements: List<Text> = [club, rock, "", "\{", club.replace("1800", "18.0")]

test "no write with a query changes a saved show, whatever the query and the body" (seed: u64)
    with scenarios {
  with_server(() => {
    var rng = random.new(seed)
    path = save(two_bands)
    for _ in 0..10 {
      names =
        List.filled_by(1 + rng.below(3), _ => parameter_names[rng.below(parameter_names.size)])
      pairs = names.map(((sent, _)) => sent + parameter_values[rng.below(parameter_values.size)])
      address = "{path}?{"&".repeat(rng.below(2))}{pairs.join("&")}"
      body = replacements[rng.below(replacements.size)]
      for reply in [anonymous().delete(address), anonymous().put(address, body)] {
        expect reply.status() == 400 and names.any(((_, meant)) => meant == reply.text_at("field"))
      }

      for method in ["POST", "PATCH"] {
        expect anonymous().call(method, address, body).status() == 405
      }

      expect holds(path, two_bands)
    }
  })
}

test "a parameter needs no name to be refused, but a bare ? isn't one" with scenarios {
  with_server(() => {
    path = save(two_bands)
    expect anonymous().delete("{path}?=Rock").status() == 400 and holds(path, two_bands)
    expect_field_refused(anonymous().delete("/shows/unknown?set=Rock"), "set")

    expect anonymous().put("{path}?", club).status() == 204 and holds(path, club)
    expect anonymous().delete("{path}?&").status() == 204
  })
}

test "a write is refused for its size, then its query, then its body, and then an unknown id"
    with scenarios {
  with_server(() => {
    path = save(two_bands)
    expect anonymous().put("{path}?set=Rock", two_bands.pad_end(2_100_000)).status() == 413
    expect_field_refused(anonymous().delete("{path}?depth=2&set=Rock"), "depth")
    expect_field_refused(anonymous().put("/shows/unknown?set=Rock", `{"name":"X"}`), "set")
    expect_field_refused(anonymous().put("/shows/unknown", `{"name":"X"}`), "master")
  })
}
