// These tests run the real server on a simulated network, disk and clock.
import server/scenarios { Reply, anonymous }

with scenarios

fn with_server(scenario: fn()) { scenarios.run(main, scenario) }

const festival = """
  \{"name": "Main stage", "master": \{
    "name": "Master", "trim": -300,
    "channels": [\{"name": "Vocal", "peak": -600}, \{"name": "Spare", "peak": 0, "muted": true}],
    "buses": [
      \{"name": "Drums", "channels": [
        \{"name": "Kick in", "peak": -300, "fader": -200, "group": "kick"},
        \{"name": "Kick out", "peak": -500, "group": "kick"}]},
      \{"name": "Talkback"}]}}
  """

fn post(show: Str) -> Reply { anonymous().post("/shows", show) }

// Posts a show whose master has just this channel.
fn post_channel(channel: Str) -> Reply {
  post(`{"name":"Gig","master":{"name":"Mix","channels":[` + channel + "]}}")
}

test "each saved show gets an id of its own" {
  with_server(() => {
    (first, second) = (post(festival), post(festival))
    expect first.status() == 201 and second.status() == 201
    expect first.text_at("id") != second.text_at("id")
  })
}

test "a level is a whole number of hundredths, within 200 dB of zero" {
  with_server(() => {
    expect post_channel(`{"name":"Kick","peak":20000,"fader":-20000}`).status() == 201
    for peak in ["20001", "-20001", "-6.02", `"-602"`, "null"] {
      reply = post_channel(`{"name":"Kick","peak":` + peak + "}")
      expect reply.status() == 400 and reply.text_at("field") == "master.channels[0].peak"
    }
  })
}

test "a missing peak, a misspelled field or a bad name is refused" {
  with_server(() => {
    expect post_channel(`{"name":"Kick"}`).status() == 400
    expect post_channel(`{"name":"Kick","peak":0,"grop":"kick"}`).status() == 400
    expect post_channel(`{"name":"Kick","peak":0,"group":" "}`).status() == 400
    expect post_channel(`{"peak":0,"name":"` + "é".repeat(80) + `"}`).status() == 201
    expect post_channel(`{"peak":0,"name":"` + "é".repeat(81) + `"}`).status() == 400
  })
}

fn post_master(master: Str) -> Reply { post(`{"name":"Gig","master":` + master + "}") }

// Returns a bus whose field `kind` has this many copies of `input`.
fn bus_with(kind: Str, count: Int, input: Str) -> Text {
  inputs = List.filled(count, "{input}").join(",")
  "\{\"name\":\"Bus\",\"{kind}\":[{inputs}]}"
}

fn stage_box(count: Int) -> Text { bus_with("channels", count, `{"name":"Mic","peak":0}`) }

fn nested_bus(depth: Int) -> Text { `{"name":"Bus","buses":[`.repeat(depth) + "]}".repeat(depth) }

fn expect_refused(reply: Reply, reason: Str) {
  expect reply.status() == 400 and reply.contains(reason)
}

test "a show has at most 4,000 channels and 1,000 buses, which are at most 16 deep" {
  with_server(() => {
    expect post_master(bus_with("buses", 2, stage_box(2_000))).status() == 201
    expect_refused(post_master(bus_with("buses", 2, stage_box(2_001))), "4,000 channels")

    expect post_master(bus_with("buses", 999, nested_bus(1))).status() == 201
    expect_refused(post_master(bus_with("buses", 500, nested_bus(2))), "1,000 buses")

    expect post_master(nested_bus(16)).status() == 201
    expect_refused(post_master(nested_bus(17)), "16 deep")
    expect post_master(nested_bus(10_000)).status() == 400
  })
}
