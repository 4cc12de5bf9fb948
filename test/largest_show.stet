// Runs the shows that are largest or slowest in each way through the built server, with real
// sockets and files. Each `check_` function says what its shows are like.
import exec
import json { Json }
import settings
import web
import /src/rig { BandSet, Bus, BusChange, Channel, ChannelChange, Name, Setting, Show }

data Saved is Json { id: Text }
data BusReport is Json { level: Int?, set: Text?, clips_in: List<Text> }
data Report is Json { buses: List<BusReport>, lone_groups: List<Text> }

fn start_server() -> exec.Child {
  program = settings.program("PROGRAM") else panic("PROGRAM isn't set")
  options = exec.Start { output: :pipe, error: :inherit, overrides: exec.any_environment() }
  :started(server) = exec.start(program, options) else panic("the server didn't start")
  if Exec.stream(server, :output)?.next() is none { panic("the server never became ready") }
  server
}

fn check(holds: Bool, what: Str) {
  if not holds { panic("wrong: {what}") }
}

// Saves a show, and returns its id.
fn save(api: web.Client, show: Show) -> Text {
  api.post_json<Saved>("/shows", json.encode_deep(show)).id
}

// Returns the reply's body, and how long it took.
fn timed_get(api: web.Client, address: Url) -> (List<u8>, Duration) {
  began = Clock.monotonic()
  body = api.get(address).body
  (body, Clock.monotonic() - began)
}

fn long_name(number: Int) -> Name { "{number}".pad_start(80, 'x') }

// Returns the top of a chain of `length` buses, whose last is fed by these.
fn chain_above(take buses: List<Bus>, length: Int, trim: Setting = 0) -> Bus {
  var top = Bus { name: long_name(0), trim, buses }
  for at in 1..length { top = Bus { name: long_name(at), trim, buses: [top] } }
  top
}

// Returns a master in which these buses are 16 deep.
fn deepest(take buses: List<Bus>) -> Bus { Bus { ..chain_above(buses, 15), name: "Master" } }

// It has 4,000 copies of one signal, which go through 16 of its 1,000 buses. Every name is as long
// as it can be, and every gain as high. The group's name isn't ASCII, so it's slow to match.
fn largest_show() -> Show {
  channels = List.filled_by(4_000, at => {
    Channel { name: long_name(at), peak: 20_000, fader: 20_000, group: "É".repeat(80) }
  })

  var buses = List.filled_by(985, at => Bus { name: long_name(at), trim: 20_000 })
  buses[0].channels = channels
  Show { name: long_name(0), master: chain_above(buses, 15, trim: 20_000) }
}

// `id` is that of `largest_show`, which was saved before the server was killed.
fn check_largest_show(api: web.Client, id: Str) {
  check(api.get_json<Show>("/shows/{id}") == largest_show(), "the show that was read back")

  // That's 200 dB for the peak, the fader and each of 16 trims, and 72.04 dB for the copies.
  buses = api.get_json<Report>("/shows/{id}/headroom.json").buses
  check(buses.size == 1_000 and buses[0].level == 367_204, "the report")

  page = api.get("/shows/{id}/headroom").body
  check(page.contains("16 buses will clip") and page.contains("-3672.04"), "the page")

  sheet = api.get("/shows/{id}/headroom.csv").body
  check(sheet.split('\n').count() == 1_002 and sheet.contains("-3672.04"), "the sheet")

  short_page = api.get("/shows/{id}/headroom?depth=1").body
  check(
    short_page.contains("16 buses will clip") and short_page.contains("(+999)"),
    "the short page",
  )

  short_sheet = api.get("/shows/{id}/headroom.csv?depth=15").body
  check(short_sheet.split('\n').count() == 17 and short_sheet.contains("(+985)"), "the short sheet")
}

// Each of 4,000 channels has a group of its own, whose name is slow to match.
fn check_most_lone_groups(api: web.Client) {
  names = List.filled_by(4_000, at => "{"ᾂ".repeat(76)}{at.zero_pad(4)}")
  channels = names.map(group => Channel { name: "Mic", peak: 0, group })
  show = Show { name: "Gig", master: Bus { name: "Bus", channels } }
  id = save(api, show)
  check(api.get_json<Report>("/shows/{id}/headroom.json").lone_groups == names, "the lone groups")

  listed = names.map(name => "<bdi>{name}</bdi>").join(", ")
  warning = "4,000 groups have only one channel: {listed}. Check the spelling."
  check(api.get("/shows/{id}/headroom").body.contains(warning), "the warning of lone groups")
}

// Returns how long the sheet takes if 4,000 channels go through this many buses. Their group's name
// is slow to match, so that a repeat of that work stands out. It's the best of five tries, since
// the machine may be busy.
fn sheet_time(api: web.Client, depth: Int) -> Duration {
  channel = Channel { name: "Mic", peak: 0, group: "ᾂ".repeat(80) }
  bus = Bus { name: "Bus", channels: List.filled(4_000, channel) }
  master = if depth == 1 { bus } else { chain_above([bus], depth - 1) }
  id = save(api, Show { name: "Gig", master })

  var best = 1h
  for _ in 0..5 {
    best = min(best, timed_get(api, "/shows/{id}/headroom.csv").1)
  }

  best
}

fn check_depth_costs_little(api: web.Client) {
  (flat, deep) = (sheet_time(api, 1), sheet_time(api, 16))
  check(deep < flat * 4, "a sheet takes {deep} through 16 buses, and {flat} through one")
}

fn get_in_time(api: web.Client, address: Url, show: Show) -> List<u8> {
  (body, took) = timed_get(api, address)
  check(took < 10s, "{Str(address)} of {show.name} takes {took}")
  body
}

// Saves the show, and returns the buses of its JSON. Each report has to come within 10 s, and the
// page and the sheet have to hold `text`, whether they're full or short.
fn reported(api: web.Client, show: Show, text: Str) -> List<BusReport> {
  id = save(api, show)
  tables: List<Url> = [
    "/shows/{id}/headroom",
    "/shows/{id}/headroom.csv",
    "/shows/{id}/headroom?depth=1",
    "/shows/{id}/headroom.csv?depth=15",
  ]
  for address in tables {
    check(get_in_time(api, address, show).contains(text), "{Str(address)} of {show.name}")
  }

  json.decode<Report>(get_in_time(api, "/shows/{id}/headroom.json", show)).buses
}

// Each of 4,000 channels is 16 deep, in a group of its own. The groups' names differ only at their
// ends, after 76 of `filler`. There are 30 sets.
fn check_slowest_show(api: web.Client, filler: Str) {
  var buses = List.filled(985, Bus { name: "Bus" })
  buses[0].channels = List.filled_by(4_000, at => {
    Channel {
      name: "Mic",
      peak: -600,
      group: "{filler.repeat(76)}{(at * 1_237 % 4_000).zero_pad(4)}",
    }
  })

  sets = List.filled_by(30, at => {
    BandSet { name: "S{at + 1}", buses: [BusChange { name: "Master", trim: at + 1 }] }
  })

  master = reported(api, Show { name: "Gig", master: deepest(buses), sets }, "30.32")[0]
  check(master.level == 3_032 and master.set == "S30", "the slowest show's master")
}

// Every bus clips in each of 30 sets, whose names are as long as they can be.
fn check_longest_reports(api: web.Client) {
  buses = List.filled(985, Bus { name: "Bus", channels: [Channel { name: "Mic", peak: 0 }] })
  names: List<Name> = List.filled_by(30, at => "{"🎸".repeat(78)}{at.zero_pad(2)}")
  show = Show { name: "Long", master: deepest(buses), sets: names.map(name => BandSet { name }) }
  found = reported(api, show, names[29])
  check(found.size == 1_000 and found.all(bus => bus.clips_in == names), "the longest report")
}

// The sets have nearly 2 MB of changes. The last one is the loudest.
fn check_most_changes(api: web.Client) {
  channels = List.filled_by(4_000, at => Channel { name: "{at}", peak: 0, muted: at >= 2_200 })
  sets = List.filled_by(30, at => {
    changes = channels[..2_200].map(channel => ChannelChange { name: channel.name, peak: at })
    BandSet { name: "S{at + 1}", channels: changes }
  })

  show = Show { name: "Busy", master: Bus { name: "Master", channels }, sets }
  master = reported(api, show, "33.71")[0]
  check(master.level == 3_371 and master.set == "S30", "the show with the most changes")
}

fn main() {
  api = web.Client { site: web.site(settings.url("URL") else panic("URL isn't set")) }
  first_run = start_server()
  id = save(api, largest_show())
  _ = exec.stop(first_run, :kill, 0s)

  second_run = start_server()
  check_largest_show(api, id)
  check_most_lone_groups(api)
  check_depth_costs_little(api)
  check_slowest_show(api, "x")

  // This note becomes three characters of four bytes each, as its name is matched.
  check_slowest_show(api, "\u{1d160}")
  check_longest_reports(api)
  check_most_changes(api)

  check(exec.stop(second_run, :term, 10s) is :exited(0), "how the server stopped")
}
