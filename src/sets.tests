// What a set does to the rig, and how the whole show's reports cover its sets. subject.tests has
// the reports of one set.
import json
import random
import server/scenarios { anonymous }
import ./client { get, save }
import ./main { with_server }
import ./model
import ./modeled {
  expect_colors_as_modeled, expect_json_as_modeled, expect_page_as_modeled,
  expect_set_list_as_modeled, expect_sheet_as_modeled,
}
import ./readers { page_rows, set_items, sheet_rows, worst_cases }
import ./rig { BusChange }
import ./samples { duo, gig, gig_rig, house, interval, jazz, rock }

test "a change leaves alone whatever it doesn't give, and a bus that shares its name" {
  vocal = Channel { name: "Vocal", peak: -600, fader: 100, group: "voice", muted: true }
  master = Bus { name: "Vocal", trim: -300, channels: [vocal] }

  fader_to_zero = BandSet { name: "Duo", channels: [ChannelChange { name: "Vocal", fader: 0 }] }
  expect apply(fader_to_zero, master) == Bus { ..master, channels: [Channel { ..vocal, fader: 0 }] }

  trim_to_zero = BandSet { name: "Jazz", buses: [BusChange { name: "Vocal", trim: 0 }] }
  expect apply(trim_to_zero, master) == Bus { ..master, trim: 0 }
}

test "a set gives the rig that its changes would, if they were made by hand" (seed: u64) {
  var rng = random.new(seed)
  master = model.random_bus(edit rng, 3, 600)
  set = model.random_set(edit rng, "Band", master, 600)
  expect apply(set, master) == model.by_hand(master, set)
}

test "the JSON gives each bus its worst set, and each set its least headroom" with scenarios {
  with_server(() => {
    report = get("{save(gig(gig_rig, [duo, house, rock]))}/headroom.json")
    expect worst_cases(report) == [
      `"Master" -3 "ok" "Duo" []`,
      `"Drums" 208 "clips" "Rock" ["House","Rock"]`,
      `"Keys" -400 "ok" "Duo" []`,
    ]

    expect report.json_at("sets")
      == `[{"name":"Duo","headroom":3,"status":"ok"},`
        + `{"name":"House","headroom":-102,"status":"clips"},`
        + `{"name":"Rock","headroom":-208,"status":"clips"}]`
    expect report.json_at("lone_groups") == "[]"
  })
}

test "the first set wins a tie, and the bare rig doesn't count" with scenarios {
  with_server(() => {
    path = save(gig(gig_rig, [jazz, jazz.replace("Jazz", "Encore")]))
    expect worst_cases(get("{path}/headroom.json")) == [
      `"Master" -545 "ok" "Jazz" []`,
      `"Drums" -498 "ok" "Jazz" []`,
      `"Keys" null "silent" null []`,
    ]

    expect sheet_rows(get("{path}/headroom.csv"))[2].starts_with("Drums|Master|-6.00|-4.98|")
    expect get("{path}/headroom").contains("No bus clips. The least headroom is 4.98 dB.")
  })
}

test "a set may silence every bus, and the bare rig counts again once the sets are gone"
    with scenarios {
  with_server(() => {
    path = save(gig(gig_rig, [interval]))
    expect get("{path}/headroom").contains("Every bus is silent.")
    expect get("{path}/headroom.json").json_at("sets")
      == `[{"name":"Break","headroom":null,"status":"silent"}]`

    expect anonymous().put(path, gig(gig_rig)).status() == 204
    report = get("{path}/headroom.json")
    expect report.json_at("sets") == "[]"
    expect worst_cases(report) == [
      `"Master" -119 "ok" null []`,
      `"Drums" 102 "clips" null []`,
      `"Keys" null "silent" null []`,
    ]
    expect sheet_rows(get("{path}/headroom.csv"))[0].split('|').count() == 7
    expect get("{path}/headroom?set=Break").status() == 404
  })
}

test "a bus that's silent in every set shows the first set's trim and channels" with scenarios {
  with_server(() => {
    first = `{"name":"First","channels":[{"name":"Synth","peak":100}],`
      + `"buses":[{"name":"Keys","trim":-200}]}`
    expect page_rows(get("{save(gig(gig_rig, [first, house]))}/headroom"))[5..]
      == ["..Keys||-2.00|–|–|Silent||", "....Synth|1.00|0.00|–||Muted||"]
  })
}

test "the sheet names each bus's worst set, and those in which it clips" with scenarios {
  with_server(() => {
    expect sheet_rows(get("{save(gig(gig_rig, [duo, house, rock]))}/headroom.csv")) == [
      "Bus|Feeds into|Trim (dB)|Level (dB)|Clip point (dB)|Headroom (dB)|Status|Set|Clips in",
      "Master||-3.00|-0.03|0.00|0.03|OK|Duo|",
      "Drums|Master|0.00|2.08|0.00|-2.08|CLIPS|Rock|House, Rock",
      "Keys|Master|0.00|-4.00|0.00|4.00|OK|Duo|",
    ]
  })
}

test "the page lists the sets, and shows each bus with its worst set's channels" with scenarios {
  with_server(() => {
    page = get("{save(gig(gig_rig, [duo, house, rock, interval]))}/headroom")
    expect page.contains("1 bus will clip: Drums.")
    expect set_items(page).map(item => item.text) == [
      "Duo|: 0.03 dB of headroom, |OK",
      "House|: -1.02 dB of headroom, |CLIPS",
      "Rock|: -2.08 dB of headroom, |CLIPS",
      "Break|: |Silent",
    ]

    expect page.body.contains("<th>Status</th><th>Set</th><th>Clips in</th></tr>")
    expect page_rows(page) == [
      "Master||-3.00|-0.03|0.03|OK|Duo|",
      "..Vocal|2.00|0.00|2.00||||",
      "..Drums||0.00|2.08|-2.08|CLIPS|Rock|House, Rock",
      "....Kick in|-1.00|-2.00|-3.00||Group: kick||",
      "....Kick out|-5.00|0.00|-5.00||Group: kick||",
      "..Keys||0.00|-4.00|4.00|OK|Duo|",
      "....Synth|-4.00|0.00|-4.00||||",
    ]
  })
}

test "the page of a show with no sets has no trace of them" with scenarios {
  with_server(() => {
    page = get("{save(gig(gig_rig))}/headroom").body
    expect page.contains("<th>Status</th></tr>")
    expect page.count("<style>") == 1 and not page.contains("<ul")
  })
}

test "with sets, the reports say what the model does of every bus and set" (seed: u64)
    with scenarios {
  with_server(() => {
    var rng = random.new(seed)
    show = model.random_show_with_sets(edit rng, [0, 3, 600, 20_000][rng.below(4)])
    path = save(json.encode_deep(show))
    lines = model.lines(show)
    page = get("{path}/headroom")
    expect_page_as_modeled(page, show, lines)
    expect_colors_as_modeled(page, lines)
    expect_set_list_as_modeled(page, show)
    expect_sheet_as_modeled(get("{path}/headroom.csv"), show, lines)
    expect_json_as_modeled(get("{path}/headroom.json"), show, lines)
  })
}
