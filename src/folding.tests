// The short tables that `?depth=` asks for.
import json
import random
import server/scenarios { Reply }
import ./client { expect_field_refused, get, save }
import ./main { with_server }
import ./model
import ./modeled {
  expect_colors_as_modeled, expect_page_as_modeled, expect_set_list_as_modeled,
  expect_sheet_as_modeled,
}
import ./readers { block_with, is_all_red, link_named, links_of, page_rows, sheet_rows }
import ./samples { arena, gig, house, master_with, two_bands }

const deep_rig = """
  \{"name": "Master", "trim": -300,
   "channels": [\{"name": "Vocal", "peak": -600}],
   "buses": [
     \{"name": "Drums", "trim": -200,
      "channels": [\{"name": "Snare", "peak": -500}],
      "buses": [
        \{"name": "Kick", "channels": [
          \{"name": "Kick in", "peak": -800, "group": "kick"},
          \{"name": "Kick out", "peak": -800, "group": "kick"}]},
        \{"name": "Toms", "buses": [
          \{"name": "Rack", "channels": [\{"name": "Tom 1", "peak": -900, "group": "tom"}]},
          \{"name": "Floor", "channels": [\{"name": "Tom 2", "peak": -900}]}]}]},
     \{"name": "Keys", "channels": [\{"name": "Synth", "peak": -400}]}]}
  """

const loud_snare = `{"name": "Rock", "channels": [{"name": "Snare", "peak": 0}]}`

// Rack clips in this set, but no bus that it goes through does.
const loud_tom = """
  \{"name": "Solo", "channels": [\{"name": "Tom 1", "peak": 100}],
   "buses": [\{"name": "Toms", "trim": -1000}]}
  """

test "a depth is a whole number from 1 to 16, and the JSON takes no notice of it" with scenarios {
  with_server(() => {
    report = "{save(gig(deep_rig))}/headroom"
    full = get("{report}.json").body
    expect get("{report}.json?depth=1").body == full
    for depth in ["0", "17", "2.5", "two", "", "-1", "2.0", "1e1", "2%20", "9".repeat(30)] {
      expect_field_refused(get("{report}?depth={depth}"), "depth")
      expect_field_refused(get("{report}.csv?depth={depth}"), "depth")
      expect get("{report}.json?depth={depth}").body == full
    }
  })
}

test "a bad depth comes before an unknown set or show" with scenarios {
  with_server(() => {
    expect_field_refused(get("{save(two_bands)}/headroom.csv?set=Punk&depth=0"), "depth")
    expect_field_refused(get("/shows/unknown/headroom?depth=0"), "depth")
  })
}

test "a short sheet folds the deeper buses into those that it lists" with scenarios {
  with_server(() => {
    sheet = "{save(gig(deep_rig))}/headroom.csv"
    expect sheet_rows(get("{sheet}?depth=1"))[1..] == ["Master (+6)||-3.00|-1.51|0.00|1.51|OK"]
    expect sheet_rows(get("{sheet}?depth=2")) == [
      "Bus|Feeds into|Trim (dB)|Level (dB)|Clip point (dB)|Headroom (dB)|Status",
      "Master||-3.00|-1.51|0.00|1.51|OK",
      "Drums (+4)|Master|-2.00|-1.20|0.00|1.20|OK",
      "Keys|Master|0.00|-4.00|0.00|4.00|OK",
    ]

    expect sheet_rows(get("{sheet}?depth=3"))[1..] == [
      "Master||-3.00|-1.51|0.00|1.51|OK",
      "Drums|Master|-2.00|-1.20|0.00|1.20|OK",
      "Kick|Drums > Master|0.00|-1.98|0.00|1.98|OK",
      "Toms (+2)|Drums > Master|0.00|-5.99|0.00|5.99|OK",
      "Keys|Master|0.00|-4.00|0.00|4.00|OK",
    ]

    for depth in [4, 16] { expect get("{sheet}?depth={depth}").body == get(sheet).body }
  })
}

test "a short sheet has each bus in its worst set, or in the chosen one" with scenarios {
  with_server(() => {
    sheet = "{save(gig(deep_rig, [house, loud_snare]))}/headroom.csv"
    expect sheet_rows(get("{sheet}?depth=2"))[2]
      == "Drums (+4)|Master|-2.00|0.75|0.00|-0.75|CLIPS|Rock|Rock"
    expect sheet_rows(get("{sheet}?set=House&depth=2"))[2]
      == "Drums (+4)|Master|-2.00|-1.20|0.00|1.20|OK|House|"
    expect get("{sheet}?set=Jazz&depth=2").status() == 404
  })
}

test "a short sheet's line isn't safe if a bus that's folded into it clips" with scenarios {
  with_server(() => {
    expect sheet_rows(get("{save(arena)}/headroom.csv?depth=2"))[1..] == [
      "Master||-10.00|9.58|18.00|8.42|OK",
      "Band (+3)|Master|0.00|14.41|18.00|3.59|CLIPS",
      "Choir|Master|0.00|18.00|18.00|0.00|CLIPS",
    ]

    quiet_drums = "{save(gig(deep_rig, [house, loud_tom]))}/headroom.csv?depth=2"
    expect sheet_rows(get(quiet_drums))[2]
      == "Drums (+4)|Master|-2.00|-1.20|0.00|1.20|CLIPS|House|Solo"
    expect sheet_rows(get("{quiet_drums}&set=House"))[2].ends_with("|OK|House|")

    // Drums itself only clips in Rock.
    loud_drums = "{save(gig(deep_rig, [loud_tom, house, loud_snare]))}/headroom.csv?depth=2"
    expect sheet_rows(get(loud_drums))[2]
      == "Drums (+4)|Master|-2.00|0.75|0.00|-0.75|CLIPS|Rock|Solo, Rock"
  })
}

test "a folded bus's clip marks only its own line, even if buses share their names" with scenarios {
  with_server(() => {
    bands = `,"trim":-1000,"buses":[`
      + `{"name":"Band","trim":-600,"buses":[{"name":"Kit","channels":[{"name":"Mic","peak":100}]}]},`
      + `{"name":"Band","buses":[{"name":"Kit","channels":[{"name":"Mic","peak":-500}]}]}]`
    expect sheet_rows(get("{save(gig(master_with("", bands)))}/headroom.csv?depth=2"))[1..] == [
      "Master||-10.00|-11.99|0.00|11.99|OK",
      "Band (+1)|Master|-6.00|-5.00|0.00|5.00|CLIPS",
      "Band (+1)|Master|0.00|-5.00|0.00|5.00|OK",
    ]
  })
}

fn line_names(page: Reply) -> List<Text> {
  page_rows(page).map(row => "{row.cut('|').0.trim_chars(".")}")
}

test "a short page leaves out the folded buses' channels, and leads to its sheet and to all buses"
    with scenarios {
  with_server(() => {
    report = "{save(gig(deep_rig))}/headroom"
    page = get("{report}?depth=2")
    expect line_names(page) == ["Master", "Vocal", "Drums (+4)", "Snare", "Keys", "Synth"]
    expect get(link_named(page, "Download the table")).body == get("{report}.csv?depth=2").body

    full = get(link_named(page, "All buses"))
    expect full.body == get(report).body and full.body.count(`<tr class="bus `) == 7
    expect links_of(full) == ["/", "{report}.csv"]
    expect page_rows(get("{report}?depth=4")) == page_rows(full)
  })
}

test "a short page's verdict and warning still cover every bus" with scenarios {
  with_server(() => {
    page = get("{save(gig(deep_rig))}/headroom?depth=1")
    expect line_names(page) == ["Master (+6)", "Vocal"]
    expect page.contains("No bus clips. The least headroom is 1.20 dB.")
    expect page.contains("1 group has only one channel: tom.")
  })
}

test "a short page's links to a set, its sheet and the whole show keep the depth" with scenarios {
  with_server(() => {
    report = "{save(gig(deep_rig, [house, loud_snare]))}/headroom"
    whole = get("{report}?depth=2")
    expect whole.contains("1 bus will clip: Drums.")
    expect is_all_red(block_with(whole, "Drums (+4)|-2.00|0.75|-0.75|CLIPS|Rock|Rock"))

    own = get(link_named(whole, "House"))
    expect own.body.count(`<tr class="bus `) == 3
    expect page_rows(own)[2] == "..Drums (+4)||-2.00|-1.20|1.20|OK|House|"
    expect get(link_named(own, "Download the table")).body
      == get("{report}.csv?set=House&depth=2").body
    expect get(link_named(own, "The whole show")).body == whole.body
    expect link_named(own, "All buses") == "{report}?set=House"
    expect get("{report}?set=Jazz&depth=2").status() == 404
  })
}

test "a short page's line is red if a bus that's folded into it clips" with scenarios {
  with_server(() => {
    page = get("{save(arena)}/headroom?depth=2")
    expect page.contains("2 buses will clip: Kit, Choir.")
    expect is_all_red(block_with(page, "Band (+3)|0.00|14.41|3.59|CLIPS"))
    expect not block_with(page, "Master|-10.00|9.58|8.42|OK").shows(:red)
  })
}

test "a short page and sheet say what the model does, at any depth" (seed: u64) with scenarios {
  with_server(() => {
    var rng = random.new(seed)
    spread = [0, 3, 600, 20_000][rng.below(4)]
    var show = model.random_show_with_sets(edit rng, spread)
    if rng.below(3) == 0 { show.sets = [] }
    path = save(json.encode_deep(show))

    deepest = model.lines(show).map(line => line.feeds_into.size + 1).max() else 1
    depth = 1 + rng.below(deepest)
    var query = "depth={depth}"
    if rng.below(3) == 0 and rng.choice(copy show.sets) is some(set) {
      query.add("&set={set.name.percent_encode()}")
      show.sets = [set]
    }

    lines = model.short_lines(show, depth)
    page = get("{path}/headroom?{query}")
    expect_page_as_modeled(page, show, lines)
    expect_colors_as_modeled(page, lines)
    expect_set_list_as_modeled(page, show)
    expect_sheet_as_modeled(get("{path}/headroom.csv?{query}"), show, lines)
  })
}
