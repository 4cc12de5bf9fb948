// These tests run the real server on a simulated network, disk and clock.
import json
import random
import tasks
import server/fakes { FakeSignal }
import server/scenarios { anonymous }
import ./client { all_reports, get, save }
import ./model
import ./modeled {
  expect_colors_as_modeled, expect_json_as_modeled, expect_page_as_modeled,
  expect_set_list_as_modeled, expect_sheet_as_modeled,
}
import ./readers {
  block_with, clipping_banner, file_name, is_all_red, link_named, links_of, page_rows, safe_banner,
  set_items, sheet_cells, sheet_rows, worst_cases,
}
import ./rig { Show }
import ./samples {
  arena, club, duo, festival, gig, gig_rig, house, interval, jazz, master_with, rock, two_bands,
}
import ./styles { Look }

pub fn with_server(scenario: fn()) { scenarios.run(main, scenario) }

// Runs the server until it's sent SIGTERM, `stop_at` after the test began. Returns its answer to
// this one request. `with_server` always sets PORT and DATA, so this is the only way to try the
// server with no settings, as README.md starts it.
pub fn run_for_one_request(stop_at: Duration, method: Str, path: Str, body: Str) -> Text {
  fakes.reset_process()
  request = "{method} {path} HTTP/1.1\r\nhost: localhost\r\nconnection: close\r\n"
    + "content-type: application/json\r\ncontent-length: {body.size}\r\n\r\n{body}"
  with Signal = FakeSignal { at_ms: stop_at.ms() } {
    (_, (answer, _)) = tasks.all(
      () => main(),
      () => {
        _ = tasks.sleep(1s)
        fakes.send_request(8080, request, false, 0)
      },
    )

    answer
  }
}

// The kicks are both at -5 dB, which makes +1.02 dB. With the vocal that's 1.81 dB, before the
// trim.
test "the report has each bus's level and headroom, and follows a change to the show"
    with scenarios {
  with_server(() => {
    path = save(festival)
    report = get("{path}/headroom.json")
    expect report.int_at("buses.size") == 3
    expect report.json_at("buses.0")
      == `{"name":"Master","above":[],"level":-119,"headroom":119,"status":"ok",`
        + `"set":null,"clips_in":[]}`
    expect report.json_at("buses.1")
      == `{"name":"Drums","above":["Master"],"level":102,"headroom":-102,"status":"clips",`
        + `"set":null,"clips_in":[]}`
    expect report.json_at("buses.2")
      == `{"name":"Talkback","above":["Master"],"level":null,"headroom":null,"status":"silent",`
        + `"set":null,"clips_in":[]}`

    _ = anonymous().put(path, festival.replace(`"master"`, `"clip_point": 1800, "master"`))
    expect get("{path}/headroom.json").int_at("buses.1.headroom") == 1_698
    expect get("/shows/unknown/headroom.json").status() == 404
  })
}

test "the sheet has a row for each bus, in decibels" with scenarios {
  with_server(() => {
    download = get("{save(festival)}/headroom.csv")
    expect download.header("content-type") == "text/csv; charset=utf-8"
    expect download.header("content-disposition").contains("Main stage headroom.csv")
    expect sheet_rows(download) == [
      "Bus|Feeds into|Trim (dB)|Level (dB)|Clip point (dB)|Headroom (dB)|Status",
      "Master||-3.00|-1.19|0.00|1.19|OK",
      "Drums|Master|0.00|1.02|0.00|-1.02|CLIPS",
      "Talkback|Master|0.00||0.00||Silent",
    ]

    expect get("/shows/unknown/headroom.csv").status() == 404
  })
}

test "a name can't run as a formula in the sheet, or add a header to the download" with scenarios {
  with_server(() => {
    path = save(`{"name":"AC/DC \"live\"\r\nx-odd: é","master":{"name":"=1+1"}}`)
    download = get("{path}/headroom.csv")
    expect download.status() == 200 and not download.contains("\nx-odd")
    expect sheet_rows(download)[1].starts_with("'=1+1|")
  })
}

test "the page shows the tree, and marks the buses that clip" with scenarios {
  with_server(() => {
    path = save(festival)
    expect get("/").contains("{path}/headroom")
    page = get("{path}/headroom")
    expect page.contains("1 bus will clip: Drums.") and page.contains("{path}/headroom.csv")
    expect page.body.count(`class="bus clips"`) == 1
    expect page_rows(page) == [
      "Master||-3.00|-1.19|1.19|OK",
      "..Vocal|-6.00|0.00|-6.00||",
      "..Spare|0.00|0.00|–||Muted",
      "..Drums||0.00|1.02|-1.02|CLIPS",
      "....Kick in|-3.00|-2.00|-5.00||Group: kick",
      "....Kick out|-5.00|0.00|-5.00||Group: kick",
      "..Talkback||0.00|–|–|Silent",
    ]

    expect get("/shows/unknown/headroom").status() == 404
  })
}

test "the page says so if nothing clips" with scenarios {
  with_server(() => {
    expect get("/").contains("There are no shows")
    expect get("{save(club)}/headroom").contains("Every bus is silent.")
    roomy = save(festival.replace(`"master"`, `"clip_point": 1800, "master"`))
    expect get("{roomy}/headroom").contains("No bus clips. The least headroom is 16.98 dB.")
  })
}

test "the page's styles make a bus that clips and its verdict red, and safe ones green"
    with scenarios {
  with_server(() => {
    over = get("{save(gig(master_with(`{"name":"Vocal","peak":100}`)))}/headroom")
    expect block_with(over, "1 bus will clip: Master.").looks == [clipping_banner]
    expect is_all_red(block_with(over, "Master|0.00|1.00|-1.00|CLIPS"))

    under = get("{save(gig(master_with(`{"name":"Vocal","peak":-100}`)))}/headroom")
    expect block_with(under, "No bus clips. The least headroom is 1.00 dB.").looks == [safe_banner]
    row = block_with(under, "Master|0.00|-1.00|1.00|OK")
    expect row.shows(:green) and not row.shows(:red)

    expect block_with(get("{save(club)}/headroom"), "Every bus is silent.").looks == [Look {}]
  })
}

test "every bus is judged against the show's clip point, and each that clips is named"
    with scenarios {
  with_server(() => {
    path = save(arena)
    page = get("{path}/headroom")
    expect page.contains("2 buses will clip: Kit, Choir.")
    expect page.contains("The clip point is 18.00 dB.")
    expect sheet_rows(get("{path}/headroom.csv"))[1..] == [
      "Master||-10.00|9.58|18.00|8.42|OK",
      "Band|Master|0.00|14.41|18.00|3.59|OK",
      "Drums|Band > Master|-6.00|14.41|18.00|3.59|OK",
      "Kit|Drums > Band > Master|0.00|20.00|18.00|-2.00|CLIPS",
      "Toms|Drums > Band > Master|0.00|10.00|18.00|8.00|OK",
      "Choir|Master|0.00|18.00|18.00|0.00|CLIPS",
    ]
  })
}

test "the page, the sheet and the JSON say what the model does of every bus" (seed: u64)
    with scenarios {
  with_server(() => {
    var rng = random.new(seed)
    path = save(club)
    for spread in [0, 3, 600, 20_000] {
      show = model.random_show(edit rng, spread)
      expect anonymous().put(path, json.encode_deep(show)).status() == 204

      lines = model.lines(show)
      page = get("{path}/headroom")
      expect_page_as_modeled(page, show, lines)
      expect_colors_as_modeled(page, lines)
      expect_sheet_as_modeled(get("{path}/headroom.csv"), show, lines)
      expect_json_as_modeled(get("{path}/headroom.json"), show, lines)
    }
  })
}

test "names are escaped on the pages" with scenarios {
  with_server(() => {
    path = save(
      `{"name":"<i>","master":{"name":"<i>","channels":[{"name":"<i>","peak":0,"group":"<i>"}]}}`
    )
    for page in [get("/"), get("{path}/headroom")] {
      expect page.body.contains("&lt;i&gt;") and not page.body.contains("<i>")
    }
  })
}

test "the JSON gives each bus its worst set, and each set its least headroom" with scenarios {
  with_server(() => {
    report = get("{save(gig(gig_rig, [duo, house, rock]))}/headroom.json")
    expect worst_cases(report) == [
      `"Master" -3 "ok" "Duo" []`,
      `"Drums" 208 "clips" "Rock" ["House","Rock"]`,
      `"Keys" -400 "ok" "Duo" []`,
    ]

    expect report.json_at("sets")
      == `[{"name":"Duo","headroom":3,"status":"ok"},`
        + `{"name":"House","headroom":-102,"status":"clips"},`
        + `{"name":"Rock","headroom":-208,"status":"clips"}]`
    expect report.json_at("lone_groups") == "[]"
  })
}

test "the first set wins a tie, and the bare rig doesn't count" with scenarios {
  with_server(() => {
    path = save(gig(gig_rig, [jazz, jazz.replace("Jazz", "Encore")]))
    expect worst_cases(get("{path}/headroom.json")) == [
      `"Master" -545 "ok" "Jazz" []`,
      `"Drums" -498 "ok" "Jazz" []`,
      `"Keys" null "silent" null []`,
    ]

    expect sheet_rows(get("{path}/headroom.csv"))[2].starts_with("Drums|Master|-6.00|-4.98|")
    expect get("{path}/headroom").contains("No bus clips. The least headroom is 4.98 dB.")
  })
}

test "a set may silence every bus, and the bare rig counts again once the sets are gone"
    with scenarios {
  with_server(() => {
    path = save(gig(gig_rig, [interval]))
    expect get("{path}/headroom").contains("Every bus is silent.")
    expect get("{path}/headroom.json").json_at("sets")
      == `[{"name":"Break","headroom":null,"status":"silent"}]`

    expect anonymous().put(path, gig(gig_rig)).status() == 204
    report = get("{path}/headroom.json")
    expect report.json_at("sets") == "[]"
    expect worst_cases(report) == [
      `"Master" -119 "ok" null []`,
      `"Drums" 102 "clips" null []`,
      `"Keys" null "silent" null []`,
    ]
    expect sheet_rows(get("{path}/headroom.csv"))[0].split('|').count() == 7
    expect get("{path}/headroom?set=Break").status() == 404
  })
}

test "the sheet names each bus's worst set, and those in which it clips" with scenarios {
  with_server(() => {
    expect sheet_rows(get("{save(gig(gig_rig, [duo, house, rock]))}/headroom.csv")) == [
      "Bus|Feeds into|Trim (dB)|Level (dB)|Clip point (dB)|Headroom (dB)|Status|Set|Clips in",
      "Master||-3.00|-0.03|0.00|0.03|OK|Duo|",
      "Drums|Master|0.00|2.08|0.00|-2.08|CLIPS|Rock|House, Rock",
      "Keys|Master|0.00|-4.00|0.00|4.00|OK|Duo|",
    ]
  })
}

test "a set's name is guarded in the sheet, as a bus's is" with scenarios {
  name = each("+44 & <Co>", "=1+1", "@home", "-5", "1975-01-02")
  with_server(() => {
    show = gig(gig_rig.replace("Drums", name), [rock.replace("Rock", name)])
    expect sheet_rows(get("{save(show)}/headroom.csv"))[2]
      == "'{name}|Master|0.00|2.08|0.00|-2.08|CLIPS|'{name}|'{name}"
  })
}

test "the page lists the sets, and shows each bus with its worst set's channels" with scenarios {
  with_server(() => {
    page = get("{save(gig(gig_rig, [duo, house, rock, interval]))}/headroom")
    expect page.contains("1 bus will clip: Drums.")
    expect set_items(page).map(item => item.text) == [
      "Duo|: 0.03 dB of headroom, |OK",
      "House|: -1.02 dB of headroom, |CLIPS",
      "Rock|: -2.08 dB of headroom, |CLIPS",
      "Break|: |Silent",
    ]

    expect page.body.contains("<th>Status</th><th>Set</th><th>Clips in</th></tr>")
    expect page_rows(page) == [
      "Master||-3.00|-0.03|0.03|OK|Duo|",
      "..Vocal|2.00|0.00|2.00||||",
      "..Drums||0.00|2.08|-2.08|CLIPS|Rock|House, Rock",
      "....Kick in|-1.00|-2.00|-3.00||Group: kick||",
      "....Kick out|-5.00|0.00|-5.00||Group: kick||",
      "..Keys||0.00|-4.00|4.00|OK|Duo|",
      "....Synth|-4.00|0.00|-4.00||||",
    ]
  })
}

test "a bus that's silent in every set shows the first set's trim and channels" with scenarios {
  with_server(() => {
    first = `{"name":"First","channels":[{"name":"Synth","peak":100}],`
      + `"buses":[{"name":"Keys","trim":-200}]}`
    expect page_rows(get("{save(gig(gig_rig, [first, house]))}/headroom"))[5..]
      == ["..Keys||-2.00|–|–|Silent||", "....Synth|1.00|0.00|–||Muted||"]
  })
}

test "the page of a show with no sets has no trace of them" with scenarios {
  with_server(() => {
    page = get("{save(gig(gig_rig))}/headroom").body
    expect page.contains("<th>Status</th></tr>")
    expect page.count("<style>") == 1 and not page.contains("<ul")
  })
}

test "with sets, the reports say what the model does of every bus and set" (seed: u64)
    with scenarios {
  with_server(() => {
    var rng = random.new(seed)
    show = model.random_show_with_sets(edit rng, [0, 3, 600, 20_000][rng.below(4)])
    path = save(json.encode_deep(show))
    lines = model.lines(show)
    page = get("{path}/headroom")
    expect_page_as_modeled(page, show, lines)
    expect_colors_as_modeled(page, lines)
    expect_set_list_as_modeled(page, show)
    expect_sheet_as_modeled(get("{path}/headroom.csv"), show, lines)
    expect_json_as_modeled(get("{path}/headroom.json"), show, lines)
  })
}

test "one set has reports of its own, and its page leads to its sheet and the whole show"
    with scenarios {
  with_server(() => {
    path = save(gig(gig_rig, [duo, house, rock]))
    report = get("{path}/headroom.json?set=Duo")
    expect worst_cases(report)
      == [`"Master" -3 "ok" "Duo" []`, `"Drums" null "silent" null []`, `"Keys" -400 "ok" "Duo" []`]
    expect report.json_at("sets") == `[{"name":"Duo","headroom":3,"status":"ok"}]`

    expect worst_cases(get("{path}/headroom.json?set=House")) == [
      `"Master" -119 "ok" "House" []`,
      `"Drums" 102 "clips" "House" ["House"]`,
      `"Keys" null "silent" null []`,
    ]

    page = get("{path}/headroom?set=Duo")
    expect page.body.contains("<h1>Gig: Duo</h1>")
    expect page.contains("No bus clips. The least headroom is 0.03 dB.")
    links = links_of(page)
    expect links
      == ["/", "{path}/headroom", "{path}/headroom?set=Duo", "{path}/headroom.csv?set=Duo"]
    expect sheet_rows(get(links[3]))[2] == "Drums|Master|0.00||0.00||Silent||"
  })
}

test "an unknown or empty set gets 404 from every report" with scenarios {
  with_server(() => {
    (path, bare) = (save(gig(gig_rig, [duo, house])), save(gig(gig_rig)))
    for kind in ["", ".csv", ".json"] {
      for query in ["set=duo", "set=", "set", "set=Duo%20", "set={"x".repeat(81)}"] {
        expect get("{path}/headroom{kind}?{query}").status() == 404
        expect get("{bare}/headroom{kind}?{query}").status() == 404
      }
    }
  })
}

test "whatever a set's name, the page shows it as text, and its links lead to that set"
    with scenarios {
  name = each(
    "+44 & <Co>",
    "a&set=House",
    "50% #1?",
    "%41",
    `AC/DC's "live"`,
    " House ",
    "Işık 🎸",
    "two\r\nlines",
    "a\tb",
    "a\u{0}b",
    "null",
    "🎸".repeat(80),
  )
  with_server(() => {
    whole = get("{save(gig(gig_rig, [house, rock.replace(`"Rock"`, json.quote(name))]))}/headroom")
    own = get(links_of(whole)[2])
    expect own.status() == 200 and set_items(own).size == 1
    expect page_rows(own)[2].starts_with("..Drums||0.00|2.08|-2.08|CLIPS|")
    expect not whole.body.contains("<Co>") and not own.body.contains("<Co>")
    if not name.chars.any(char => char.is_unsafe_to_print()) {
      expect set_items(whole)[1].text.starts_with("{name}|")
    }

    expect get(links_of(own)[3]).body.contains("-2.08")

    short = get(links_of(get("{links_of(own)[1]}?depth=1"))[3])
    expect page_rows(short)[0].starts_with("Master (+2)|") and set_items(short).size == 1
    expect get(link_named(short, "All buses")).body == own.body
  })
}

test "a set's reports are those of a show with that set alone, and match its changes made by hand" (
  seed: u64,
) with scenarios {
  with_server(() => {
    var rng = random.new(seed)
    show = model.random_show_with_sets(edit rng, [3, 600, 20_000][rng.below(3)])
    set = show.sets[rng.below(show.sets.size)]
    path = save(json.encode_deep(show))
    query = "?set={set.name.percent_encode()}"

    alone = save(json.encode_deep(Show { ..show, sets: [set] }))
    (own, whole) = (all_reports(path, query), all_reports(alone))
    heading = "Bus ({set.name} only),"
    expect own[1] == whole[1].replace("\u{feff}Bus,", "\u{feff}{heading}") and own[2] == whole[2]
    expect page_rows(get("{path}/headroom{query}")) == page_rows(get("{alone}/headroom"))

    by_hand =
      save(json.encode_deep(Show { ..show, master: model.by_hand(show.master, set), sets: [] }))
    expect sheet_rows(get("{path}/headroom.csv{query}"))
        .map(row => row.split('|').list()[..7].join("|"))[1..]
      == sheet_rows(get("{by_hand}/headroom.csv"))[1..]
  })
}

test "one set's sheet says so in its first heading and its file name" with scenarios {
  with_server(() => {
    sheet = "{save(two_bands)}/headroom.csv"
    headings = "Feeds into|Trim (dB)|Level (dB)|Clip point (dB)|Headroom (dB)|Status|Set|Clips in"
    for query in ["set=Jazz", "set=Jazz&depth=1"] {
      own = get("{sheet}?{query}")
      expect file_name(own) == "Gig - Jazz headroom.csv"
      expect sheet_rows(own)
        == ["Bus (Jazz only)|{headings}", "Master||0.00|-5.00|0.00|5.00|OK|Jazz|"]
    }

    whole = get(sheet)
    expect file_name(whole) == "Gig headroom.csv"
    expect sheet_rows(whole) == ["Bus|{headings}", "Master||0.00|2.00|0.00|-2.00|CLIPS|Rock|Rock"]

    name = `Bo, "Jo"`
    renamed = save(two_bands.replace(`"Jazz"`, json.quote(name)))
    first_row = sheet_cells(get("{renamed}/headroom.csv?set={name.percent_encode()}"))[0]
    expect first_row.size == 9 and first_row[0] == `Bus (Bo, "Jo" only)`
  })
}

const set_name_parts: List<Text> = [
  "Jazz", "Bus", "only)", " ", ",", "\"", "'", ";", "%41", "&", "/", "\r\n", "é", "🎸", "רוק",
]

test "a sheet names a set in its heading and file name exactly when it's of that set only" (
  seed: u64,
) with scenarios {
  with_server(() => {
    var rng = random.new(seed)
    var show = model.random_show_with_sets(edit rng, 600)
    for at, edit set in show.sets {
      parts = List.filled_by(rng.below(5), _ => set_name_parts[rng.below(set_name_parts.size)])
      set.name = "{parts.join("")}{at}"
    }

    if rng.below(3) == 0 { show.sets.truncate(1) }
    sheet = "{save(json.encode_deep(show))}/headroom.csv"
    for depth in ["", "depth={1 + rng.below(16)}&"] {
      whole = get("{sheet}?{depth}")
      headings = sheet_cells(whole)[0]
      expect headings[0] == "Bus" and file_name(whole) == "Gig headroom.csv"
      for set in show.sets {
        own = get("{sheet}?{depth}set={set.name.percent_encode()}")
        expect sheet_cells(own)[0] == ["Bus ({set.name} only)"] + headings[1..]

        // A file's name can't hold a slash or a control character.
        expect file_name(own)
          == "Gig - {set.name.replace("/", "_").replace("\r\n", "__")} headroom.csv"
      }
    }
  })
}
