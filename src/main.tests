// These tests run the real server on a simulated network, disk and clock.
import json
import random
import tasks
import server/fakes { FakeSignal }
import server/scenarios { anonymous }
import ./client { get, save }
import ./model
import ./modeled {
  expect_colors_as_modeled, expect_json_as_modeled, expect_page_as_modeled, expect_sheet_as_modeled,
}
import ./readers { block_with, clipping_banner, is_all_red, page_rows, safe_banner, sheet_rows }
import ./samples { arena, club, festival, gig, gig_rig, master_with, rock }
import ./styles { Look }

pub fn with_server(scenario: fn()) { scenarios.run(main, scenario) }

// Runs the server until it's sent SIGTERM, `stop_at` after the test began. Returns its answer to
// this one request. `with_server` always sets PORT and DATA, so this is the only way to try the
// server with no settings, as README.md starts it.
pub fn run_for_one_request(stop_at: Duration, method: Str, path: Str, body: Str) -> Text {
  fakes.reset_process()
  request = "{method} {path} HTTP/1.1\r\nhost: localhost\r\nconnection: close\r\n"
    + "content-type: application/json\r\ncontent-length: {body.size}\r\n\r\n{body}"
  with Signal = FakeSignal { at_ms: stop_at.ms() } {
    (_, (answer, _)) = tasks.all(
      () => main(),
      () => {
        _ = tasks.sleep(1s)
        fakes.send_request(8080, request, false, 0)
      },
    )

    answer
  }
}

// The kicks are both at -5 dB, which makes +1.02 dB. With the vocal that's 1.81 dB, before the
// trim.
test "the report has each bus's level and headroom, and follows a change to the show"
    with scenarios {
  with_server(() => {
    path = save(festival)
    report = get("{path}/headroom.json")
    expect report.int_at("buses.size") == 3
    expect report.json_at("buses.0")
      == `{"name":"Master","above":[],"level":-119,"headroom":119,"status":"ok",`
        + `"set":null,"clips_in":[]}`
    expect report.json_at("buses.1")
      == `{"name":"Drums","above":["Master"],"level":102,"headroom":-102,"status":"clips",`
        + `"set":null,"clips_in":[]}`
    expect report.json_at("buses.2")
      == `{"name":"Talkback","above":["Master"],"level":null,"headroom":null,"status":"silent",`
        + `"set":null,"clips_in":[]}`

    _ = anonymous().put(path, festival.replace(`"master"`, `"clip_point": 1800, "master"`))
    expect get("{path}/headroom.json").int_at("buses.1.headroom") == 1_698
    expect get("/shows/unknown/headroom.json").status() == 404
  })
}

test "the sheet has a row for each bus, in decibels" with scenarios {
  with_server(() => {
    download = get("{save(festival)}/headroom.csv")
    expect download.header("content-type") == "text/csv; charset=utf-8"
    expect download.header("content-disposition").contains("Main stage headroom.csv")
    expect sheet_rows(download) == [
      "Bus|Feeds into|Trim (dB)|Level (dB)|Clip point (dB)|Headroom (dB)|Status",
      "Master||-3.00|-1.19|0.00|1.19|OK",
      "Drums|Master|0.00|1.02|0.00|-1.02|CLIPS",
      "Talkback|Master|0.00||0.00||Silent",
    ]

    expect get("/shows/unknown/headroom.csv").status() == 404
  })
}

test "a name can't run as a formula in the sheet, or add a header to the download" with scenarios {
  with_server(() => {
    path = save(`{"name":"AC/DC \"live\"\r\nx-odd: é","master":{"name":"=1+1"}}`)
    download = get("{path}/headroom.csv")
    expect download.status() == 200 and not download.contains("\nx-odd")
    expect sheet_rows(download)[1].starts_with("'=1+1|")
  })
}

test "the page shows the tree, and marks the buses that clip" with scenarios {
  with_server(() => {
    path = save(festival)
    expect get("/").contains("{path}/headroom")
    page = get("{path}/headroom")
    expect page.contains("1 bus will clip: Drums.") and page.contains("{path}/headroom.csv")
    expect page.body.count(`class="bus clips"`) == 1
    expect page_rows(page) == [
      "Master||-3.00|-1.19|1.19|OK",
      "..Vocal|-6.00|0.00|-6.00||",
      "..Spare|0.00|0.00|–||Muted",
      "..Drums||0.00|1.02|-1.02|CLIPS",
      "....Kick in|-3.00|-2.00|-5.00||Group: kick",
      "....Kick out|-5.00|0.00|-5.00||Group: kick",
      "..Talkback||0.00|–|–|Silent",
    ]

    expect get("/shows/unknown/headroom").status() == 404
  })
}

test "the page says so if nothing clips" with scenarios {
  with_server(() => {
    expect get("/").contains("There are no shows")
    expect get("{save(club)}/headroom").contains("Every bus is silent.")
    roomy = save(festival.replace(`"master"`, `"clip_point": 1800, "master"`))
    expect get("{roomy}/headroom").contains("No bus clips. The least headroom is 16.98 dB.")
  })
}

test "the page's styles make a bus that clips and its verdict red, and safe ones green"
    with scenarios {
  with_server(() => {
    over = get("{save(gig(master_with(`{"name":"Vocal","peak":100}`)))}/headroom")
    expect block_with(over, "1 bus will clip: Master.").looks == [clipping_banner]
    expect is_all_red(block_with(over, "Master|0.00|1.00|-1.00|CLIPS"))

    under = get("{save(gig(master_with(`{"name":"Vocal","peak":-100}`)))}/headroom")
    expect block_with(under, "No bus clips. The least headroom is 1.00 dB.").looks == [safe_banner]
    row = block_with(under, "Master|0.00|-1.00|1.00|OK")
    expect row.shows(:green) and not row.shows(:red)

    expect block_with(get("{save(club)}/headroom"), "Every bus is silent.").looks == [Look {}]
  })
}

test "every bus is judged against the show's clip point, and each that clips is named"
    with scenarios {
  with_server(() => {
    path = save(arena)
    page = get("{path}/headroom")
    expect page.contains("2 buses will clip: Kit, Choir.")
    expect page.contains("The clip point is 18.00 dB.")
    expect sheet_rows(get("{path}/headroom.csv"))[1..] == [
      "Master||-10.00|9.58|18.00|8.42|OK",
      "Band|Master|0.00|14.41|18.00|3.59|OK",
      "Drums|Band > Master|-6.00|14.41|18.00|3.59|OK",
      "Kit|Drums > Band > Master|0.00|20.00|18.00|-2.00|CLIPS",
      "Toms|Drums > Band > Master|0.00|10.00|18.00|8.00|OK",
      "Choir|Master|0.00|18.00|18.00|0.00|CLIPS",
    ]
  })
}

test "the page, the sheet and the JSON say what the model does of every bus" (seed: u64)
    with scenarios {
  with_server(() => {
    var rng = random.new(seed)
    path = save(club)
    for spread in [0, 3, 600, 20_000] {
      show = model.random_show(edit rng, spread)
      expect anonymous().put(path, json.encode_deep(show)).status() == 204

      lines = model.lines(show)
      page = get("{path}/headroom")
      expect_page_as_modeled(page, show, lines)
      expect_colors_as_modeled(page, lines)
      expect_sheet_as_modeled(get("{path}/headroom.csv"), show, lines)
      expect_json_as_modeled(get("{path}/headroom.json"), show, lines)
    }
  })
}

test "names are escaped on the pages" with scenarios {
  with_server(() => {
    path = save(
      `{"name":"<i>","master":{"name":"<i>","channels":[{"name":"<i>","peak":0,"group":"<i>"}]}}`
    )
    for page in [get("/"), get("{path}/headroom")] {
      expect page.body.contains("&lt;i&gt;") and not page.body.contains("<i>")
    }
  })
}

test "a set's name is guarded in the sheet, as a bus's is" with scenarios {
  name = each("+44 & <Co>", "=1+1", "@home", "-5", "1975-01-02")
  with_server(() => {
    show = gig(gig_rig.replace("Drums", name), [rock.replace("Rock", name)])
    expect sheet_rows(get("{save(show)}/headroom.csv"))[2]
      == "'{name}|Master|0.00|2.08|0.00|-2.08|CLIPS|'{name}|'{name}"
  })
}
