// The JSON, and what all three reports say of a show with no sets.
import random
import server/scenarios { anonymous }
import ./client { get, save }
import ./main { with_server }
import ./model
import ./modeled {
  expect_colors_as_modeled, expect_json_as_modeled, expect_page_as_modeled, expect_sheet_as_modeled,
}
import ./readers { sheet_rows }
import ./samples { arena, club, festival }

// The kicks are both at -5 dB, which makes +1.02 dB. With the vocal that's 1.81 dB, before the
// trim.
test "the report has each bus's level and headroom, and follows a change to the show"
    with scenarios {
  with_server(() => {
    path = save(festival)
    report = get("{path}/headroom.json")
    expect report.int_at("buses.size") == 3
    expect report.json_at("buses.0")
      == `{"name":"Master","above":[],"level":-119,"headroom":119,"status":"ok",`
        + `"set":null,"clips_in":[]}`
    expect report.json_at("buses.1")
      == `{"name":"Drums","above":["Master"],"level":102,"headroom":-102,"status":"clips",`
        + `"set":null,"clips_in":[]}`
    expect report.json_at("buses.2")
      == `{"name":"Talkback","above":["Master"],"level":null,"headroom":null,"status":"silent",`
        + `"set":null,"clips_in":[]}`

    _ = anonymous().put(path, festival.replace(`"master"`, `"clip_point": 1800, "master"`))
    expect get("{path}/headroom.json").int_at("buses.1.headroom") == 1_698
    expect get("/shows/unknown/headroom.json").status() == 404
  })
}

test "every bus is judged against the show's clip point, and each that clips is named"
    with scenarios {
  with_server(() => {
    path = save(arena)
    page = get("{path}/headroom")
    expect page.contains("2 buses will clip: Kit, Choir.")
    expect page.contains("The clip point is 18.00 dB.")
    expect sheet_rows(get("{path}/headroom.csv"))[1..] == [
      "Master||-10.00|9.58|18.00|8.42|OK",
      "Band|Master|0.00|14.41|18.00|3.59|OK",
      "Drums|Band > Master|-6.00|14.41|18.00|3.59|OK",
      "Kit|Drums > Band > Master|0.00|20.00|18.00|-2.00|CLIPS",
      "Toms|Drums > Band > Master|0.00|10.00|18.00|8.00|OK",
      "Choir|Master|0.00|18.00|18.00|0.00|CLIPS",
    ]
  })
}

test "the page, the sheet and the JSON say what the model does of every bus" (seed: u64)
    with scenarios {
  with_server(() => {
    var rng = random.new(seed)
    path = save(club)
    for spread in [0, 3, 600, 20_000] {
      show = model.random_show(edit rng, spread)
      expect anonymous().put(path, json.encode_deep(show)).status() == 204

      lines = model.lines(show)
      page = get("{path}/headroom")
      expect_page_as_modeled(page, show, lines)
      expect_colors_as_modeled(page, lines)
      expect_sheet_as_modeled(get("{path}/headroom.csv"), show, lines)
      expect_json_as_modeled(get("{path}/headroom.json"), show, lines)
    }
  })
}
