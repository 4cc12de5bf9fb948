// The reports of one set, which `?set=` asks for.
import json
import random
import server/scenarios
import ./client { all_reports, get, save }
import ./main { with_server }
import ./model
import ./readers {
  file_name, link_named, links_of, page_rows, set_items, sheet_cells, sheet_rows, worst_cases,
}
import ./rig { Show }
import ./samples { duo, gig, gig_rig, house, rock, two_bands }

test "one set has reports of its own, and its page leads to its sheet and the whole show"
    with scenarios {
  with_server(() => {
    path = save(gig(gig_rig, [duo, house, rock]))
    report = get("{path}/headroom.json?set=Duo")
    expect worst_cases(report)
      == [`"Master" -3 "ok" "Duo" []`, `"Drums" null "silent" null []`, `"Keys" -400 "ok" "Duo" []`]
    expect report.json_at("sets") == `[{"name":"Duo","headroom":3,"status":"ok"}]`

    expect worst_cases(get("{path}/headroom.json?set=House")) == [
      `"Master" -119 "ok" "House" []`,
      `"Drums" 102 "clips" "House" ["House"]`,
      `"Keys" null "silent" null []`,
    ]

    page = get("{path}/headroom?set=Duo")
    expect page.body.contains("<h1>Gig: Duo</h1>")
    expect page.contains("No bus clips. The least headroom is 0.03 dB.")
    links = links_of(page)
    expect links
      == ["/", "{path}/headroom", "{path}/headroom?set=Duo", "{path}/headroom.csv?set=Duo"]
    expect sheet_rows(get(links[3]))[2] == "Drums|Master|0.00||0.00||Silent||"
  })
}

test "an unknown or empty set gets 404 from every report" with scenarios {
  with_server(() => {
    (path, bare) = (save(gig(gig_rig, [duo, house])), save(gig(gig_rig)))
    for kind in ["", ".csv", ".json"] {
      for query in ["set=duo", "set=", "set", "set=Duo%20", "set={"x".repeat(81)}"] {
        expect get("{path}/headroom{kind}?{query}").status() == 404
        expect get("{bare}/headroom{kind}?{query}").status() == 404
      }
    }
  })
}

test "whatever a set's name, the page shows it as text, and its links lead to that set"
    with scenarios {
  name = each(
    "+44 & <Co>",
    "a&set=House",
    "50% #1?",
    "%41",
    `AC/DC's "live"`,
    " House ",
    "Işık 🎸",
    "two\r\nlines",
    "a\tb",
    "a\u{0}b",
    "null",
    "🎸".repeat(80),
  )
  with_server(() => {
    whole = get("{save(gig(gig_rig, [house, rock.replace(`"Rock"`, json.quote(name))]))}/headroom")
    own = get(links_of(whole)[2])
    expect own.status() == 200 and set_items(own).size == 1
    expect page_rows(own)[2].starts_with("..Drums||0.00|2.08|-2.08|CLIPS|")
    expect not whole.body.contains("<Co>") and not own.body.contains("<Co>")
    if not name.chars.any(char => char.is_unsafe_to_print()) {
      expect set_items(whole)[1].text.starts_with("{name}|")
    }

    expect get(links_of(own)[3]).body.contains("-2.08")

    short = get(links_of(get("{links_of(own)[1]}?depth=1"))[3])
    expect page_rows(short)[0].starts_with("Master (+2)|") and set_items(short).size == 1
    expect get(link_named(short, "All buses")).body == own.body
  })
}

test "a set's reports are those of a show with that set alone, and match its changes made by hand" (
  seed: u64,
) with scenarios {
  with_server(() => {
    var rng = random.new(seed)
    show = model.random_show_with_sets(edit rng, [3, 600, 20_000][rng.below(3)])
    set = show.sets[rng.below(show.sets.size)]
    path = save(json.encode_deep(show))
    query = "?set={set.name.percent_encode()}"

    alone = save(json.encode_deep(Show { ..show, sets: [set] }))
    (own, whole) = (all_reports(path, query), all_reports(alone))
    heading = "Bus ({set.name} only),"
    expect own[1] == whole[1].replace("\u{feff}Bus,", "\u{feff}{heading}") and own[2] == whole[2]
    expect page_rows(get("{path}/headroom{query}")) == page_rows(get("{alone}/headroom"))

    by_hand =
      save(json.encode_deep(Show { ..show, master: model.by_hand(show.master, set), sets: [] }))
    expect sheet_rows(get("{path}/headroom.csv{query}"))
        .map(row => row.split('|').list()[..7].join("|"))[1..]
      == sheet_rows(get("{by_hand}/headroom.csv"))[1..]
  })
}

test "one set's sheet says so in its first heading and its file name" with scenarios {
  with_server(() => {
    sheet = "{save(two_bands)}/headroom.csv"
    headings = "Feeds into|Trim (dB)|Level (dB)|Clip point (dB)|Headroom (dB)|Status|Set|Clips in"
    for query in ["set=Jazz", "set=Jazz&depth=1"] {
      own = get("{sheet}?{query}")
      expect file_name(own) == "Gig - Jazz headroom.csv"
      expect sheet_rows(own)
        == ["Bus (Jazz only)|{headings}", "Master||0.00|-5.00|0.00|5.00|OK|Jazz|"]
    }

    whole = get(sheet)
    expect file_name(whole) == "Gig headroom.csv"
    expect sheet_rows(whole) == ["Bus|{headings}", "Master||0.00|2.00|0.00|-2.00|CLIPS|Rock|Rock"]

    name = `Bo, "Jo"`
    renamed = save(two_bands.replace(`"Jazz"`, json.quote(name)))
    first_row = sheet_cells(get("{renamed}/headroom.csv?set={name.percent_encode()}"))[0]
    expect first_row.size == 9 and first_row[0] == `Bus (Bo, "Jo" only)`
  })
}

const set_name_parts: List<Text> = [
  "Jazz", "Bus", "only)", " ", ",", "\"", "'", ";", "%41", "&", "/", "\r\n", "é", "🎸", "רוק",
]

test "a sheet names a set in its heading and file name exactly when it's of that set only" (
  seed: u64,
) with scenarios {
  with_server(() => {
    var rng = random.new(seed)
    var show = model.random_show_with_sets(edit rng, 600)
    for at, edit set in show.sets {
      parts = List.filled_by(rng.below(5), _ => set_name_parts[rng.below(set_name_parts.size)])
      set.name = "{parts.join("")}{at}"
    }

    if rng.below(3) == 0 { show.sets.truncate(1) }
    sheet = "{save(json.encode_deep(show))}/headroom.csv"
    for depth in ["", "depth={1 + rng.below(16)}&"] {
      whole = get("{sheet}?{depth}")
      headings = sheet_cells(whole)[0]
      expect headings[0] == "Bus" and file_name(whole) == "Gig headroom.csv"
      for set in show.sets {
        own = get("{sheet}?{depth}set={set.name.percent_encode()}")
        expect sheet_cells(own)[0] == ["Bus ({set.name} only)"] + headings[1..]

        // A file's name can't hold a slash or a control character.
        expect file_name(own)
          == "Gig - {set.name.replace("/", "_").replace("\r\n", "__")} headroom.csv"
      }
    }
  })
}
