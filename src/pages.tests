// The pages' words and colors.
import server/scenarios
import ./client { get, save }
import ./main { with_server }
import ./readers { block_with, clipping_banner, is_all_red, page_rows, safe_banner }
import ./samples { club, festival, gig, master_with }
import ./styles { Look }

test "the page shows the tree, and marks the buses that clip" with scenarios {
  with_server(() => {
    path = save(festival)
    expect get("/").contains("{path}/headroom")
    page = get("{path}/headroom")
    expect page.contains("1 bus will clip: Drums.") and page.contains("{path}/headroom.csv")
    expect page.body.count(`class="bus clips"`) == 1
    expect page_rows(page) == [
      "Master||-3.00|-1.19|1.19|OK",
      "..Vocal|-6.00|0.00|-6.00||",
      "..Spare|0.00|0.00|–||Muted",
      "..Drums||0.00|1.02|-1.02|CLIPS",
      "....Kick in|-3.00|-2.00|-5.00||Group: kick",
      "....Kick out|-5.00|0.00|-5.00||Group: kick",
      "..Talkback||0.00|–|–|Silent",
    ]

    expect get("/shows/unknown/headroom").status() == 404
  })
}

test "the page says so if nothing clips" with scenarios {
  with_server(() => {
    expect get("/").contains("There are no shows")
    expect get("{save(club)}/headroom").contains("Every bus is silent.")
    roomy = save(festival.replace(`"master"`, `"clip_point": 1800, "master"`))
    expect get("{roomy}/headroom").contains("No bus clips. The least headroom is 16.98 dB.")
  })
}

test "the page's styles make a bus that clips and its verdict red, and safe ones green"
    with scenarios {
  with_server(() => {
    over = get("{save(gig(master_with(`{"name":"Vocal","peak":100}`)))}/headroom")
    expect block_with(over, "1 bus will clip: Master.").looks == [clipping_banner]
    expect is_all_red(block_with(over, "Master|0.00|1.00|-1.00|CLIPS"))

    under = get("{save(gig(master_with(`{"name":"Vocal","peak":-100}`)))}/headroom")
    expect block_with(under, "No bus clips. The least headroom is 1.00 dB.").looks == [safe_banner]
    row = block_with(under, "Master|0.00|-1.00|1.00|OK")
    expect row.shows(:green) and not row.shows(:red)

    expect block_with(get("{save(club)}/headroom"), "Every bus is silent.").looks == [Look {}]
  })
}

test "names are escaped on the pages" with scenarios {
  with_server(() => {
    path = save(
      `{"name":"<i>","master":{"name":"<i>","channels":[{"name":"<i>","peak":0,"group":"<i>"}]}}`
    )
    for page in [get("/"), get("{path}/headroom")] {
      expect page.body.contains("&lt;i&gt;") and not page.body.contains("<i>")
    }
  })
}
