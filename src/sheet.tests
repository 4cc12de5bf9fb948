// The sheet's rows, and the guard on the names in it.
import server/scenarios
import ./client { get, save }
import ./main { with_server }
import ./readers { sheet_rows }
import ./samples { festival, gig, gig_rig, rock }

test "the sheet has a row for each bus, in decibels" with scenarios {
  with_server(() => {
    download = get("{save(festival)}/headroom.csv")
    expect download.header("content-type") == "text/csv; charset=utf-8"
    expect download.header("content-disposition").contains("Main stage headroom.csv")
    expect sheet_rows(download) == [
      "Bus|Feeds into|Trim (dB)|Level (dB)|Clip point (dB)|Headroom (dB)|Status",
      "Master||-3.00|-1.19|0.00|1.19|OK",
      "Drums|Master|0.00|1.02|0.00|-1.02|CLIPS",
      "Talkback|Master|0.00||0.00||Silent",
    ]

    expect get("/shows/unknown/headroom.csv").status() == 404
  })
}

test "a name can't run as a formula in the sheet, or add a header to the download" with scenarios {
  with_server(() => {
    path = save(`{"name":"AC/DC \"live\"\r\nx-odd: é","master":{"name":"=1+1"}}`)
    download = get("{path}/headroom.csv")
    expect download.status() == 200 and not download.contains("\nx-odd")
    expect sheet_rows(download)[1].starts_with("'=1+1|")
  })
}

test "a set's name is guarded in the sheet, as a bus's is" with scenarios {
  name = each("+44 & <Co>", "=1+1", "@home", "-5", "1975-01-02")
  with_server(() => {
    show = gig(gig_rig.replace("Drums", name), [rock.replace("Rock", name)])
    expect sheet_rows(get("{save(show)}/headroom.csv"))[2]
      == "'{name}|Master|0.00|2.08|0.00|-2.08|CLIPS|'{name}|'{name}"
  })
}
