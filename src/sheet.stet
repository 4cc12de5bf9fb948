// The table to tape beside the desk, with a row for each bus.
import csv
import ./decibels
import ./headroom
import ./rig { Show }

// A silent bus's numbers are left empty, so that a spreadsheet doesn't take them for zero.
fn number_cell(hundredths: Int?) -> Text { decibels.text(hundredths else return "") }

pub fn of_show(show: Show) -> csv.Writer {
  claim never panics except ["deep recursion"]
  claim terminates

  var sheet = csv.Writer.for_people(',', [:words, :words])
  sheet.write_row([
    "Bus", "Feeds into", "Trim (dB)", "Level (dB)", "Clip point (dB)", "Headroom (dB)", "Status",
  ])
  for row in headroom.table_of(show).rows {
    sheet.write_row([
      row.name,
      row.above.reversed().join(" > "),
      decibels.text(row.trim),
      number_cell(row.reading.level),
      decibels.text(show.clip_point),
      number_cell(row.reading.headroom),
      row.reading.status.label,
    ])
  }

  sheet
}
