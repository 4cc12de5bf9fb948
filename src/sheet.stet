// The table to tape beside the desk, with a row for each bus that's listed.
import csv
import server/http { Response }
import server/sheets
import ./decibels
import ./folding { Depth }
import ./headroom
import ./subject { Subject }

pub fn download(subject: Subject, depth: Depth?) -> Response {
  sheets.download(file_name(subject), of_show(subject, depth))
}

// One set's sheet says so in its file name and in its first heading, so that it can't pass for the
// whole show's, on a disk or on paper.
fn file_name(subject: Subject) -> Text { "{subject.names().join(" - ")} headroom.csv" }

fn first_heading(subject: Subject) -> Text {
  if subject.set_name() is some(name) { "Bus ({name} only)" } else { "Bus" }
}

// A silent bus's numbers are left empty, so that a spreadsheet doesn't take them for zero.
fn number_cell(hundredths: Int?) -> Text { decibels.text(hundredths else return "") }

fn of_show(subject: Subject, depth: Depth?) -> csv.Writer {
  claim never panics except ["deep recursion"]
  claim terminates

  show = subject.show

  // Names are :words, so that a spreadsheet takes none for a formula, a number or a date.
  formats: List<csv.ColumnFormat> = [
    :words,
    :words,
    :general,
    :general,
    :general,
    :general,
    :general,
    :words,
    :words,
  ]
  var sheet = csv.Writer.for_people(',', formats)

  // The last two columns are only for a show that has sets.
  width = if show.sets.is_empty() { 7 } else { 9 }
  headings: List<Text> = [
    first_heading(subject),
    "Feeds into",
    "Trim (dB)",
    "Level (dB)",
    "Clip point (dB)",
    "Headroom (dB)",
    "Status",
    "Set",
    "Clips in",
  ]
  sheet.write_row(headings[..width])
  for line in folding.fold(headroom.table_of(show).rows, depth, show.sets) {
    cells: List<Text> = [
      line.name + line.suffix(),
      line.above.reversed().join(" > "),
      decibels.text(line.trim),
      number_cell(line.level),
      decibels.text(show.clip_point),
      number_cell(line.headroom),
      line.status.label,
      line.set else "",
      line.clips_in.join(", "),
    ]
    sheet.write_row(cells[..width])
  }

  sheet
}
