// The table to tape beside the desk, with a row for each bus that's listed.
import csv
import server/http { Response }
import server/sheets
import ./decibels
import ./folding { Depth, Line }
import ./headroom
import ./subject { Subject }

// The columns, in order. Names are :words, so that a spreadsheet takes none for a formula, a number
// or a date.
table Column | title: Str        | format: csv.ColumnFormat | needs_sets: Bool {
  bus        | "Bus"             | :words                   | false
  feeds_into | "Feeds into"      | :words                   | false
  trim       | "Trim (dB)"       | :general                 | false
  level      | "Level (dB)"      | :general                 | false
  clip_point | "Clip point (dB)" | :general                 | false
  headroom   | "Headroom (dB)"   | :general                 | false
  status     | "Status"          | :general                 | false
  set        | "Set"             | :words                   | true
  clips_in   | "Clips in"        | :words                   | true
}

pub fn download(subject: Subject, depth: Depth?) -> Response {
  sheets.download(file_name(subject), of_show(subject, depth))
}

// One set's sheet says so in its file name and in its first heading, so that it can't pass for the
// whole show's, on a disk or on paper.
fn file_name(subject: Subject) -> Text { "{subject.names().join(" - ")} headroom.csv" }

fn heading(column: Column, subject: Subject) -> Text {
  if column is :bus and subject.set_name() is some(name) { return "{column.title} ({name} only)" }
  column.title
}

fn of_show(subject: Subject, depth: Depth?) -> csv.Writer {
  claim never panics except ["deep recursion"]
  claim terminates

  show = subject.show
  columns = Column.all.filter(column => show.has_sets() or not column.needs_sets)
  var sheet = csv.Writer.for_people(',', columns.map(column => column.format))
  sheet.write_row(columns.map(column => heading(column, subject)))
  for line in folding.fold(headroom.table_of(show).rows, depth, show.sets) {
    sheet.write_row(columns.map(column => cell(column, line, show.clip_point)))
  }

  sheet
}

fn cell(column: Column, line: Line, clip_point: Int) -> Text {
  match column {
    :bus => line.name + line.suffix()
    :feeds_into => line.above.reversed().join(" > ")
    :trim => decibels.text(line.trim)
    :level => number_cell(line.level)
    :clip_point => decibels.text(clip_point)
    :headroom => number_cell(line.headroom)
    :status => line.status.label
    :set => line.set else ""
    :clips_in => line.clips_in.join(", ")
  }
}

// A silent bus's numbers are left empty, so that a spreadsheet doesn't take them for zero.
fn number_cell(hundredths: Int?) -> Text { decibels.text(hundredths else return "") }
