// The table on a show's page, with a row for each listed bus and for each of its channels.
import markup
import ./decibels
import ./direction
import ./folding { Line }
import ./levels
import ./rig { Channel, Show }

// The columns that follow the one of names, in order. The style sheets pick some by their places:
// style.html takes the last for `status`, and set_style.html takes the 6th to the 8th for `status`,
// `set` and `clips_in`. So if one of those moves, change them too. A style can't be interpolated.
table Column | title: Str      | needs_sets: Bool {
  peak       | "Peak"          | false
  gain       | "Fader or trim" | false
  level      | "Level"         | false
  headroom   | "Headroom"      | false
  status     | "Status"        | false
  set        | "Set"           | true
  clips_in   | "Clips in"      | true
}

pub fn of_lines(lines: [Line], show: Show) -> Html {
  columns = Column.all.filter(column => show.has_sets() or not column.needs_sets)
  headings: List<Html> = columns.map(column => "<th>{column.title}</th>")
  var rows: Html = ""
  for line in lines {
    add_bus_row(edit rows, line, columns)
    steps = indent(line.above.size + 1)
    for channel in line.channels { add_channel_row(edit rows, channel, steps, columns) }
  }

  """
    <div class="scroll"><table>
    <thead><tr><th>Bus or channel</th>{headings}</tr></thead>
    <tbody>{rows}</tbody>
    </table></div>
    """
}

fn add_bus_row(edit rows: Html, line: Line, columns: [Column]) {
  name = direction.isolate(line.name)
  rows.add(
    "<tr class=\"bus {line.status.name}\"><th scope=\"row\">{indent(line.above.size)}{name}{line.suffix()}</th>\n"
  )

  for column in columns { rows.add(bus_cell(column, line)) }
  rows.add("</tr>")
}

fn bus_cell(column: Column, line: Line) -> Html {
  match column {
    :peak => "<td></td>"
    :gain => number_cell(line.trim)
    :level => number_cell(line.level)
    :headroom => number_cell(line.headroom)
    :status => "<td>{line.status.label}</td>"
    :set => "<td>{direction.isolate(line.set else "")}</td>"
    :clips_in => "<td>{direction.isolate_each(line.clips_in, ", ")}</td>"
  }
}

fn add_channel_row(edit rows: Html, channel: Channel, steps: Html, columns: [Column]) {
  name = direction.isolate(channel.name)
  rows.add("<tr class=\"channel\"><th scope=\"row\">{steps}{name}</th>\n")
  for column in columns { rows.add(channel_cell(column, channel)) }
  rows.add("</tr>")
}

fn channel_cell(column: Column, channel: Channel) -> Html {
  match column {
    :peak => number_cell(channel.peak)
    :gain => number_cell(channel.fader)
    :level => number_cell(levels.of_channel(channel))
    :status => notes_cell(channel)
    :headroom | :set | :clips_in => "<td></td>"
  }
}

fn notes_cell(channel: Channel) -> Html {
  match channel.group {
    some(group) if channel.muted => "<td>Muted. Group: {direction.isolate(group)}</td>"
    some(group) => "<td>Group: {direction.isolate(group)}</td>"
    none if channel.muted => "<td>Muted</td>"
    none => "<td></td>"
  }
}

fn number_cell(hundredths: Int?) -> Html {
  "<td>{decibels.text(hundredths else return "<td>–</td>")}</td>"
}

fn indent(depth: Int) -> Html {
  var steps: Html = ""
  for _ in 0..depth { steps.add("<span class='step'></span>") }
  steps
}
