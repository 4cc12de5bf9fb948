// The HTML of the list of shows, and of each show's bus tree. Every name goes through `direction`.
import markup
import ./decibels
import ./folding { Depth, Line }
import ./headroom { SetReading, Verdict }
import ./levels
import ./direction
import ./rig { Channel }
import ./shows { Listing }
import ./subject { Subject }

const style: Html = embed "style.html"

const set_style: Html = embed "set_style.html"

fn document(title: Str, body: Html, has_sets: Bool = false) -> Html {
  """
    <!doctype html>
    <html lang="en">
    <meta charset="utf-8">
    <meta name="viewport" content="width=device-width, initial-scale=1">
    <title>{title}</title>
    {style}{only_if(has_sets, set_style)}
    {body}
    </html>
    """
}

fn only_if(is_wanted: Bool, piece: Html) -> Html {
  if is_wanted { piece } else { "" }
}

pub fn of_listing(listing: Listing) -> Html {
  var items = List<Html>()
  for show in listing.shows {
    items.push("<li><a href='/shows/{show.id}/headroom'>{direction.isolate(show.name)}</a></li>")
  }

  note: Html = match listing.next {
    some(next) => "<p><a href='/?from={next}'>Older shows</a></p>"
    none if items.is_empty() => "<p>There are no shows here. Save one with POST /shows.</p>"
    none => ""
  }

  document("Shows", "<h1>Shows</h1><ul>{items}</ul>{note}")
}

pub fn of_show(id: Str, subject: Subject, depth: Depth?) -> Html {
  claim never panics except ["deep recursion"]
  claim terminates
  claim before verdict_line(verdict) { headroom.is_verdict_of(verdict, subject.show) }
  claim verdict_line called
  claim before lone_groups_line(groups) { headroom.are_lone_groups_of(groups, subject.show) }
  claim lone_groups_line called
  claim before set_list(_, readings, _) { headroom.are_set_readings_of(readings, subject.show) }

  show = subject.show
  found = headroom.table_of(show)
  verdict = headroom.verdict(found.rows, show)
  has_sets = not show.sets.is_empty()
  var rows = List<Html>()
  for line in folding.fold(found.rows, depth, show.sets) {
    rows.push(bus_row(line, has_sets))
    for channel in line.channels {
      rows.push(channel_row(channel, line.above.size + 1, has_sets))
    }
  }

  chosen = subject.set_name()
  path = "/shows/{id}/headroom"
  way_back =
    only_if(chosen is not none, " · <a href='{address(path, none, depth)}'>The whole show</a>")
  all_buses = only_if(depth is not none, " · <a href='{address(path, chosen, none)}'>All buses</a>")
  set_headings = only_if(has_sets, "<th>Set</th><th>Clips in</th>")
  body: Html = """
    <a href="/">All shows</a>{way_back}{all_buses}
    <h1>{direction.isolate_each(subject.names(), ": ")}</h1>
    {verdict_line(verdict)}
    {lone_groups_line(headroom.lone_groups(show))}{only_if(has_sets, set_list(path, found.sets, depth))}
    <p>Levels are in dB, after each fader or trim. The clip point is {decibels.text(show.clip_point)} dB.
    <a href="{address("{path}.csv", chosen, depth)}">Download the table</a></p>
    <div class="scroll"><table>
    <thead><tr><th>Bus or channel</th><th>Peak</th><th>Fader or trim</th><th>Level</th><th>Headroom</th><th>Status</th>{set_headings}</tr></thead>
    <tbody>{rows}</tbody>
    </table></div>
    """
  document(subject.names().map(name => direction.isolate_in_title(name)).join(": "), body, has_sets)
}

fn address(path: Str, set: Text?, depth: Depth?) -> Text {
  var query = List<Text>()
  if set is some(name) { query.push("set={name.percent_encode()}") }
  if depth is some(deepest) { query.push("depth={deepest}") }
  if query.is_empty() { path } else { "{path}?{query.join("&")}" }
}

fn verdict_line(verdict: Verdict) -> Html {
  match verdict {
    :clips(buses) => {
      count = buses.size.with_noun("bus", "buses")
      "<p class='verdict clips'>{count} will clip: {direction.isolate_each(buses, ", ")}.</p>"
    }
    :safe(least) =>
      "<p class='verdict'>No bus clips. The least headroom is {decibels.text(least)} dB.</p>"
    :silent => "<p class='verdict silent'>Every bus is silent.</p>"
  }
}

fn lone_groups_line(groups: [Text]) -> Html {
  if groups.is_empty() { return "" }
  count = groups.size.with_noun("group has", "groups have")
  "<p class='warning'>{count} only one channel: {direction.isolate_each(groups, ", ")}. Check the spelling.</p>"
}

fn set_list(path: Str, sets: [SetReading], depth: Depth?) -> Html {
  var items = List<Html>()
  for set in sets {
    least = if set.headroom is some(left) { "{decibels.text(left)} dB of headroom, " } else { "" }
    link: Html = "<a href='{address(path, set.name, depth)}'>{direction.isolate(set.name)}</a>"
    reading: Html = "<span>: {least}</span><span class='status'>{set.status.label}</span>"
    items.push("<li class='set {set.status.name}'>{link}{reading}</li>")
  }

  "<ul class='sets'>{items}</ul>"
}

fn bus_row(line: Line, has_sets: Bool) -> Html {
  (worst, clips_in) =
    (direction.isolate(line.set else ""), direction.isolate_each(line.clips_in, ", "))
  set_cells = only_if(has_sets, "<td>{worst}</td><td>{clips_in}</td>")
  """
    <tr class="bus {line.status.name}"><th scope="row">{indent(line.above.size)}{direction.isolate(line.name)}{line.suffix()}</th>
    <td></td><td>{decibels.text(line.trim)}</td><td>{number(line.level)}</td><td>{number(line.headroom)}</td><td>{line.status.label}</td>{set_cells}</tr>
    """
}

fn channel_row(channel: Channel, depth: Int, has_sets: Bool) -> Html {
  set_cells = only_if(has_sets, "<td></td><td></td>")
  notes: Html = match channel.group {
    some(group) => "{only_if(channel.muted, "Muted. ")}Group: {direction.isolate(group)}"
    none => only_if(channel.muted, "Muted")
  }

  """
    <tr class="channel"><th scope="row">{indent(depth)}{direction.isolate(channel.name)}</th>
    <td>{decibels.text(channel.peak)}</td><td>{decibels.text(channel.fader)}</td><td>{number(levels.of_channel(channel))}</td><td></td><td>{notes}</td>{set_cells}</tr>
    """
}

fn indent(depth: Int) -> List<Html> {
  step: Html = "<span class='step'></span>"
  List.filled(depth, step)
}

fn number(hundredths: Int?) -> Text { decibels.text(hundredths else return "–") }
