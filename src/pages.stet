// The HTML of the list of shows, and of each show's bus tree. Every name goes through `direction`.
import markup
import ./decibels
import ./direction
import ./folding { Depth }
import ./headroom { SetReading, Verdict }
import ./page_table
import ./shows { Listing }
import ./subject { Subject }

// Both of these pick some of the table's columns by their places, as page_table.stet explains.
const style: Html = embed "style.html"
const set_style: Html = embed "set_style.html"

fn document(title: Str, body: Html, more_style: Html = "") -> Html {
  """
    <!doctype html>
    <html lang="en">
    <meta charset="utf-8">
    <meta name="viewport" content="width=device-width, initial-scale=1">
    <title>{title}</title>
    {style}{more_style}
    {body}
    </html>
    """
}

fn only_if(is_wanted: Bool, piece: Html) -> Html {
  if is_wanted { piece } else { "" }
}

pub fn of_listing(listing: Listing) -> Html {
  var items = List<Html>()
  for show in listing.shows {
    items.push("<li><a href='/shows/{show.id}/headroom'>{direction.isolate(show.name)}</a></li>")
  }

  note: Html = match listing.next {
    some(next) => "<p><a href='/?from={next}'>Older shows</a></p>"
    none if items.is_empty() => "<p>There are no shows here. Save one with POST /shows.</p>"
    none => ""
  }

  document("Shows", "<h1>Shows</h1><ul>{items}</ul>{note}")
}

pub fn of_show(id: Str, subject: Subject, depth: Depth?) -> Html {
  claim never panics except ["deep recursion"]
  claim terminates
  claim before verdict_line(verdict) { headroom.is_verdict_of(verdict, subject.show) }
  claim verdict_line called
  claim before lone_groups_line(groups) { headroom.are_lone_groups_of(groups, subject.show) }
  claim lone_groups_line called
  claim before set_list(_, readings) { headroom.are_set_readings_of(readings, subject.show) }

  show = subject.show
  found = headroom.table_of(show)
  verdict = headroom.verdict(found.rows, show)
  view = View { id, set: subject.set_name(), depth }
  body: Html = """
    {navigation(view)}
    <h1>{direction.isolate_each(subject.names(), ": ")}</h1>
    {verdict_line(verdict)}
    {lone_groups_line(headroom.lone_groups(show))}{set_list(view, found.sets)}
    {table_note(view, show.clip_point)}
    {page_table.of_lines(folding.fold(found.rows, depth, show.sets), show)}
    """
  document(title_of(subject), body, only_if(show.has_sets(), set_style))
}

fn title_of(subject: Subject) -> Text {
  subject.names().map(name => direction.isolate_in_title(name)).join(": ")
}

// What a link to a show's page or sheet asks for. Each link keeps whatever it isn't there to
// change.
data View { id: Text, set: Text?, depth: Depth? }

fn View.page_address(self) -> Text { "/shows/{@id}/headroom{@query()}" }
fn View.sheet_address(self) -> Text { "/shows/{@id}/headroom.csv{@query()}" }

fn View.query(self) -> Text {
  var parameters = List<Text>()
  if @set is some(name) { parameters.push("set={name.percent_encode()}") }
  if @depth is some(deepest) { parameters.push("depth={deepest}") }
  if parameters.is_empty() { "" } else { "?{parameters.join("&")}" }
}

fn link(view: View, text: Html) -> Html { "<a href='{view.page_address()}'>{text}</a>" }

fn navigation(view: View) -> Html {
  var links: Html = "<a href=\"/\">All shows</a>"
  if view.set is not none {
    links.add(" · {link(View { ..view, set: none }, "The whole show")}")
  }

  if view.depth is not none {
    links.add(" · {link(View { ..view, depth: none }, "All buses")}")
  }

  links
}

fn table_note(view: View, clip_point: Int) -> Html {
  """
    <p>Levels are in dB, after each fader or trim. The clip point is {decibels.text(clip_point)} dB.
    <a href="{view.sheet_address()}">Download the table</a></p>
    """
}

fn verdict_line(verdict: Verdict) -> Html {
  match verdict {
    :clips(buses) => {
      count = buses.size.with_noun("bus", "buses")
      "<p class='verdict clips'>{count} will clip: {direction.isolate_each(buses, ", ")}.</p>"
    }
    :safe(least) =>
      "<p class='verdict'>No bus clips. The least headroom is {decibels.text(least)} dB.</p>"
    :silent => "<p class='verdict silent'>Every bus is silent.</p>"
  }
}

fn lone_groups_line(groups: [Text]) -> Html {
  if groups.is_empty() { return "" }
  count = groups.size.with_noun("group has", "groups have")
  "<p class='warning'>{count} only one channel: {direction.isolate_each(groups, ", ")}. Check the spelling.</p>"
}

fn set_list(view: View, sets: [SetReading]) -> Html {
  if sets.is_empty() { return "" }
  var items = List<Html>()
  for set in sets {
    least = if set.headroom is some(left) { "{decibels.text(left)} dB of headroom, " } else { "" }
    name = link(View { ..view, set: set.name }, direction.isolate(set.name))
    reading: Html = "<span>: {least}</span><span class='status'>{set.status.label}</span>"
    items.push("<li class='set {set.status.name}'>{name}{reading}</li>")
  }

  "<ul class='sets'>{items}</ul>"
}
