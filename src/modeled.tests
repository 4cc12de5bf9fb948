// Compares a report that the server sent with what model.tests says of the show.
import json
import server/scenarios { Reply }
import ./model
import ./readers { clipping_banner, is_all_red, page_rows, safe_banner, set_items, sheet_rows }
import ./rig { Show }
import ./styles

fn in_decibels(hundredths: Int?, if_silent: Str = "") -> Text {
  (F64(hundredths else return if_silent) / 100.0).to_fixed(2)
}

// A line of a short table may be known to clip, though its own bus has headroom.
fn label_of(headroom: Int?, is_known_to_clip: Bool = false) -> Str {
  if (headroom else return "Silent") <= 0 or is_known_to_clip { "CLIPS" } else { "OK" }
}

pub fn expect_json_as_modeled(report: Reply, show: Show, lines: [model.Line]) {
  expect report.int_at("clip_point") == show.clip_point
  expect report.json_at("lone_groups") == json.encode(model.lone_groups(show))
  expect json.parse(report.body).at("buses").items().map(bus => "{bus.json()}")
    == lines.map(line => {
      json.object()
        .put("name", line.bus.name)
        .put("above", line.feeds_into.reversed())
        .put("level", line.level)
        .put("headroom", line.headroom)
        .put("status", label_of(line.headroom, line.clips).lower_ascii())
        .put("set", line.set)
        .put("clips_in", line.clips_in)
        .finish()
    })

  expect json.parse(report.body).at("sets").items().map(set => "{set.json()}")
    == show.sets.map(set => {
      least = model.least_headroom(show, set)
      json.object()
        .put("name", set.name)
        .put("headroom", least)
        .put("status", label_of(least).lower_ascii())
        .finish()
    })
}

fn set_cells(show: Show, line: model.Line) -> Text {
  if show.sets.is_empty() { "" } else { "|{line.set else ""}|{line.clips_in.join(", ")}" }
}

pub fn expect_sheet_as_modeled(download: Reply, show: Show, lines: [model.Line]) {
  expect sheet_rows(download)[1..] == lines.map(line => {
    "{line.bus.name}|{line.feeds_into.join(" > ")}|{in_decibels(line.bus.trim)}|"
      + "{in_decibels(line.level)}|{in_decibels(show.clip_point)}|{in_decibels(line.headroom)}|"
      + label_of(line.headroom, line.clips)
      + set_cells(show, line)
  })
}

fn modeled_page_rows(show: Show, line: model.Line) -> List<Text> {
  indent = "..".repeat(line.feeds_into.size)
  bus_row = "{indent}{line.bus.name}||{in_decibels(line.bus.trim)}|{in_decibels(line.level, "–")}|"
    + "{in_decibels(line.headroom, "–")}|{label_of(line.headroom, line.clips)}{set_cells(show, line)}"
  [bus_row] + line.bus.channels.map(channel => {
    level = if channel.muted { "–" } else { in_decibels(channel.peak + channel.fader) }
    note = match channel.group {
      some(group) => if channel.muted { "Muted. Group: {group}" } else { "Group: {group}" }
      none => if channel.muted { "Muted" } else { "" }
    }

    "{indent}..{channel.name}|{in_decibels(channel.peak)}|{in_decibels(channel.fader)}|{level}||{note}"
      + if show.sets.is_empty() { "" } else { "||" }
  })
}

fn modeled_verdict(lines: [model.Line]) -> Text {
  least = lines.filter_map(line => line.headroom).min()
    else return "<p class='verdict silent'>Every bus is silent.</p>"
  if least > 0 {
    return "<p class='verdict'>No bus clips. The least headroom is {in_decibels(least)} dB.</p>"
  }

  names = lines.filter(line => line.clips).map(line => "{line.bus.name}")
  count = if names.size == 1 { "1 bus" } else { "{names.size} buses" }
  "<p class='verdict clips'>{count} will clip: {names.join(", ")}.</p>"
}

fn modeled_warning(names: [Text]) -> Text {
  if names.is_empty() { return "" }
  count = if names.size == 1 { "1 group has" } else { "{names.size} groups have" }
  "<p class='warning'>{count} only one channel: {names.join(", ")}. Check the spelling.</p>"
}

pub fn expect_page_as_modeled(page: Reply, show: Show, lines: [model.Line]) {
  verdict = modeled_verdict(model.lines(show))
  warning = modeled_warning(model.lone_groups(show))
  next = if show.sets.is_empty() { "\n<p>Levels are in dB" } else { "<ul class='sets'>" }
  expect page.body.contains("{verdict}\n{warning}{next}")
  expect page.body.count("class='verdict") == 1 and page.body.contains(verdict)
  expect page.contains("The clip point is {in_decibels(show.clip_point)} dB.")
  expect page_rows(page) == lines.flat_map(line => modeled_page_rows(show, line))

  // A row's class gives it its color.
  classes = page.body.split_text(`<tr class="bus `).map(row => "{row.cut('"').0}")
  expect classes[1..] == lines.map(line => label_of(line.headroom, line.clips).lower_ascii())
}

pub fn expect_colors_as_modeled(page: Reply, lines: [model.Line]) {
  blocks = styles.blocks_of(page.body)
  banner = blocks[0]
  expect (banner.looks == [clipping_banner]) == lines.any(line => line.clips)
  expect (banner.looks == [safe_banner]) == banner.text.starts_with("No bus clips.")

  rows = blocks.filter(block => block.classes.has("bus"))
  expect rows.size == lines.size
  for at, line in lines {
    expect if line.clips { is_all_red(rows[at]) } else { not rows[at].shows(:red) }
    expect rows[at].shows(:green) == (label_of(line.headroom, line.clips) == "OK")
  }
}

pub fn expect_set_list_as_modeled(page: Reply, show: Show) {
  items = set_items(page)
  expect items.size == show.sets.size
  for at, set in show.sets {
    least = model.least_headroom(show, set)
    headroom = if least is none { "" } else { "{in_decibels(least)} dB of headroom, " }
    label = label_of(least)
    expect items[at].text == "{set.name}|: {headroom}|{label}"
    expect if label == "CLIPS" { is_all_red(items[at]) } else { not items[at].shows(:red) }
    expect items[at].shows(:green) == (label == "OK")
  }
}
