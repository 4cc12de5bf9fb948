// Reads what a sheet, a page or the JSON says, for tests to compare.
import csv
import html
import json
import server/scenarios { Reply }
import ./styles { Block, Look }

pub fn sheet_cells(download: Reply) -> List<List<Text>> {
  csv.rows(download.body.trim_prefix("\u{feff}"), ',')
}

pub fn sheet_rows(download: Reply) -> List<Text> {
  sheet_cells(download).map(cells => cells.join("|"))
}

// Returns the name that a browser saves the download as.
pub fn file_name(download: Reply) -> Text {
  disposition = download.header("content-disposition")
  encoded = disposition.cut_text("filename*=UTF-8''").1 else return disposition.split('"').list()[1]
  encoded.percent_decode() else panic("the file's name is badly encoded")
}

// Returns the level, the status, the worst set and the clipping sets of each bus in the JSON.
pub fn worst_cases(report: Reply) -> List<Text> {
  json.parse(report.body).at("buses").items().map(bus => {
    ["name", "level", "status", "set", "clips_in"].map(field => "{bus.at(field).json()}").join(" ")
  })
}

// Returns the text of each cell in each row of the page's table.
pub fn page_rows(page: Reply) -> List<Text> {
  table_body = page.body.cut_text("<tbody>").1 else panic("the page has no table")
  rows = table_body.replace("<span class='step'></span>", "..").split_text("</tr>").list()
  rows[..rows.size - 1].map(row => {
    row.replace("<td>", "|")
      .split('<')
      .map(part => (part.cut('>').1 else "").trim())
      .join("")
      .replace("\n", "")
  })
}

// Lists where each of the page's links leads, in order.
pub fn links_of(page: Reply) -> List<Text> {
  var found = List<Text>()
  for token in html.tokens(page.body) {
    if token is :start(tag) and tag.get("href") is some(address) { found.push(address) }
  }

  found
}

// Returns where the page's one link with this text leads.
pub fn link_named(page: Reply, text: Str) -> Text {
  expect page.body.count(">{text}</a>") == 1
  links_of(page)[page.body.cut_text(">{text}</a>").0.count("<a href") - 1]
}

// Returns the one paragraph or row that has this text, with a bar between its cells.
pub fn block_with(page: Reply, text: Str) -> Block {
  found = styles.blocks_of(page.body).filter(block => block.text == text)
  expect found.size == 1
  found[0]
}

pub fn set_items(page: Reply) -> List<Block> {
  styles.blocks_of(page.body).filter(block => block.classes.has("set"))
}

pub const safe_banner = Look { background: :green, border: :green }
pub const clipping_banner = Look { background: :red, border: :red }

pub fn is_all_red(row: Block) -> Bool {
  row.looks.all(look => look.text == :red and look.background == :red) and not row.shows(:green)
}
