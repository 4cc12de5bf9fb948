// No name moves the text around it on a page. layout.tests works out what a browser would show.
import json
import random
import server/scenarios { anonymous }
import ./client { get, holds, save }
import ./layout
import ./main { with_server }
import ./readers { file_name, links_of, sheet_cells }
import ./samples { gig, master_with }

// The first name is Hebrew, so from left to right its last letter comes first.
test "a set's name doesn't scramble its headroom, and still leads to its page" with scenarios {
  (name, peak, line) = each(
    ("\u{5e8}\u{5d5}\u{5e7}", 102, "\u{5e7}\u{5d5}\u{5e8}: -1.02 dB of headroom, CLIPS"),
    ("Rock\u{202e}", -1_205, "Rock: 12.05 dB of headroom, OK"),
    ("Rock\u{2069}\u{202e}", -1_205, "Rock: 12.05 dB of headroom, OK"),
  )

  with_server(() => {
    master = master_with("\{\"name\":\"Vocal\",\"peak\":{peak}}")
    page = get("{save(gig(master, [json.object().put("name", name).finish()]))}/headroom")
    expect layout.lines_of(page.body)[4] == line

    own = get(links_of(page)[1])
    expect own.status() == 200 and own.contains("The whole show")
    expect layout.lines_of(own.body).has(line)
  })
}

test "a bus's name doesn't reverse the rest of the verdict" with scenarios {
  with_server(() => {
    buses = `[{"name":"Drums\u202e","channels":[{"name":"Kick","peak":100}]},`
      + `{"name":"Keys","channels":[{"name":"Synth","peak":100}]}]`
    page = get("{save(gig(master_with("", `,"trim":-2000,"buses":` + buses)))}/headroom")
    expect layout.lines_of(page.body)[3] == "2 buses will clip: Drums, Keys."
  })
}

test "the sheet and the JSON keep a character that steers direction, and a file's name doesn't"
    with scenarios {
  with_server(() => {
    drums = `,"trim":-2000,"buses":[{"name":"Drums\u202e","buses":[`
      + `{"name":"Kick","channels":[{"name":"Mic","peak":100}]}]}]`
    report = "{save(gig(master_with("", drums), [`{"name":"Rock\u202e"}`]))}/headroom"

    sheet = get("{report}.csv?set=Rock%E2%80%AE&depth=2")
    expect file_name(sheet) == "Gig - Rock_ headroom.csv"
    expect sheet_cells(sheet).map(row => row[0])
      == ["Bus (Rock\u{202e} only)", "Master", "Drums\u{202e} (+1)"]
    expect get("{report}.json").text_at("buses.1.name") == "Drums\u{202e}"
    expect get(report).body.contains(">2 buses will clip: Drums, Kick.<")
  })
}

// Every kind of name is in every place where a page can show one. The names are $a to $k.
const every_name = """
  \{"name": "$a",
   "master": \{"name": "$b", "buses": [
     \{"name": "$c", "buses": [
       \{"name": "$d", "channels": [\{"name": "$e", "peak": 102, "group": "$f"}]}]},
     \{"name": "$g", "channels": [\{"name": "$h", "peak": -500, "group": "$i", "muted": true}]}]},
   "sets": [\{"name": "$j"}, \{"name": "$k", "channels": [\{"name": "$h", "muted": false}]}]}
  """

// These are Latin, Hebrew and Arabic letters, digits, punctuation, and marks that act as letters.
const shown_chars: Str =
  "aé\u{5d0}\u{5d1}\u{627}\u{628}12\u{661}\u{662} .,:-+()<\u{200e}\u{200f}\u{61c}"

const steering_chars: Str =
  "\u{202a}\u{202b}\u{202c}\u{202d}\u{202e}\u{2066}\u{2067}\u{2068}\u{2069}"

const separator_chars: Str = "\t\n\u{b}\r\u{1c}\u{1d}\u{1e}\u{1f}\u{85}\u{2029}"

// Returns a name as it's typed, and as it reads by itself. The number keeps it apart from others.
fn unruly_name(edit rng: random.Rng, number: Int) -> (Text, Text) {
  var typed = "", read = ""
  (before, after) = (rng.below(4), rng.below(4))
  for at in 0..before + after + 1 {
    if at == before {
      typed.add("#{number}#")
      read.add("#{number}#")
      continue
    }

    pool = [shown_chars, shown_chars, shown_chars, steering_chars, separator_chars][rng.below(5)]
    char = pool.char_list()[rng.below(pool.char_count())]
    typed.push_char(char)
    if pool != steering_chars {
      read.push_char(if pool == separator_chars { ' ' } else { char })
    }
  }

  (typed, layout.alone(read))
}

// Lays out the list of shows, and the show's page and this set's, both full and short.
fn lines_of_pages(path: Str, set: Str) -> List<Text> {
  own = "set={set.percent_encode()}"
  reports = ["", "depth=2", own, "{own}&depth=1"].map(query => "{path}/headroom?{query}")
  (["/"] + reports).flat_map(address => layout.lines_of(get(address).body))
}

test "whatever the names, each reads as it does alone, and all else on a page keeps its place" (
  seed: u64,
) with scenarios {
  with_server(() => {
    var rng = random.new(seed)
    path = save(every_name)
    plain_lines = lines_of_pages(path, "$k")
    for _ in 0..5 {
      var show = "{every_name}", expected = copy plain_lines
      for number, letter in "abcdefghijk".char_list() {
        (typed, read) = unruly_name(edit rng, number)
        show = show.replace("\"${letter}\"", json.quote(typed))
        expected = expected.map(line => line.replace("${letter}", read))
      }

      expect anonymous().put(path, show).status() == 204 and holds(path, show)
      expect lines_of_pages(path, get(path).text_at("sets.1.name")) == expected
    }
  })
}
