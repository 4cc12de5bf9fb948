// Which names are one group, and which groups are lone.
import json
import random
import server/scenarios { anonymous }
import ./client { get, save }
import ./levels { bus, channel, top_level }
import ./main { with_server }
import ./readers { sheet_rows }
import ./rig { Name }
import ./samples { gig, master_with }
import ./styles { Look }

fn pair_level(first: Name, second: Name) -> Int? {
  top_level(bus([channel(0, first)], [bus([channel(0, second)])]))
}

test "a group's name is matched whatever its case, or the spaces around it" {
  expect top_level(bus([channel(0, "Flügel"), channel(0, " FLÜGEL ")])) == 602
  expect top_level(bus([channel(0, "Flügel"), channel(0, "Flügel 2")])) == 301
}

// These two are written from NOTES.md, by code point.
fn is_unseen(char: Char) -> Bool {
  Int(char) is 0..=8 | 0xe..=0x1f | 0x7f..=0x84 | 0x86..=0x9f | 0xfff9..=0xfffc
    or unicode.is_default_ignorable(char)
}

fn is_gap(char: Char) -> Bool { char.is_space() or Int(char) == 0x2800 }

test "no blank, invisible character or change of case splits a group" {
  for code in 0..=0x10_ffff {
    char = Char.of(u32(code)) else continue
    if is_gap(char) {
      expect pair_level("a b", "{char}a{char}{char}b{char}") == 602
    }

    if is_unseen(char) {
      expect pair_level("ab c", "{char} a{char}b {char} c") == 602
      expect pair_level("{char}", "{char}") == 602
    }

    if unicode.is_lower(char) { expect pair_level("{char}", unicode.upper("{char}")) == 602 }
    if unicode.is_upper(char) { expect pair_level("{char}", unicode.lower("{char}")) == 602 }
  }
}

test "no other mark, sign or control character is ignored, or taken for a blank" {
  (joined, parted) = (key("ab"), key("a b"))
  for code in 0..=0x10_ffff {
    char = Char.of(u32(code)) else continue
    if unicode.category(char) is :other_letter | :private_use | :unassigned { continue }
    found = key("a{char}b")
    expect (found == joined) == is_unseen(char) and (found == parted) == is_gap(char)
  }
}

// Each item lists the ways to type one word.
const spellings: List<List<Text>> = [
  ["kick", "KICK", "KİCK", "Ki\u{ad}ck", "\u{feff}kick", "kick\u{0}"],
  ["ışık", "Işık", "IŞIK", "IS\u{327}IK"],
  ["flügel", "FLÜGEL", "Flu\u{308}gel"],
  ["flugel", "Flugel\u{200b}"],
  ["1"],
  ["11"],
]

const gaps: List<Text> = [" ", "  ", "\t", "\u{a0}", "\u{3000}", " \u{200b} ", "\u{2800}"]

fn typed(edit rng: random.Rng, words: [Int]) -> Name {
  var name = ""
  for word in words {
    name.add(spellings[word][rng.below(spellings[word].size)])
    name.add(gaps[rng.below(gaps.size)])
  }

  name
}

test "two groups are the same exactly when they have the same words, however they're typed" (
  seed: u64,
) {
  var rng = random.new(seed)
  first = List.filled_by(1 + rng.below(3), _ => rng.below(spellings.size))
  second = List.filled_by(1 + rng.below(3), _ => rng.below(spellings.size))
  expect pair_level(typed(edit rng, first), typed(edit rng, first)) == 602
  expect pair_level(typed(edit rng, first), typed(edit rng, second))
    == if first == second { 602 } else { 301 }
}

// These are blanks, and characters that combine, change places or fold when they stand together.
const sensitive: Str = "eIiıİΣαé \t\u{2800}\u{301}\u{307}\u{323}\u{345}\u{1100}\u{1161}\u{11a8}"

const unseen: Str =
  "\u{0}\u{1b}\u{7f}\u{9f}\u{ad}\u{34f}\u{1160}\u{200b}\u{200d}\u{202e}\u{fe0f}\u{fffc}"

fn one_of(edit rng: random.Rng, chars: Str) -> Char {
  chars.char_list()[rng.below(chars.char_count())]
}

test "an ignored character never parts a name from its group, wherever it's added" (seed: u64) {
  var rng = random.new(seed)
  chars = List.filled_by(1 + rng.below(6), _ => one_of(edit rng, sensitive)) + ['x']
  name = Text.from_chars(chars)
  for at in 0..=chars.size {
    longer = Text.from_chars(chars[..at] + [one_of(edit rng, unseen)] + chars[at..])
    expect pair_level(name, longer) == 602
    expect lone([name, "other", longer]) == ["other"]
  }
}

// Returns a master that has a channel at this peak in each of the groups.
fn mics_in(groups: [Str], peak: Int) -> Text {
  channels = groups.map(group => {
    json.object().put("name", "Mic").put("peak", peak).put("group", group).finish()
  })

  master_with(channels.join(","))
}

// A browser shows the first three pairs alike. The others differ only in case, in Turkish.
test "a group's name can be typed two ways without hiding a bus that clips" with scenarios {
  (first, second) = each(
    ("kick drum", "kick  drum"),
    ("kick drum", "kick\u{a0}drum"),
    ("kick", "kick\u{200b}"),
    ("Işık", "IŞIK"),
    ("ipek", "İPEK"),
  )

  with_server(() => {
    path = save(gig(mics_in([first, second], -500)))
    expect sheet_rows(get("{path}/headroom.csv"))[1] == "Master||0.00|1.02|0.00|-1.02|CLIPS"
    expect get("{path}/headroom").contains("1 bus will clip: Master.")
    expect get("{path}/headroom.json").json_at("lone_groups") == "[]"
  })
}

test "a character that can't be seen doesn't split a group, and is kept as typed" with scenarios {
  (first, second) = each(
    ("kick", "kick\u{0}"),
    ("kick", "ki\u{7f}ck\u{fffc}"),
    ("kick in", "kick\u{2800}in"),
    ("café", "cafe\u{200b}\u{301}"),
    ("café", "cafe\u{1b}\u{34f}\u{301}"),
    ("İ", "I\u{200b}\u{307}"),
  )

  with_server(() => {
    path = save(gig(mics_in([first, second], -500)))
    report = get("{path}/headroom.json")
    expect report.int_at("buses.0.level") == 102 and report.text_at("buses.0.status") == "clips"
    expect report.json_at("lone_groups") == "[]"
    expect get(path).text_at("master.channels.1.group") == second

    doubled = save(gig(mics_in([first, first, second, second], -1_100)))
    expect get("{doubled}/headroom.json").int_at("buses.0.level") == 104
  })
}

test "spellings that can be seen to differ are different groups" with scenarios {
  (first, second) = each(("kick 1", "kick 2"), ("kick\tin", "kickin"), ("Bob's", "Bob’s"))
  with_server(() => {
    report = get("{save(gig(mics_in([first, second], -500)))}/headroom.json")
    expect report.int_at("buses.0.level") == -199
    expect json.parse(report.body).at("lone_groups").decode<List<Text>>() == [first, second]
  })
}

test "two names are lone groups exactly when their channels don't add as one group" (seed: u64) {
  var rng = random.new(seed)
  names: List<Name> = List.filled_by(2, _ => typed(edit rng, [rng.below(spellings.size)]))
  as_typed = names.map(name => "{name}")
  expect lone(as_typed) == if pair_level(names[0], names[1]) == 602 { [] } else { as_typed }
}

const mistyped_kicks = gig(
  master_with(`{"name":"In","peak":-500,"group":"kick"},{"name":"Out","peak":-500,"group":"kik"}`)
)

test "a mistyped group is named in the JSON, and changes no level, status or sheet" with scenarios {
  with_server(() => {
    path = save(mistyped_kicks)
    report = get("{path}/headroom.json")
    expect report.json_at("lone_groups") == `["kick","kik"]`
    expect report.int_at("buses.0.level") == -199 and report.text_at("buses.0.status") == "ok"
    expect sheet_rows(get("{path}/headroom.csv"))[1..] == ["Master||0.00|-1.99|0.00|1.99|OK"]

    expect anonymous().put(path, mistyped_kicks.replace("kik", "Kick ")).status() == 204
    mended = get("{path}/headroom.json")
    expect mended.int_at("buses.0.level") == 102 and mended.json_at("lone_groups") == "[]"
  })
}

test "the page warns of a mistyped group under the verdict, in neither red nor green"
    with scenarios {
  with_server(() => {
    path = save(mistyped_kicks)
    blocks = styles.blocks_of(get("{path}/headroom").body)
    expect blocks[0].text == "No bus clips. The least headroom is 1.99 dB."
    expect blocks[1].text == "2 groups have only one channel: kick, kik. Check the spelling."
    expect blocks[1].looks == [Look { background: :yellow, border: :yellow }]

    expect anonymous().put(path, mistyped_kicks.replace("kik", "Kick ")).status() == 204
    mended = get("{path}/headroom")
    expect mended.contains("1 bus will clip") and not mended.contains("only one channel")
  })
}

test "the warning shows a lone group's name as text, and not as markup" with scenarios {
  with_server(() => {
    page =
      get("{save(gig(master_with(`{"name":"Mic","peak":-500,"group":"<b>kick</b>"}`)))}/headroom")
    expect styles.blocks_of(page.body)[1].text
      == "1 group has only one channel: <b>kick</b>. Check the spelling."
    expect not page.body.contains("<b>")
  })
}

test "a group isn't lone if its other channel is muted, or on another bus" with scenarios {
  with_server(() => {
    path = save(
      gig(
        master_with(
          `{"name":"Left","peak":-500,"group":"keys"}`,
          `,"buses":[{"name":"Band","channels":[{"name":"Right","peak":0,"group":"KEYS","muted":true}]}]`,
        )
      )
    )

    report = get("{path}/headroom.json")
    expect report.int_at("buses.0.level") == -500 and report.text_at("buses.1.status") == "silent"
    expect report.json_at("lone_groups") == "[]"
  })
}

test "a set that mutes one of a pair doesn't make its group lone" with scenarios {
  with_server(() => {
    kicks = `{"name":"In","peak":-500,"group":"kick"},{"name":"Out","peak":-500,"group":"kick"}`
    solo = `{"name":"Solo","channels":[{"name":"Out","muted":true}]}`
    path = save(gig(master_with(kicks), [solo, `{"name":"Same","channels":[{"name":"In"}]}`]))

    one = get("{path}/headroom.json?set=Solo")
    expect one.int_at("buses.0.level") == -500 and one.json_at("lone_groups") == "[]"

    both = get("{path}/headroom.json?set=Same")
    expect both.int_at("buses.0.level") == 102 and both.text_at("buses.0.status") == "clips"
  })
}

test "lone groups are named as typed and in the page's order, even if they're muted"
    with scenarios {
  with_server(() => {
    path = save(
      gig(
        master_with(
          `{"name":"Vocal","peak":-900},{"name":"Mic","peak":-900,"group":"Zither"}`,
          `,"buses":[{"name":"Drums","channels":[{"name":"Mic","peak":0,"group":"Bell","muted":true}]}]`,
        )
      )
    )

    expect get("{path}/headroom.json").json_at("lone_groups") == `["Zither","Bell"]`
  })
}
