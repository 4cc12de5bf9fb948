import random
import unicode
import ./model
import ./rig { Name, Setting }

fn channel(peak: Setting, group: Name? = none) -> Channel { Channel { name: "Mic", peak, group } }

fn bus(take channels: List<Channel>, take buses: List<Bus> = [], trim: Setting = 0) -> Bus {
  Bus { name: "Bus", trim, channels, buses }
}

fn top_level(tree: Bus) -> Int? { of_bus(tree, Keys()).level }

test "a fader and each trim above it are added to a peak" {
  vocal = Channel { name: "Vocal", peak: -1_000, fader: 250 }
  expect top_level(bus([], [bus([vocal], trim: -100)], trim: 30)) == -820
}

test "a group stays correlated when its channels go through different buses" {
  (dry, crushed) = (bus([channel(0, "kick")]), bus([channel(-600, "kick")], trim: 600))
  expect top_level(bus([], [dry, crushed])) == 602
  expect top_level(bus([channel(0, "kick")], [bus([], [crushed])])) == 602
  expect top_level(bus([], [dry, bus([channel(0)])])) == 301
}

test "a group's name is matched whatever its case, or the spaces around it" {
  expect top_level(bus([channel(0, "Flügel"), channel(0, " FLÜGEL ")])) == 602
  expect top_level(bus([channel(0, "Flügel"), channel(0, "Flügel 2")])) == 301
}

fn pair_level(first: Name, second: Name) -> Int? {
  top_level(bus([channel(0, first)], [bus([channel(0, second)])]))
}

// These two are written from NOTES.md, by code point.
fn is_unseen(char: Char) -> Bool {
  Int(char) is 0..=8 | 0xe..=0x1f | 0x7f..=0x84 | 0x86..=0x9f | 0xfff9..=0xfffc
    or unicode.is_default_ignorable(char)
}

fn is_gap(char: Char) -> Bool { char.is_space() or Int(char) == 0x2800 }

test "no blank, invisible character or change of case splits a group" {
  for code in 0..=0x10_ffff {
    char = Char.of(u32(code)) else continue
    if is_gap(char) {
      expect pair_level("a b", "{char}a{char}{char}b{char}") == 602
    }

    if is_unseen(char) {
      expect pair_level("ab c", "{char} a{char}b {char} c") == 602
      expect pair_level("{char}", "{char}") == 602
    }

    if unicode.is_lower(char) { expect pair_level("{char}", unicode.upper("{char}")) == 602 }
    if unicode.is_upper(char) { expect pair_level("{char}", unicode.lower("{char}")) == 602 }
  }
}

test "no other mark, sign or control character is ignored, or taken for a blank" {
  (joined, parted) = (groups.key("ab"), groups.key("a b"))
  for code in 0..=0x10_ffff {
    char = Char.of(u32(code)) else continue
    if unicode.category(char) is :other_letter | :private_use | :unassigned { continue }
    key = groups.key("a{char}b")
    expect (key == joined) == is_unseen(char) and (key == parted) == is_gap(char)
  }
}

// Each item lists the ways to type one word.
const spellings: List<List<Text>> = [
  ["kick", "KICK", "KİCK", "Ki\u{ad}ck", "\u{feff}kick", "kick\u{0}"],
  ["ışık", "Işık", "IŞIK", "IS\u{327}IK"],
  ["flügel", "FLÜGEL", "Flu\u{308}gel"],
  ["flugel", "Flugel\u{200b}"],
  ["1"],
  ["11"],
]

const gaps: List<Text> = [" ", "  ", "\t", "\u{a0}", "\u{3000}", " \u{200b} ", "\u{2800}"]

fn typed(edit rng: random.Rng, words: [Int]) -> Name {
  var name = ""
  for word in words {
    name.add(spellings[word][rng.below(spellings[word].size)])
    name.add(gaps[rng.below(gaps.size)])
  }

  name
}

test "two groups are the same exactly when they have the same words, however they're typed" (
  seed: u64,
) {
  var rng = random.new(seed)
  first = List.filled_by(1 + rng.below(3), _ => rng.below(spellings.size))
  second = List.filled_by(1 + rng.below(3), _ => rng.below(spellings.size))
  expect pair_level(typed(edit rng, first), typed(edit rng, first)) == 602
  expect pair_level(typed(edit rng, first), typed(edit rng, second))
    == if first == second { 602 } else { 301 }
}

test "two names are lone groups exactly when their channels don't add as one group" (seed: u64) {
  var rng = random.new(seed)
  names: List<Name> = List.filled_by(2, _ => typed(edit rng, [rng.below(spellings.size)]))
  as_typed = names.map(name => "{name}")
  expect groups.lone(as_typed) == if pair_level(names[0], names[1]) == 602 { [] } else { as_typed }
}

// These are blanks, and characters that combine, change places or fold when they stand together.
const sensitive: Str = "eIiıİΣαé \t\u{2800}\u{301}\u{307}\u{323}\u{345}\u{1100}\u{1161}\u{11a8}"

const unseen: Str =
  "\u{0}\u{1b}\u{7f}\u{9f}\u{ad}\u{34f}\u{1160}\u{200b}\u{200d}\u{202e}\u{fe0f}\u{fffc}"

fn one_of(edit rng: random.Rng, chars: Str) -> Char {
  chars.char_list()[rng.below(chars.char_count())]
}

test "an ignored character never parts a name from its group, wherever it's added" (seed: u64) {
  var rng = random.new(seed)
  chars = List.filled_by(1 + rng.below(6), _ => one_of(edit rng, sensitive)) + ['x']
  name = Text.from_chars(chars)
  for at in 0..=chars.size {
    longer = Text.from_chars(chars[..at] + [one_of(edit rng, unseen)] + chars[at..])
    expect pair_level(name, longer) == 602
    expect groups.lone([name, "other", longer]) == ["other"]
  }
}

test "a bus with nothing unmuted is silent, whatever its trim" {
  silent = bus([Channel { ..channel(0, "kick"), muted: true }], [bus([])], trim: 20_000)
  expect top_level(silent) is none
  expect top_level(bus([channel(-900, "kick")], [silent])) == -900
}

test "rounding doesn't build up through the tree" {
  // Each channel adds 0.0043 dB, so rounding at every bus would leave the level at 0.
  var tree = bus([channel(0)])
  for _ in 0..15 { tree = bus([channel(-3_000)], [tree]) }
  expect top_level(tree) == 6
}

fn expect_levels_as_modeled(found: Levels, tree: Bus) {
  match model.level(tree) {
    some(exact) => expect (F64(try found.level) - exact).abs() <= 0.500_001
    none => expect found.level is none
  }

  for at, inner in tree.buses { expect_levels_as_modeled(found.inner[at], inner) }
}

fn expect_as_modeled(tree: Bus) { expect_levels_as_modeled(of_bus(tree, Keys()), tree) }

test "every bus is the model's level, to the nearest hundredth" (seed: u64) {
  var rng = random.new(seed)
  for spread in [0, 3, 600, 20_000] { expect_as_modeled(model.random_bus(edit rng, 3, spread)) }
}

test "the most channels that a show can have are the model's level too" (seed: u64) {
  var rng = random.new(seed)
  group_count = each(1, 40, 4_000)
  channels = List.filled_by(4_000, _ => {
    channel(
      -rng.below(3_000),
      if rng.below(4) > 0 { "group {rng.below(group_count)}" } else { none },
    )
  })

  expect_as_modeled(bus(channels[..1_000], [bus(channels[1_000..], trim: 150)]))
}
