// Decides which group names are the same. Splitting a group by mistake makes a bus read too low,
// and joining two only makes it read high, so this leans toward joining.
import codec
import sha256
import unicode

// Returns a key that ignores case, the width of the blanks between words, and invisible characters.
pub fn key(name: Str) -> Text {
  // An empty key would mean that the channel has no group.
  claim not result.is_empty()

  // These go first, since one of them would keep a letter from joining its accent.
  key_of_visible(name.char_list().filter(char => not is_ignored(char)))
}

// U+FFF9 to U+FFFC mark annotations and embedded objects in text that's pasted from a document.
fn is_ignored(char: Char) -> Bool {
  unicode.is_default_ignorable(char)
    or (unicode.category(char) is :control and not char.is_space())
    or char is '\u{fff9}'..='\u{fffc}'
}

// This is apart from `key` for the sake of `ignored_characters_change_no_key`. The prover can't see
// into these steps, but it can see that two names give this function the same characters.
fn key_of_visible(chars: [Char]) -> Text {
  claim not result.is_empty()

  // Braille's blank looks like a space, though Unicode counts it as a symbol.
  spaced = Text.from_chars(chars).replace("\u{2800}", " ")

  // In Turkish, I is the capital of ı, and İ is that of i. So all four have to match.
  folded = unicode.name_key(spaced).replace("ı", "i").replace("i\u{307}", "i")
  words = unicode.words(folded).join(" ")

  // The words can take 960 bytes, and each bus in each set copies and compares its channels' keys.
  "#" + codec.base64(sha256.sha256(words))
}

// An ignored character makes no difference, wherever it stands in a name.
pub proof fn ignored_characters_change_no_key(name: Text, longer: Text, at: Int, extra: Char) {
  spec chars = name.char_list()

  require is_ignored(extra), 0 <= at <= chars.size
  require longer.char_list() == chars[..at] + [extra] + chars[at..]

  claim key(longer) == key(name)
}

// This stands for `key` in claims. The `returns` only leaves out running out of memory.
pub spec fn key_of(name: Text) -> Text {
  if not key(name) returns _ { return "" }
  key(name)
}

// Keys that have been worked out already. That's the slow part of mixing a rig, so a show's sets
// share them.
pub type Keys { by_name: Map<Text, Text> }
  claim every name, known in @by_name { known == key_of(name) and known.size > 0 }

pub fn Keys.new(names: [Text] = []) -> Keys {
  Keys { by_name: Map.of(names, name => (name, key(name))) }
}

// Returns the key of any name, whether or not it was worked out before.
pub fn Keys.of(self, name: Text) -> Text {
  claim result == key_of(name) and result.size > 0

  @by_name.get(name) else key(name)
}

spec fn is_lone(name: Text, names: [Text]) -> Bool {
  names.count(other => key_of(other) == key_of(name)) == 1
}

pub spec fn lone_among(names: [Text]) -> [Text] { names.filter(name => is_lone(name, names)) }

// Returns the names that match no other, as they were typed and in the same order.
pub fn lone(names: [Text]) -> List<Text> {
  claim result == lone_among(names)

  keys = names.map(name => key(name))
  var counts = Map<Text, Int>()
  for at, each in keys {
    invariant every other: Text {
      (counts.get(other) else 0) == keys[..at].count(seen => seen == other)
    }

    counts.increment(each)
  }

  var found = List<Text>()
  for at, name in names {
    invariant found == names[..at].filter(done => is_lone(done, names))

    if counts.get(keys[at]) == 1 { found.push(name) }
  }

  found
}
