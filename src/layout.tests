// Puts a page's text in the order in which a browser shows it, from left to right. It follows
// Unicode's bidirectional algorithm (UAX 9) for Latin, Hebrew and Arabic letters, digits and the
// characters that steer direction. It doesn't pair or mirror brackets.
import html

type Kind = left | right | digit | arabic_digit | punctuation | neutral

// One character, or a whole isolate that's laid out already. An odd level runs from right to left.
data Piece { text: Text, kind: Kind, level: Int }

data Embedding { level: Int, forced: Kind? = none }

table kind_of(char: Char) -> Kind {
  'a'..='z' or 'A'..='Z' or 'é' or '\u{200e}' => :left
  '\u{5d0}'..='\u{5ea}' or '\u{621}'..='\u{64a}' or '\u{61c}' or '\u{200f}' => :right
  '0'..='9'                                   => :digit
  '\u{660}'..='\u{669}'                       => :arabic_digit
  '.' or ',' or ':' or '+' or '-'             => :punctuation
  else                                        => :neutral
}

fn direction_at(level: Int) -> Kind {
  if level % 2 == 0 { :left } else { :right }
}

fn opens_isolate(char: Char) -> Bool { char is '\u{2066}'..='\u{2068}' }

// Returns the place of the character that closes the isolate at `start`, or else the text's end.
fn isolate_end(chars: [Char], start: Int) -> Int {
  var open = 0
  for at in start..chars.size {
    if opens_isolate(chars[at]) { open += 1 } else if chars[at] == '\u{2069}' { open -= 1 }
    if open == 0 { return at }
  }

  chars.size
}

// Returns the level that the first letter gives a text, leaving out those in isolates.
fn own_level(chars: [Char]) -> Int {
  var at = 0
  while at < chars.size and kind_of(chars[at]) is not :left {
    if kind_of(chars[at]) is :right { return 1 }
    at = 1 + if opens_isolate(chars[at]) { isolate_end(chars, at) } else { at }
  }

  0
}

fn pieces_of(chars: [Char], base: Int) -> List<Piece> {
  var pieces = List<Piece>(), open = List<Embedding>(), at = 0
  while at < chars.size {
    char = chars[at]
    (level, forced) = (open.last()?.level else base, open.last()?.forced)
    (even, odd) = (level + 2 - level % 2, level + 1 + level % 2)
    match char {
      '\u{202a}' => open.push(Embedding { level: even })
      '\u{202b}' => open.push(Embedding { level: odd })
      '\u{202c}' => _ = open.pop()
      '\u{202d}' => open.push(Embedding { level: even, forced: :left })
      '\u{202e}' => open.push(Embedding { level: odd, forced: :right })
      '\u{2066}'..='\u{2068}' => {
        end = isolate_end(chars, at)
        inner = chars[at + 1..end]
        inner_level = if char == '\u{2068}' { own_level(inner) } else { Int(char) - 0x2066 }
        pieces.push(Piece { text: laid_out(inner, inner_level), kind: forced else :neutral, level })
        at = end
      }
      else => {
        text: Text = if char is '\u{61c}' | '\u{200e}' | '\u{200f}' | '\u{2069}' {
          ""
        } else {
          "{char}"
        }

        pieces.push(Piece { text, kind: forced else kind_of(char), level })
      }
    }

    at += 1
  }

  pieces
}

// Settles the level of each piece in a run, which has these directions before and after it.
fn settle(edit run: [Piece], before: Kind, after: Kind) {
  for at in 1..run.size - 1 {
    number = run[at - 1].kind
    if run[at].kind is :punctuation
        and number is :digit | :arabic_digit
        and run[at + 1].kind == number {
      run[at].kind = number
    }
  }

  var letter = before
  for edit piece in run {
    if piece.kind is :left | :right { letter = piece.kind }
    if piece.kind is :digit and letter is :left { piece.kind = :left }
  }

  // A neutral piece follows its neighbors if they agree. Numbers count as right to left for that.
  sides: List<Kind?> = run.map(piece => match piece.kind {
    :left => some(Kind.left)
    :right | :digit | :arabic_digit => some(Kind.right)
    :punctuation | :neutral => none
  })

  var earlier = before
  for at, edit piece in run {
    own = direction_at(piece.level)
    if sides[at] is some(side) {
      earlier = side
    } else {
      later = (sides[at..].first_where(side => side is not none) else after) else after
      piece.kind = if earlier == later { earlier } else { own }
    }

    if piece.kind != own {
      piece.level += if own is :left and piece.kind is not :right { 2 } else { 1 }
    }
  }
}

fn laid_out(chars: [Char], base: Int) -> Text {
  var pieces = pieces_of(chars, base), start = 0
  levels = pieces.map(piece => piece.level)
  while start < pieces.size {
    level = levels[start]
    end = start + (levels[start..].find_where(other => other != level) else levels.size - start)
    (before, after) = (levels.get(start - 1) else base, levels.get(end) else base)
    settle(
      edit pieces[start..end],
      direction_at(max(level, before)),
      direction_at(max(level, after)),
    )
    start = end
  }

  for level in reverse 1..=(pieces.map(piece => piece.level).max() else 0) {
    var first = 0
    for at in 0..=pieces.size {
      if at < pieces.size and pieces[at].level >= level { continue }
      pieces[first..at].reverse()
      first = at + 1
    }
  }

  pieces.map(piece => "{piece.text}").join("")
}

// Lays out a text by itself, in the direction of its first letter.
pub fn alone(text: Str) -> Text {
  chars = text.char_list()
  laid_out(chars, own_level(chars))
}

// Lists the text of the page's title, and of each heading, paragraph, item and cell. A separator of
// paragraphs or segments starts a new line, since even an isolate doesn't hold across one.
pub fn lines_of(page: Str) -> List<Text> {
  var lines: List<List<Char>> = [[]], is_style = false
  for token in html.tokens(page) {
    last = lines.size - 1
    match token {
      :start(tag) if tag.get("dir") is not none => panic("an element has a direction of its own")
      :start(tag) if tag.name == "bdi" => lines[last].push('\u{2068}')
      :start(tag) if tag.name == "style" => is_style = true
      :start(tag) if tag.name is not "a" | "span" => lines.push([])
      :end(name) if name == "bdi" => lines[last].push('\u{2069}')
      :end(name) if name == "style" => is_style = false
      :end(name) if name is not "a" | "span" => lines.push([])
      :text(text) if not is_style => for char in text.chars {
        if char is '\u{b}' | '\u{1c}'..='\u{1f}' | '\u{85}' | '\u{2029}' {
          lines.push([])
        } else {
          lines[lines.size - 1].push(if char is '\t' | '\n' | '\r' { ' ' } else { char })
        }
      }
      else => {}
    }
  }

  lines.map(line => laid_out(line, 0)).filter(line => not line.is_blank())
}

test "each block has a line, and a style sheet has none" {
  page = "<title>One</title><style>p</style><a>Two</a> <span>three</span><h1>Four</h1>"
  expect lines_of(page) == ["One", "Two three", "Four"]
}

// These layouts are FriBidi's. The Hebrew letters are alef and bet.
test "Hebrew and an override carry the text after them along, unless they're isolated" {
  expect lines_of("<p>\u{5d0}\u{5d1}: -1.02 dB</p>") == ["1.02- :\u{5d1}\u{5d0} dB"]
  expect lines_of("<p><bdi>\u{5d0}\u{5d1}</bdi>: -1.02 dB</p>") == ["\u{5d1}\u{5d0}: -1.02 dB"]
  expect lines_of("<p><a>Rock\u{202e}</a>: 12.05</p><p>OK</p>") == ["Rock50.21 :", "OK"]
  expect lines_of("<p><bdi>Rock\u{202e}</bdi>: 12.05</p>") == ["Rock: 12.05"]
  expect lines_of("<p><bdi>Rock\u{2069}\u{202e}</bdi>: 12.05</p>") == ["Rock50.21 :"]
  expect lines_of("<p>\u{661}, \u{662}</p>") == ["\u{662} ,\u{661}"]
  expect alone("\u{5d0}\u{5d1} 12 cd!") == "!cd 12 \u{5d1}\u{5d0}"
}
