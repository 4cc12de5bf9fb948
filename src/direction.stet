// Puts a name on a page, so that it reads in its own direction and moves nothing around it. Left as
// it is, a Hebrew or Arabic name would take the numbers and names after it along to the left.
import markup

// ASCII never runs from right to left, so it needs no isolation.
pub fn isolate(name: Str) -> Html {
  // Most names have nothing to leave out, and this saves copying them.
  if name.bytes.all(byte => byte is ' '..='~') { return "{name}" }
  shown = contained(name)
  if shown.is_ascii() { "{shown}" } else { "<bdi>{shown}</bdi>" }
}

// A title can't hold markup, so this uses the two characters that <bdi> stands for.
pub fn isolate_in_title(name: Str) -> Text {
  shown = contained(name)
  if shown.is_ascii() { shown } else { "\u{2068}{shown}\u{2069}" }
}

pub fn isolate_each(names: [Text], separator: Str) -> Html {
  var pieces = List<Html>()
  for at, name in names {
    pieces.push(if at == 0 { isolate(name) } else { "{separator}{isolate(name)}" })
  }

  "{pieces}"
}

// Returns the name without the characters that could break out of its isolation.
fn contained(name: Str) -> Text {
  var kept = ""
  for char in name.chars {
    match char {
      // These open or close an embedding, an override or an isolate.
      '\u{202a}'..='\u{202e}' | '\u{2066}'..='\u{2069}' => {}

      // These end a paragraph or a segment, and its direction with it.
      '\t'..='\u{b}' | '\r' | '\u{1c}'..='\u{1f}' | '\u{85}' | '\u{2029}' => kept.push(' ')
      else => kept.push_char(char)
    }
  }

  kept
}
