// Works out the colors that a page's own style sheet gives it, as a browser would. It only knows
// the kinds of selector that the pages use, and panics at any other.
import colors { Color }
import html
import html/css_syntax
import html/specificity

pub type Hue = red | green | yellow | other

// How some text looks. `border` is that of the nearest element around it that has one.
pub data Look { text: Hue = :other, background: Hue = :other, border: Hue = :other }

// A paragraph, a list's item or a table's row, with the look of each piece of text in it.
pub data Block { classes: List<Text>, text: Text = "", looks: List<Look> = [] }

data Element {
  tag: Text,
  classes: List<Text>,
  parent: Int?,
  children: List<Int> = [],
  text: Text = "",
}

// `steps` is a selector, split at its spaces. `hue` is none if it's inherited.
data Rule { steps: List<Text>, weight: Int, property: Text, hue: Hue? }

// A pale tint counts too. Orange counts as yellow.
fn hue_of(color: Color) -> Hue {
  (red, green, blue) = (Int(color.red()), Int(color.green()), Int(color.blue()))
  if red - max(green, blue) > max(8, (green - blue).abs()) { return :red }
  if green - max(red, blue) > 8 { return :green }
  if min(red, green) - blue > 8 { :yellow } else { :other }
}

// The first element is the body, whose tags the pages leave out.
fn elements_of(page: Str) -> List<Element> {
  var found: List<Element> = [Element { tag: "body", classes: [], parent: none }], open = 0
  for token in html.tokens(page) {
    match token {
      :start(tag) if not html.is_void(tag.name) => {
        if tag.get("style") is not none { panic("an element has a style of its own") }
        classes = (tag.get("class") else "").words().map(class => "{class}")
        found.push(Element { tag: tag.name, classes, parent: open })
        added = found.size - 1
        found[open].children.push(added)
        open = added
      }
      :end(name) => {
        if name != found[open].tag { panic("the page's tags don't nest") }
        open = found[open].parent else panic("the body has no end tag")
      }
      :text(text) => found[open].text.add(text)
      else => {}
    }
  }

  found
}

// Lists the declarations that set a color. Of two that apply, the later one wins.
fn rules_of(sheet: Str) -> List<Rule> {
  var found = List<Rule>()
  for written in css_syntax.strip_comments(sheet).trim().split('}') {
    (selectors, declarations) = written.cut('{')
    for declaration in (declarations else continue).split(';') {
      (property, value) = declaration.trim().cut(':')
      words = (value else continue).words().list()
      hue = words.filter_map(word => colors.parse(word)).first().map(color => hue_of(color))
      if hue is none and not words.has("inherit") { continue }
      if declaration.has('!') { panic("a declaration is marked as important") }
      for selector in selectors.split(',') {
        steps = selector.words().map(step => "{step}")
        found.push(Rule { steps, weight: specificity.of(selector), property, hue })
      }
    }
  }

  found.sorted_by(rule => rule.weight)
}

const name_byte = ascii_set_where(c => c is 'a'..='z' | '0'..='9' | '-' | '(' | ')')

// True if the element fits one step of a selector, such as "td.over:last-child".
fn fits(all: [Element], at: Int, step: Str) -> Bool {
  element = all[at]
  var end = step.skip(0, name_byte)
  if end > 0 and step[..end] != element.tag { return false }
  while end < step.size {
    start = end
    end = step.skip(start + 1, name_byte)
    is_met = match step[start..end] {
      ":first-child" => element.parent is some(parent) and all[parent].children.first() == at
      ":last-child" => element.parent is some(parent) and all[parent].children.last() == at
      pseudo if pseudo.strip_prefix(":nth-child(") is some(rest) => {
        place = rest.trim_suffix(")").to_int() else panic("unknown selector")
        element.parent is some(parent) and all[parent].children.get(place - 1) == at
      }
      else => element.classes.has(step[start..end].strip_prefix(".") else panic("unknown selector"))
    }

    if not is_met { return false }
  }

  true
}

fn is_selected(all: [Element], at: Int, steps: [Text]) -> Bool {
  var left = steps.size - 1, above = all[at].parent
  if not fits(all, at, steps[left]) { return false }
  while left > 0 and above is some(outer) {
    if fits(all, outer, steps[left - 1]) { left -= 1 }
    above = all[outer].parent
  }

  left == 0
}

// Returns the page's paragraphs, items and rows, in order.
pub fn blocks_of(page: Str) -> List<Block> {
  all = elements_of(page)
  rules = rules_of(all.filter(each => each.tag == "style").map(each => "{each.text}").join("\n"))
  var found = List<Block>(), looks = List<Look>(), is_in_block = List<Bool>()
  for at, element in all {
    inherited = if element.parent is some(parent) { looks[parent] } else { Look {} }
    var look = inherited
    for rule in rules {
      if not is_selected(all, at, rule.steps) { continue }
      match rule.property.cut('-').0 {
        "color" => look.text = rule.hue else inherited.text
        "background" => look.background = rule.hue else inherited.background
        "border" => look.border = rule.hue else inherited.border
        else => panic("unknown use of a color")
      }
    }

    is_block = element.tag is "p" | "li" | "tr"
    if is_block { found.push(Block { classes: element.classes }) }
    looks.push(look)
    is_in_block.push(is_block or (element.parent is some(parent) and is_in_block[parent]))
    if is_in_block[at] and not element.text.is_blank() {
      edit block = found[found.size - 1]
      block.text.add(if block.text.is_empty() { element.text } else { "|{element.text}" })
      block.looks.push(look)
    }
  }

  found
}

// True if any of the block's text, backgrounds or borders has this hue.
pub fn Block.shows(self, hue: Hue) -> Bool {
  @looks.any(look => look.text == hue or look.background == hue or look.border == hue)
}

test "a more specific or later rule wins, and an element takes its parent's colors" {
  page = `<style>p.a { color: red } p { color: green; background: #fde8e8 } `
    + `p, tr { background: #e9f7ec } .a b:last-child { color: navy }</style>`
    + "<p class='a'>One<b>Two</b><b>Three</b></p><p>Four</p>"
  red = Look { text: :red, background: :green }
  expect blocks_of(page) == [
    Block { classes: ["a"], text: "One|Two|Three", looks: [red, red, Look { background: :green }] },
    Block { classes: [], text: "Four", looks: [Look { text: :green, background: :green }] },
  ]
}
