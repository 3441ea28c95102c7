// Paths, which name a position in a record, and how they're written.

part of fieldneeds

import json
import scan

// One move from a value to a part of it. `item` is any item of a list, and `entry` is any value in
// a map. `case` is a variant's payload, which is only there when the variant has that case.
pub type Step = field(Text) | item | entry | case(Text)

// A position in a record. With no steps, it's the whole record.
pub data FieldPath { steps: List<Step> }

pub data InvalidPath { written: Text, offset: Size, expected: Text }

InvalidPath is Shown {
  fn text(self) -> Text {
    "the path {quoted(@written)} needs {@expected} at byte {@offset}"
  }
}

// A name that has any other character is written as a JSON string.
const bare_name = ascii_set_where(c => c.is_letter() or c.is_digit() or c is '_' | '-' | '$' | '@')

// Reads a path such as `lines[].sku`, `labels.*` or `payment:card.last4`. The whole record is `.`.
// A `?` after a field is allowed and ignored, so a consumer's path can be used to look things up.
pub fn FieldPath.new(written: Str) -> FieldPath fails InvalidPath {
  FieldPath { steps: parse_hops(written).map(hop => hop.step) }
}

fn FieldPath.then(self, take step: Step) -> FieldPath { FieldPath { steps: @steps + [step] } }

fn FieldPath.first_steps(self, count: Size) -> FieldPath {
  require count <= @steps.size

  FieldPath { steps: @steps[..count] }
}

// The position that's one step further out. The whole record has none.
fn FieldPath.outer(self) -> FieldPath? {
  if @steps.is_empty() { none } else { @first_steps(@steps.size - 1) }
}

// The nearest field that this position is inside.
fn FieldPath.field_around(self) -> FieldPath? {
  claim if result is some(field) { field.steps.last() is some(:field(_)) and @is_inside(field) }
  claim every other: FieldPath {
    if other.steps.last() is some(:field(_)) and @is_inside(other) {
      result is some(field) and field.is_within(other)
    }
  }

  if @steps.is_empty() { return none }

  at = try @steps[..@steps.size - 1].find_last_where(step => step is :field(_))
  @first_steps(at + 1)
}

FieldPath is Shown {
  fn text(self) -> Text {
    if @steps.is_empty() { return "." }

    var written = ""
    for step in @steps {
      dot = if written.is_empty() { "" } else { "." }
      written.add(match step {
        :field(name) => "{dot}{written_name(name)}"
        :item => "[]"
        :entry => "{dot}*"
        :case(name) => ":{written_name(name)}"
      })
    }

    written
  }
}

fn written_name(name: Str) -> Text {
  is_bare = not name.is_empty() and name.bytes.all(byte => bare_name.has(byte))
  if is_bare { name } else { quoted(name) }
}

// A JSON string that's safe to show. JSON itself lets some control characters, line breaks and
// direction marks through, and those could hide or forge the text around them.
fn quoted(text: Str) -> Text {
  var written = ""
  for char in json.quote(text).chars {
    if char.is_unsafe_to_print() {
      for unit in "{char}".to_utf16() { written.add("\\u{unit.hex(4)}") }
    } else {
      written.push_char(char)
    }
  }

  written
}

// A step as a consumer writes it. A `?` after a field says that the consumer can do without it.
type Hop { step: Step, may_be_absent: Bool = false }

fn parse_hops(written: Str) -> List<Hop> fails InvalidPath {
  claim terminates

  if written == "." { return [] }

  var input = scan.new(written), hops = List<Hop>()
  loop {
    hops.push(parse_hop(edit input, hops.is_empty()) catch e {
      fail InvalidPath { written, offset: e.offset, expected: e.message }
    })

    if input.is_at_end() { return hops }
  }
}

fn parse_hop(edit input: scan.Scanner, is_first: Bool) -> Hop fails scan.ParseError {
  claim if succeeds { input.remaining() < (old input).remaining() }

  if input.eat("[]") { return Hop { step: :item } }
  if input.eat(":") { return Hop { step: :case(parse_name(edit input)) } }
  if not is_first and not input.eat(".") { fail input.error("a dot, a colon or []") }
  if input.eat("*") { return Hop { step: :entry } }

  name = parse_name(edit input)
  Hop { step: :field(name), may_be_absent: input.eat("?") }
}

fn parse_name(edit input: scan.Scanner) -> Text fails scan.ParseError {
  claim if succeeds { input.remaining() < (old input).remaining() }

  start = input.offset()
  if not input.eat(`"`) {
    name = input.eat_while(bare_name)
    if name.is_empty() { fail input.error("a name") }
    return name
  }

  var is_escaped = false
  loop {
    char = input.next() else fail input.error("a closing quote")
    if char == '"' and not is_escaped { break }
    is_escaped = char == '\\' and not is_escaped
  }

  json.try_decode<Text>(input.text_since(start))
    else fail input.error_at(start, "a name that's quoted as in JSON")
}
