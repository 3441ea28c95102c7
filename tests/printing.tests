// Names come from other teams, so none may change how the text around it is shown.
import fieldneeds { FieldPath, Registry, Schema, case, reads, required }
import json

// Each line that the package can print, with this name wherever a name can go.
fn lines_with(name: Str) -> List<Text> {
  quoted = json.quote(name)
  var registry = Registry()
  registry.declare(name, [
    reads("{quoted}:{quoted}", :boolean),
    reads("{quoted}:{json.quote("unsent {name}")}", :boolean),
    reads("sent", :values(["other {name}"])),
    reads("spare", :values_or_other([])),
    reads("extra?", :text),
    reads("unsent?", :cases([name])),
  ])

  schema = Schema(:record([
    required(name, :variant([case(name, [required(name, :text)])])),
    required("sent", :values([name])),
    required("spare", :values([name])),
    required("extra", :text),
  ]))

  var lines = "{registry.check(schema)}".split('\n').map(line => "{line}")

  // Between these two, the name is added, removed, gained and dropped, and it breaks and is mended.
  other = Schema(:record([
    required("sent", :values(["other {name}"])),
    required("spare", :values(["other"])),
  ]))

  registry.declare("lists {name}", [reads("sent", :values_or_other([name]))])
  for comparison in [registry.compare(schema, other), registry.compare(other, schema)] {
    lines.append("{comparison}".split('\n').map(line => "{line}"))
  }

  for path, obligation in registry.obligations() { lines.push("{path}: {obligation}") }
  _ = FieldPath(" {name}") catch e { lines.push("{e}") }
  _ = Schema(:record([required(name, :values([name, name]))])) catch e { lines.push("{e}") }
  _ = Schema(:record([required(name, :values([]))])) catch e { lines.push("{e}") }
  lines
}

fn expect_harmless(name: Str) {
  lines = lines_with("name {name}")
  expect lines.size == lines_with("plain").size
  expect lines.filter(line => line.char_list().any(char => char.is_unsafe_to_print())) == []

  path = FieldPath { steps: [:field(name), :case(name)] }
  expect FieldPath("{path}") == path
}

test "no control character, line break or direction mark is printed as it is" {
  for code in 0..=0x10ffff {
    if Char.of(u32(code)) is some(char) and char.is_unsafe_to_print() {
      expect_harmless("{char}")
      expect_harmless(`\` + "{char}{char}é")
    }
  }
}

test "any name is printed harmlessly" (name: Text) { expect_harmless(name) }
