// Short ways to build a test's input, and to pick a part out of an answer.
import fieldneeds { ByField, Comparison, Field, Read, Registry, Schema, Shape }

// A registry of one consumer.
pub fn only(consumer: Str, declared: List<Read>) -> Registry {
  var registry = Registry()
  registry.declare(consumer, declared)
  registry
}

pub fn record(fields: [Field]) -> Schema { Schema(:record(fields)) }

// Compares two shapes for one consumer, whose name is "team".
pub fn compare_for_team(declared: List<Read>, current: Shape, proposed: Shape) -> Comparison {
  only("team", declared).compare(Schema(current), Schema(proposed))
}

// The lines that a report or a comparison prints under one heading, without their indent.
pub fn lines_under(heading: Str, text: Str) -> List<Text> {
  lines = text.lines()
  start = lines.find_where(line => line.starts_with("{heading}:")) else panic("no such heading")
  var found = List<Text>()
  for line in lines[start + 1..] { found.push(line.strip_prefix("  ") else break) }

  found
}

pub fn free_lines(registry: Registry, schema: Schema) -> List<Text> {
  lines_under("Free to change", "{registry.check(schema)}")
}

// A row for each consumer at each path, with what was found for it there.
pub fn rows<T: Copy>(by_field: ByField<T>) -> List<(Text, Text, List<T>)> {
  var found = List<(Text, Text, List<T>)>()
  for path, consumers in by_field {
    for consumer, findings in consumers { found.push(("{path}", consumer, findings)) }
  }

  found
}
