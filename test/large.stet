// Runs the package on far more than a real team has: 20,000 fields, an enumeration of 5,000 values,
// 1,000 consumers of 200 reads each, and a record that's nested 500 deep.
import fieldneeds { FieldPath, Registry, Schema, Shape, optional, reads, required }

const group_count = 200
const group_size = 100
const consumer_count = 1000
const depth = 500

data WrongAnswer { about: Text }

fn confirm(holds: Bool, about: Str) {
  if not holds { fail WrongAnswer { about } }
}

fn wide_schema(first_field: Int, codes: [Text]) -> Schema {
  fields = List.filled_by(group_size, at => required("f{first_field + at}", :text))
  groups = List.filled_by(group_count, at => required("g{at}", :record(fields)))
  Schema(:record(groups + [required("code", :values(codes))]))
}

fn try_wide() {
  codes = List.filled_by(5000, at => "code{at}")
  var registry = Registry()
  for team in 0..consumer_count {
    var declared = List.filled_by(group_count, at => reads("g{at}.f{team % group_size}", :text))
    if team % 10 == 1 { declared.push(reads("code", :values(codes))) }
    registry.declare("team{team}", declared)
  }

  confirm(registry.obligations().size == 2 + group_count * (1 + group_size), "obligations")

  // Every group has lost its field f0, and the enumeration has gained a value.
  proposed = wide_schema(1, codes + ["new"])
  report = registry.check(proposed)
  confirm(report.breaks.size == group_count + 1, "broken fields")
  confirm(report.broken_consumers().size == 10 + 100, "broken consumers")
  confirm(report.free.size == group_count, "free fields")
  confirm("{report}".lines().size == 3 + 10 * group_count + 100 + group_count, "the report's text")
  confirm(
    registry.impacts(proposed).count(impact => impact.breaks.is_empty()) == 3 * group_count,
    "impacts",
  )

  unread = "{Registry().check(proposed)}"
  confirm(unread.lines().size == 3 + 2 + group_count, "one line for each unread group")

  comparison = registry.compare(wide_schema(0, codes), proposed)
  confirm(comparison.changes.size == 2 * group_count + 1, "changes")
  confirm(comparison.new_breaks == report.breaks, "new breaks")
  confirm(registry.compare(proposed, proposed).already_broken == report.breaks, "old breaks")
}

fn try_deep() {
  var shape: Shape = :number
  for _ in 0..depth { shape = :record([required("a", shape)]) }

  written = "a" + ".a".repeat(depth - 1)
  var registry = Registry()
  registry.declare("deep", [reads(written, :integer)])
  confirm(registry.check(Schema(shape)).breaks.keys() == [FieldPath(written)], "the deep field")
}

// There's an unread list at every depth, beside the field that's read.
fn try_deep_text() {
  var shape: Shape = :number
  for _ in 0..depth {
    shape = :record([required("a", shape), required("b", :list(:text))])
  }

  var registry = Registry()
  schema = Schema(shape)
  confirm("{registry.check(schema)}".count("any change inside it") == 2, "the outermost lines")

  registry.declare("deep", [reads("a" + ".a".repeat(depth - 1), :number)])
  text = "{registry.check(schema)}"
  confirm(text.count("any change inside it") == depth and not text.contains("[]"), "deep lines")
}

// The consumer breaks at every depth of one added field.
fn try_deep_comparison() {
  var shape: Shape = :number
  for _ in 0..depth { shape = :record([optional("a", shape)]) }

  var registry = Registry()
  registry.declare("deep", [reads("a?" + ".a".repeat(depth - 1), :number)])
  (empty, nested) = (Schema(:record([])), Schema(shape))
  added = registry.compare(empty, nested)
  confirm(added.new_breaks.size == depth - 1, "deep breaks")
  confirm("{added}".starts_with("Changes:\n  a: added (breaks deep)\nNew"), "the deep cause")
  confirm(registry.compare(nested, empty).mended.size == depth - 1, "deep mends")
}

fn main() {
  try_wide()
  try_deep()
  try_deep_text()
  try_deep_comparison()
}
