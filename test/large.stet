// Runs the package on far more than a real team has: 20,000 fields, an enumeration of 5,000 values,
// 1,000 consumers of 200 reads each, and a record that's nested 500 deep.
import fieldneeds { FieldPath, Registry, Schema, Shape, reads, required }

const group_count = 200
const group_size = 100
const consumer_count = 1000
const depth = 500

data WrongAnswer { about: Text }

fn confirm(holds: Bool, about: Str) {
  if not holds { fail WrongAnswer { about } }
}

// Every group has lost its field f0, and the enumeration has gained a value.
fn wide_proposal(codes: [Text]) -> Schema {
  fields = List.filled_by(group_size, at => required("f{at + 1}", :text))
  groups = List.filled_by(group_count, at => required("g{at}", :record(fields)))
  Schema(:record(groups + [required("code", :values(codes + ["new"]))]))
}

fn try_wide() {
  codes = List.filled_by(5000, at => "code{at}")
  var registry = Registry()
  for team in 0..consumer_count {
    var declared = List.filled_by(group_count, at => reads("g{at}.f{team % group_size}", :text))
    if team % 10 == 1 { declared.push(reads("code", :values(codes))) }
    registry.declare("team{team}", declared)
  }

  confirm(registry.obligations().size == 2 + group_count * (1 + group_size), "obligations")

  proposed = wide_proposal(codes)
  report = registry.check(proposed)
  confirm(report.breaks.size == group_count + 1, "broken fields")
  confirm(report.broken_consumers().size == 10 + 100, "broken consumers")
  confirm(report.free.size == group_count, "free fields")
  confirm("{report}".lines().size == 3 + 10 * group_count + 100 + group_count, "the report's text")
  confirm(
    registry.impacts(proposed).count(impact => impact.breaks.is_empty()) == 3 * group_count,
    "impacts",
  )
}

fn try_deep() {
  var shape: Shape = :number
  for _ in 0..depth { shape = :record([required("a", shape)]) }

  written = "a" + ".a".repeat(depth - 1)
  var registry = Registry()
  registry.declare("deep", [reads(written, :integer)])
  confirm(registry.check(Schema(shape)).breaks.keys() == [FieldPath(written)], "the deep field")
}

fn main() {
  try_wide()
  try_deep()
}
