// Really making changes to a shape, so that a test can see whom they break.
import fieldneeds { Case, Change, FieldPath, Shape, Step, optional }
import ./model { alphabet }
import ./worlds { positions, shape_at }

// Really makes a change, at the end of `steps`, or returns none if there's no such change to make.
// A changed type becomes `replacement`.
pub fn changed(shape: Shape, steps: [Step], change: Change, replacement: Shape) -> Shape? {
  [step, ..] = steps else return match (change, shape) {
    (:change_type, _) => replacement
    (:allow_fractions, :integer) => :number
    (:add_variant, :values(names)) => :values(names + ["new"])
    (:add_variant, :variant(cases)) =>
      :variant(cases + [Case { name: "new", payload: replacement }])
    else => none
  }

  rest = steps[1..]
  match (step, shape) {
    (:item, :list(inner)) => :list(try changed(inner, rest, change, replacement))
    (:entry, :map(inner)) => :map(try changed(inner, rest, change, replacement))
    (:case(name), :variant(before)) => {
      var cases = copy before
      at = try cases.find_where(one => one.name == name)
      cases[at].payload = try changed(before[at].payload, rest, change, replacement)
      :variant(cases)
    }
    (:field(name), :record(before)) => {
      var fields = copy before
      at = try fields.find_where(field => field.name == name)
      if rest.is_empty() and change is :remove {
        _ = fields.remove(at)
      } else if rest.is_empty() and change is :make_optional and not fields[at].is_optional {
        fields[at].is_optional = true
      } else {
        fields[at].shape = try changed(before[at].shape, rest, change, replacement)
      }

      :record(fields)
    }
    else => panic("the shape has no such position")
  }
}

// Tries each change at each position, and lists those that can be made.
pub fn makeable_changes(shape: Shape) -> List<(FieldPath, Change)> {
  positions(shape).flat_map(
    steps => Change.all
      .filter(change => changed(shape, steps, change, :anything) is not none)
      .map(change => (FieldPath { steps }, change))
  )
}

// A new field or case may have a name that some team knows, or one that none does.
pub fn with_one_more_part(shape: Shape) -> List<Shape> {
  (alphabet + ["new"]).filter_map(name => match shape {
    :record(fields) if fields.all(field => field.name != name) =>
      some(Shape.record(fields + [optional(name, :anything)]))
    :variant(cases) if cases.all(one => one.name != name) =>
      some(Shape.variant(cases + [Case { name, payload: :anything }]))
    else => none
  })
}

// The worst that each change inside a shape can make of it, including each new field or case.
pub fn changed_inside(shape: Shape) -> List<Shape> {
  var shapes = makeable_changes(shape)
    .filter(((path, _)) => not path.steps.is_empty())
    .filter_map(((path, change)) => changed(shape, path.steps, change, :anything))

  for steps in positions(shape) {
    for wider in with_one_more_part(shape_at(shape, steps)) {
      shapes.push(changed(shape, steps, :change_type, wider) else panic("any type can change"))
    }
  }

  shapes
}
