// A slow model of a comparison. It walks the two shapes, takes its breaks and notices from the
// model of a report, and uses none of the package's logic.
import fieldneeds { Difference, FieldPath, Shape, Step, TypeName }
import ./worlds { parts }

pub type Line = (FieldPath, Difference)

fn type_of(shape: Shape) -> TypeName {
  match shape {
    :anything => :anything
    :boolean => :boolean
    :integer => :integer
    :number => :number
    :text => :text
    :values(_) => :enumeration
    :record(_) => :record
    :list(_) => :list
    :map(_) => :map
    :variant(_) => :variant
  }
}

fn names_of(shape: Shape) -> List<Text> {
  match shape {
    :values(names) => names
    :variant(cases) => cases.map(one => one.name)
    else => []
  }
}

pub fn expected_differences(was: Shape, now: Shape, steps: [Step] = []) -> List<Line> {
  here = FieldPath { steps }
  if type_of(was) != type_of(now) { return [(here, :type_changed(type_of(was), type_of(now)))] }

  var lines = List<Line>()
  for name in names_of(now) {
    if not names_of(was).has(name) { lines.push((here, :gains(name))) }
  }

  for name in names_of(was) {
    if not names_of(now).has(name) { lines.push((here, :drops(name))) }
  }

  if (was, now) is (:record(before), :record(after)) {
    for name in Set.of((before + after).map(field => field.name)) {
      earlier = before.first_where(field => field.name == name)?.is_optional
      later = after.first_where(field => field.name == name)?.is_optional
      difference: Difference = match (earlier, later) {
        (none, _) => :added
        (_, none) => :removed
        (some(false), some(true)) => :made_optional
        (some(true), some(false)) => :made_required
        else => continue
      }

      lines.push((FieldPath { steps: steps + [:field(name)] }, difference))
    }
  }

  for (step, inner) in parts(was) {
    for (other_step, other) in parts(now) {
      if step == other_step {
        lines.append(expected_differences(inner, other, steps + [step]))
      }
    }
  }

  lines
}
