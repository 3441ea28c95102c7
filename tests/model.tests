// A slow model, which makes the records that a shape allows and has a consumer try to read each.
// It uses the package's types for its input, and none of the package's logic.
import fieldneeds { FieldPath, Registry, Shape, Step, Understands, reads }
import random

// The names in random shapes and reads. There are only three, so that they often meet.
pub const alphabet: List<Text> = ["a", "b", "c"]

// No random shape or consumer has this name, so only open text can hold it.
pub const stranger = "something else"

// `blob` stands for a value of no known type.
pub type Value =
  | blob
  | boolean
  | whole
  | fraction
  | text(Text)
  | record(List<(Text, Value)>)
  | list(Value)
  | map(Value)
  | case(Text, Value)

pub data Access { steps: List<Step>, may_be_absent: List<Bool>, understands: Understands }
pub data Team { name: Text, accesses: List<Access> }

// A read follows one path, so it's enough to vary a record's fields one at a time.
pub fn samples(shape: Shape) -> List<Value> {
  match shape {
    :anything => [:blob]
    :boolean => [:boolean]
    :integer => [:whole]
    :number => [:whole, :fraction]
    :text => [:text("a"), :text(stranger)]
    :values(names) => names.map(name => Value.text(name))
    :list(item) => samples(item).map(value => Value.list(value))
    :map(item) => samples(item).map(value => Value.map(value))
    :variant(cases) =>
      cases.flat_map(one => samples(one.payload).map(value => Value.case(one.name, value)))
    :record(fields) => {
      choices = fields.map(field => samples(field.shape))
      full = List.filled_by(fields.size, at => (fields[at].name, choices[at][0]))
      var records: List<Value> = [:record(full)]
      for at, field in fields {
        others = full.filter(((name, _)) => name != field.name)
        if field.is_optional { records.push(:record(others)) }
        for value in choices[at] { records.push(:record(others + [(field.name, value)])) }
      }

      records
    }
  }
}

// How many steps along its path the read fails, if it does.
pub fn failing_depth(access: Access, value: Value, depth: Int = 0) -> Int? {
  step = access.steps.get(depth) else {
    return if is_understood(access.understands, value) { none } else { depth }
  }

  match (step, value) {
    (:field(name), :record(fields)) => match fields.first_where(field => field.0 == name) {
      some(field) => failing_depth(access, field.1, depth + 1)
      none => if access.may_be_absent[depth] { none } else { depth + 1 }
    }
    (:item, :list(inner)) | (:entry, :map(inner)) => failing_depth(access, inner, depth + 1)
    (:case(wanted), :case(name, payload)) => if name == wanted {
      failing_depth(access, payload, depth + 1)
    } else {
      none
    }
    else => depth
  }
}

fn is_understood(understands: Understands, value: Value) -> Bool {
  match (understands, value) {
    (:anything, _) | (:boolean, :boolean) | (:integer, :whole) => true
    (:number, :whole | :fraction) => true
    (:text | :values_or_other(_), :text(_)) | (:cases_or_other(_), :case(_, _)) => true
    (:values(names), :text(name)) | (:cases(names), :case(name, _)) => names.has(name)
    else => false
  }
}

// Each place where a team fails to read some record of this shape.
pub fn failures(teams: [Team], shape: Shape) -> Set<(FieldPath, Text)> {
  var found = Set<(FieldPath, Text)>()
  for value in samples(shape) {
    for team in teams {
      for access in team.accesses {
        depth = failing_depth(access, value) else continue
        found.add((FieldPath { steps: access.steps[..depth] }, team.name))
      }
    }
  }

  found
}

pub fn failing_teams(teams: [Team], shape: Shape) -> Set<Text> {
  Set.of(failures(teams, shape).map(found => found.1))
}

pub fn registry_of(teams: [Team]) -> Registry {
  var registry = Registry()
  for team in teams {
    registry.declare(
      team.name,
      team.accesses.map(access => reads(written(access), access.understands)),
    )
  }

  registry
}

fn written(access: Access) -> Text {
  var path = ""
  for at, step in access.steps {
    dot = if at == 0 { "" } else { "." }
    path.add(match step {
      :field(name) => "{dot}{name}{if access.may_be_absent[at] { "?" } else { "" }}"
      :item => "[]"
      :entry => "{dot}*"
      :case(name) => ":{name}"
    })
  }

  if path.is_empty() { "." } else { path }
}
