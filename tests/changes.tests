import fieldneeds { Case, Change, Field, FieldPath, Registry, Schema, Shape, Step }
import random
import ./model { Team, failures, registry_of }
import ./orders { consumers, current }
import ./worlds { random_shape, random_world }

test "the report lists all that's free to change" {
  expect consumers().check(current()).free.map((path, changes) => ("{path}", changes)) == [
    ("customer.phone", [:remove, :change_type]),
    ("payment:bank", [:change_type]),
    ("payment:bank.iban", [:remove, :make_optional, :change_type]),
    ("note", [:remove]),
    ("legacy_code", [:remove, :make_optional, :change_type, :allow_fractions]),
  ]
}

test "with no consumers, everything is free" {
  expect Registry().check(current()).free.keys() == current().slots.keys()
}

test "each possible change names those that it would break" {
  impacts = consumers().impacts(current()).filter(impact => impact.path == FieldPath("status"))
  expect impacts.map(impact => (impact.change, impact.breaks)) == [
    (:remove, ["billing", "mailer"]),
    (:make_optional, ["billing", "mailer"]),
    (:change_type, ["billing", "mailer"]),
    (:add_variant, ["billing"]),
  ]
}

// Really makes a change, at the end of `steps`. A changed type becomes `replacement`.
fn changed(shape: Shape, steps: [Step], change: Change, replacement: Shape) -> Shape {
  [step, ..] = steps else return match (change, shape) {
    (:change_type, _) => replacement
    (:allow_fractions, :integer) => :number
    (:add_variant, :values(names)) => :values(names + ["new"])
    (:add_variant, :variant(cases)) =>
      :variant(cases + [Case { name: "new", payload: replacement }])
    else => panic("this change can't be made here")
  }

  rest = steps[1..]
  match (step, shape) {
    (:item, :list(inner)) => :list(changed(inner, rest, change, replacement))
    (:entry, :map(inner)) => :map(changed(inner, rest, change, replacement))
    (:case(name), :variant(cases)) => :variant(cases.map(one => {
      if one.name != name { return one }
      Case { name, payload: changed(one.payload, rest, change, replacement) }
    }))
    (:field(name), :record(fields)) => :record(fields.filter_map(field => {
      if field.name != name { return some(field) }
      if rest.is_empty() and change is :remove { return none }
      if rest.is_empty() and change is :make_optional {
        return some(Field { ..field, is_optional: true })
      }

      some(Field { ..field, shape: changed(field.shape, rest, change, replacement) })
    }))
    else => panic("the shape has no such position")
  }
}

fn failing(teams: [Team], shape: Shape) -> Set<Text> {
  Set.of(failures(teams, shape).map(found => found.1))
}

test "making a change breaks just the consumers that were predicted" {
  var rng = random.new(2)
  for _ in 0..300 {
    world = random_world(edit rng)
    already_failing = failing(world.teams, world.shape)
    teams = world.teams.filter(team => not already_failing.has(team.name))
    registry = registry_of(teams)
    schema = Schema(world.shape)
    free = registry.check(schema).free

    for impact in registry.impacts(schema) {
      // No new type is worse than `anything`, so that one breaks everyone who can be broken.
      worst = changed(world.shape, impact.path.steps, impact.change, :anything)
      expect failing(teams, worst) == Set.of(impact.breaks)

      other = changed(world.shape, impact.path.steps, impact.change, random_shape(edit rng, 2))
      expect Set.of(impact.breaks).has_all(failing(teams, other))

      is_listed = free.get(impact.path) is some(changes) and changes.has(impact.change)
      expect is_listed == impact.breaks.is_empty()
    }
  }
}
