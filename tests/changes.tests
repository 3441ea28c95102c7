// The changes that could be made to a schema, whom each would break, and which are free.
import fieldneeds { Case, FieldPath, Registry, Schema }
import random
import ./edits { changed, makeable_changes }
import ./model { failing_teams, registry_of }
import ./orders { consumers, current }
import ./worlds { random_shape, random_world }

test "the report lists all that's free to change" {
  expect consumers().check(current()).free.map((path, changes) => ("{path}", changes)) == [
    ("customer.phone", [:remove, :change_type]),
    ("payment:bank", [:change_type]),
    ("payment:bank.iban", [:remove, :make_optional, :change_type]),
    ("note", [:remove]),
    ("legacy_code", [:remove, :make_optional, :change_type, :allow_fractions]),
  ]
}

test "with no consumers, everything is free" {
  expect Registry().check(current()).free.keys() == current().slots.keys()
}

test "each possible change names those that it would break" {
  impacts = consumers().impacts(current()).filter(impact => impact.path == FieldPath("status"))
  expect impacts.map(impact => (impact.change, impact.breaks)) == [
    (:remove, ["billing", "mailer"]),
    (:make_optional, ["billing", "mailer"]),
    (:change_type, ["billing", "mailer"]),
    (:add_variant, ["billing"]),
  ]
}

test "every change that can be made is considered once, and is free if nobody reads it" {
  var rng = random.new(3)
  for _ in 0..1000 {
    world = random_world(edit rng)
    schema = Schema(world.shape)
    expected = makeable_changes(world.shape)
    expect registry_of(world.teams).impacts(schema).map(impact => (impact.path, impact.change))
      == expected

    free = Registry().check(schema).free.entry_list()
    expect free.flat_map(entry => entry.value.map(change => (entry.key, change))) == expected
  }
}

test "an item, a map's value and a variant can be widened like a field" {
  schema = Schema(:variant([
    Case { name: "counts", payload: :list(:integer) },
    Case { name: "totals", payload: :map(:integer) },
  ]))

  expect Registry().check(schema).free.map((path, changes) => ("{path}", changes)) == [
    (".", [:change_type, :add_variant]),
    (":counts", [:change_type]),
    (":counts[]", [:change_type, :allow_fractions]),
    (":totals", [:change_type]),
    (":totals.*", [:change_type, :allow_fractions]),
  ]
}

test "making a change breaks just the consumers that were predicted" {
  var rng = random.new(2)
  for _ in 0..300 {
    world = random_world(edit rng)
    already_failing = failing_teams(world.teams, world.shape)
    teams = world.teams.filter(team => not already_failing.has(team.name))
    registry = registry_of(teams)
    schema = Schema(world.shape)
    free = registry.check(schema).free

    for impact in registry.impacts(schema) {
      // No new type is worse than `anything`, so that one breaks everyone who can be broken.
      worst = changed(world.shape, impact.path.steps, impact.change, :anything)
        else panic("this change can't be made here")
      expect failing_teams(teams, worst) == Set.of(impact.breaks)

      other = changed(world.shape, impact.path.steps, impact.change, random_shape(edit rng, 2))
        else panic("this change can't be made here")
      expect Set.of(impact.breaks).has_all(failing_teams(teams, other))

      is_listed = free.get(impact.path) is some(changes) and changes.has(impact.change)
      expect is_listed == impact.breaks.is_empty()
    }
  }
}
