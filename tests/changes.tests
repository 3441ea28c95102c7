import fieldneeds { Case, Change, FieldPath, Impact, Registry, Schema, Shape, Step, optional }
import random
import ./findings { expected_notices }
import ./helpers { free_lines }
import ./model { Team, failures, registry_of }
import ./orders { consumers, current }
import ./worlds {
  alphabet, parts, positions, random_proposal, random_shape, random_world, shape_at,
}

test "the report lists all that's free to change" {
  expect consumers().check(current()).free.map((path, changes) => ("{path}", changes)) == [
    ("customer.phone", [:remove, :change_type]),
    ("payment:bank", [:change_type]),
    ("payment:bank.iban", [:remove, :make_optional, :change_type]),
    ("note", [:remove]),
    ("legacy_code", [:remove, :make_optional, :change_type, :allow_fractions]),
  ]
}

test "with no consumers, everything is free" {
  expect Registry().check(current()).free.keys() == current().slots.keys()
}

test "each possible change names those that it would break" {
  impacts = consumers().impacts(current()).filter(impact => impact.path == FieldPath("status"))
  expect impacts.map(impact => (impact.change, impact.breaks)) == [
    (:remove, ["billing", "mailer"]),
    (:make_optional, ["billing", "mailer"]),
    (:change_type, ["billing", "mailer"]),
    (:add_variant, ["billing"]),
  ]
}

// Really makes a change, at the end of `steps`, or returns none if there's no such change to make.
// A changed type becomes `replacement`.
fn changed(shape: Shape, steps: [Step], change: Change, replacement: Shape) -> Shape? {
  [step, ..] = steps else return match (change, shape) {
    (:change_type, _) => replacement
    (:allow_fractions, :integer) => :number
    (:add_variant, :values(names)) => :values(names + ["new"])
    (:add_variant, :variant(cases)) =>
      :variant(cases + [Case { name: "new", payload: replacement }])
    else => none
  }

  rest = steps[1..]
  match (step, shape) {
    (:item, :list(inner)) => :list(try changed(inner, rest, change, replacement))
    (:entry, :map(inner)) => :map(try changed(inner, rest, change, replacement))
    (:case(name), :variant(before)) => {
      var cases = copy before
      at = try cases.find_where(one => one.name == name)
      cases[at].payload = try changed(before[at].payload, rest, change, replacement)
      :variant(cases)
    }
    (:field(name), :record(before)) => {
      var fields = copy before
      at = try fields.find_where(field => field.name == name)
      if rest.is_empty() and change is :remove {
        _ = fields.remove(at)
      } else if rest.is_empty() and change is :make_optional and not fields[at].is_optional {
        fields[at].is_optional = true
      } else {
        fields[at].shape = try changed(before[at].shape, rest, change, replacement)
      }

      :record(fields)
    }
    else => panic("the shape has no such position")
  }
}

// Tries each change at each position, and lists those that can be made.
fn makeable_changes(shape: Shape) -> List<(FieldPath, Change)> {
  positions(shape).flat_map(
    steps => Change.all
      .filter(change => changed(shape, steps, change, :anything) is not none)
      .map(change => (FieldPath { steps }, change))
  )
}

test "every change that can be made is considered once, and is free if nobody reads it" {
  var rng = random.new(3)
  for _ in 0..1000 {
    world = random_world(edit rng)
    schema = Schema(world.shape)
    expected = makeable_changes(world.shape)
    expect registry_of(world.teams).impacts(schema).map(impact => (impact.path, impact.change))
      == expected

    free = Registry().check(schema).free.entry_list()
    expect free.flat_map(entry => entry.value.map(change => (entry.key, change))) == expected
  }
}

test "an item, a map's value and a variant can be widened like a field" {
  schema = Schema(:variant([
    Case { name: "counts", payload: :list(:integer) },
    Case { name: "totals", payload: :map(:integer) },
  ]))

  expect Registry().check(schema).free.map((path, changes) => ("{path}", changes)) == [
    (".", [:change_type, :add_variant]),
    (":counts", [:change_type]),
    (":counts[]", [:change_type, :allow_fractions]),
    (":totals", [:change_type]),
    (":totals.*", [:change_type, :allow_fractions]),
  ]
}

fn failing(teams: [Team], shape: Shape) -> Set<Text> {
  Set.of(failures(teams, shape).map(found => found.1))
}

test "making a change breaks just the consumers that were predicted" {
  var rng = random.new(2)
  for _ in 0..300 {
    world = random_world(edit rng)
    already_failing = failing(world.teams, world.shape)
    teams = world.teams.filter(team => not already_failing.has(team.name))
    registry = registry_of(teams)
    schema = Schema(world.shape)
    free = registry.check(schema).free

    for impact in registry.impacts(schema) {
      // No new type is worse than `anything`, so that one breaks everyone who can be broken.
      worst = changed(world.shape, impact.path.steps, impact.change, :anything)
        else panic("this change can't be made here")
      expect failing(teams, worst) == Set.of(impact.breaks)

      other = changed(world.shape, impact.path.steps, impact.change, random_shape(edit rng, 2))
        else panic("this change can't be made here")
      expect Set.of(impact.breaks).has_all(failing(teams, other))

      is_listed = free.get(impact.path) is some(changes) and changes.has(impact.change)
      expect is_listed == impact.breaks.is_empty()
    }
  }
}

// Removes a field, and lists the teams that would then look for it in vain without failing.
fn left_without(teams: [Team], shape: Shape, path: FieldPath) -> List<Text> {
  after = changed(shape, path.steps, :remove, :anything) else panic("only a field can be removed")
  notices = expected_notices(teams, after)
  told = notices.get(path) else return []
  told.filter((_, found) => found.has(:never_sent)).keys().sorted()
}

test "a removal names just the consumers that would go without the field" {
  var rng = random.new(6), seen = List<Impact>()
  for _ in 0..1000 {
    var world = random_world(edit rng)
    rng.shuffle(edit world.teams)
    registry = registry_of(world.teams)
    schema = Schema(world.shape)

    var named_as_free = Map<FieldPath, List<Text>>()
    for impact in registry.impacts(schema) {
      expected = if impact.change is :remove {
        left_without(world.teams, world.shape, impact.path)
      } else {
        []
      }

      expect impact.still_read_by == expected
      if impact.breaks.is_empty() and not expected.is_empty() {
        named_as_free[impact.path] = expected
      }

      seen.push(impact)
    }

    expect registry.check(schema).still_read_by == named_as_free
  }

  // Both sorts of removal have to come up for this test to show much.
  expect seen.any(impact => impact.still_read_by.size > 1 and impact.breaks.is_empty())
  expect seen.any(impact => impact.still_read_by.size > 1 and not impact.breaks.is_empty())
}

// A new field or case may have a name that some team knows, or one that none does.
fn with_one_more_part(shape: Shape) -> List<Shape> {
  (alphabet + ["new"]).filter_map(name => match shape {
    :record(fields) if fields.all(field => field.name != name) =>
      some(Shape.record(fields + [optional(name, :anything)]))
    :variant(cases) if cases.all(one => one.name != name) =>
      some(Shape.variant(cases + [Case { name, payload: :anything }]))
    else => none
  })
}

// The worst that each change inside a shape can make of it, including each new field or case.
fn changed_inside(shape: Shape) -> List<Shape> {
  var shapes = makeable_changes(shape)
    .filter(((path, _)) => not path.steps.is_empty())
    .filter_map(((path, change)) => changed(shape, path.steps, change, :anything))

  for steps in positions(shape) {
    for wider in with_one_more_part(shape_at(shape, steps)) {
      shapes.push(changed(shape, steps, :change_type, wider) else panic("any type can change"))
    }
  }

  shapes
}

test "a removable field is free inside just when no real change inside it breaks anyone" {
  var rng = random.new(7), free_count = 0, needed_count = 0
  for _ in 0..2000 {
    world = random_world(edit rng)
    already_failing = failing(world.teams, world.shape)
    teams = world.teams.filter(team => not already_failing.has(team.name))

    var expected = Set<FieldPath>()
    for steps in positions(world.shape) {
      removed = changed(world.shape, steps, :remove, :anything) else continue
      field = shape_at(world.shape, steps)
      if parts(field).is_empty() or not failing(teams, removed).is_empty() { continue }

      is_harmless = changed_inside(field).all(inner => {
        after = changed(world.shape, steps, :change_type, inner) else panic("any type can change")
        failing(teams, after).is_empty()
      })

      if is_harmless { expected.add(FieldPath { steps }) } else { needed_count += 1 }
    }

    expect registry_of(teams).check(Schema(world.shape)).free_inside == expected
    free_count += expected.size
  }

  // Both answers have to be common for this test to show much.
  expect free_count > 100 and needed_count > 100
}

// The names that follow "add variant" in a line.
fn warned_of(line: Str) -> List<Text> {
  rest = line.cut_text("add variant (already read: ").1 else return []
  rest.cut(')').0.split_text(", ").map(name => "{name}")
}

test "a new case that's called free breaks nobody, unless its line names it" {
  var rng = random.new(13), harmful_count = 0
  for _ in 0..5000 {
    given = random_proposal(edit rng)  // Some of its reads are for cases that aren't sent yet.
    before = failures(given.teams, given.current)
    notices = expected_notices(given.teams, given.current)
    for line in free_lines(registry_of(given.teams), Schema(given.current)) {
      if not line.contains("add variant") { continue }

      steps = FieldPath(line.cut_text(": ").0).steps
      var awaited = List<Text>()
      for wider in with_one_more_part(shape_at(given.current, steps)) {
        [.., (:case(name), _)] = parts(wider) else panic("a variant's new part is a case")
        if notices.has(FieldPath { steps: steps + [:case(name)] }) { awaited.push(name) }

        after = changed(given.current, steps, :change_type, wider) else panic("any type can change")
        if before.has_all(failures(given.teams, after)) { continue }
        expect warned_of(line).has(name)
        harmful_count += 1
      }

      expect warned_of(line) == awaited
    }
  }

  expect harmful_count > 20  // New cases have to break somebody for this test to show much.
}
