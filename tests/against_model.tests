import fieldneeds { ByField, FieldPath, Notice, Reason, Report, Schema }
import random
import ./findings { expected_breaks, expected_notices }
import ./model { failures, registry_of }
import ./worlds { narrowed, random_world, with_unread_fields }

fn reported(report: Report) -> Set<(FieldPath, Text)> {
  var found = Set<(FieldPath, Text)>()
  for path, broken in report.breaks {
    for consumer, _ in broken { found.add((path, consumer)) }
  }

  found
}

test "a consumer is reported just where it would fail to read some record" {
  var rng = random.new(1), safe_count = 0
  for _ in 0..3000 {
    world = random_world(edit rng)
    report = registry_of(world.teams).check(Schema(world.shape))
    expect reported(report) == failures(world.teams, world.shape)
    if report.is_safe() { safe_count += 1 }
  }

  expect 500 < safe_count < 2500  // Both answers have to be common for this test to show much.
}

fn lists_in<T: Copy>(findings: ByField<T>) -> List<List<T>> {
  findings.values().flat_map(by_team => by_team.values())
}

test "each break has the reasons that real records give" {
  var rng = random.new(4), seen = List<List<Reason>>()
  for _ in 0..3000 {
    world = random_world(edit rng)
    breaks = registry_of(world.teams).check(Schema(world.shape)).breaks
    expect breaks == expected_breaks(world.teams, world.shape)
    seen.append(lists_in(breaks))
  }

  // Each sort of answer has to come up for this test to show much.
  expect seen.has([:missing]) and seen.has([:optional])
  expect seen.any(reasons => reasons is [:optional, :wrong_kind(_, _)])
  expect seen.any(reasons => reasons is [:unknown_names([_, _])])
}

test "each consumer has the notices that real records give" {
  var rng = random.new(5), seen = List<List<Notice>>()
  for _ in 0..3000 {
    world = random_world(edit rng)
    notices = registry_of(world.teams).check(Schema(world.shape)).notices
    expect notices == expected_notices(world.teams, world.shape)
    seen.append(lists_in(notices))
  }

  expect seen.has([:never_sent]) and seen.has([:open_text])
  expect seen.any(notices => notices is [:falls_back(_), :falls_back(_)])
}

test "a schema keeps an obligation just when nobody fails there" (seed: u64) {
  var rng = random.new(seed)
  world = random_world(edit rng)
  schema = Schema(world.shape)
  unkept = registry_of(world.teams)
    .obligations()
    .filter((path, obligation) => not schema.violations(path, obligation.promise).is_empty())

  expect Set.of(unkept.keys()) == Set.of(failures(world.teams, world.shape).map(found => found.0))
}

test "what's owed after a withdrawal was owed before it" (seed: u64) {
  var rng = random.new(seed)
  var registry = registry_of(random_world(edit rng).teams)
  before = registry.obligations()
  leaving: Text = each("x", "y", "z")
  expect registry.withdraw(leaving)

  for path, after in registry.obligations() {
    expect before[path].promise.joined_with(after.promise) == before[path].promise
    expect after.owed_to == before[path].owed_to.filter(consumer => consumer != leaving)
  }
}

test "narrowing a schema, or adding a field that nobody reads, adds no break" (seed: u64) {
  var rng = random.new(seed)
  world = random_world(edit rng)
  registry = registry_of(world.teams)
  before = reported(registry.check(Schema(world.shape)))

  // Giving `anything` a type can show a break inside it, which only a comparison knows to be old.
  narrower = narrowed(edit rng, world.shape, keeps_anything: true)
  expect before.has_all(reported(registry.check(Schema(with_unread_fields(edit rng, narrower)))))
}
