import fieldneeds { FieldPath, Report, Schema }
import random
import ./model { failures, registry_of }
import ./worlds { random_world }

fn reported(report: Report) -> Set<(FieldPath, Text)> {
  var found = Set<(FieldPath, Text)>()
  for path, broken in report.breaks {
    for consumer, _ in broken { found.add((path, consumer)) }
  }

  found
}

test "a consumer is reported just where it would fail to read some record" {
  var rng = random.new(1), safe_count = 0
  for _ in 0..3000 {
    world = random_world(edit rng)
    report = registry_of(world.teams).check(Schema(world.shape))
    expect reported(report) == failures(world.teams, world.shape)
    if report.is_safe() { safe_count += 1 }
  }

  expect 500 < safe_count < 2500  // Both answers have to be common for this test to show much.
}

test "a schema keeps an obligation just when nobody fails there" (seed: u64) {
  var rng = random.new(seed)
  world = random_world(edit rng)
  schema = Schema(world.shape)
  unkept = registry_of(world.teams)
    .obligations()
    .filter((path, obligation) => not schema.violations(path, obligation.promise).is_empty())

  expect Set.of(unkept.keys()) == Set.of(failures(world.teams, world.shape).map(found => found.0))
}

test "what's owed after a withdrawal was owed before it" (seed: u64) {
  var rng = random.new(seed)
  var registry = registry_of(random_world(edit rng).teams)
  before = registry.obligations()
  expect registry.withdraw("y")

  for path, after in registry.obligations() {
    expect before[path].promise.joined_with(after.promise) == before[path].promise
    expect after.owed_to == before[path].owed_to.filter(consumer => consumer != "y")
  }
}
