// Who still reads a field that could be removed.
import fieldneeds { FieldPath, Impact, Registry, Schema, Shape, optional, reads, required }
import random
import ./edits { changed }
import ./findings { expected_notices }
import ./helpers { free_lines }
import ./model { Team, registry_of }
import ./worlds { random_world }

test "a free removal names its readers once each, in order of name" {
  var registry = Registry()
  registry.declare("mailer", [reads("note?", :text), reads("note?", :text)])
  registry.declare("audit", [reads("note?", :anything)])
  schema = Schema(:record([required("note", :text), optional("coupon", :text)]))
  expect free_lines(registry, schema)
    == ["coupon: remove, change type", "note: remove (still read by audit, mailer), make optional"]

  expect registry.check(schema).still_read_by.map((path, readers) => ("{path}", readers))
    == [("note", ["audit", "mailer"])]
}

test "reading inside a field is reading it, and taking the record around it as anything isn't" {
  var registry = Registry()
  registry.declare("billing eu", [reads("discount?.percent", :integer)])
  registry.declare("archive", [reads(".", :anything)])
  schema = Schema(:record([
    optional("discount", :record([required("percent", :integer), required("code", :text)])),
  ]))

  expect free_lines(registry, schema) == [
    "discount.code: remove, make optional, change type",
    `discount: remove (still read by "billing eu")`,
  ]
}

test "a consumer that a removal breaks isn't one of its remaining readers" {
  var registry = Registry()
  registry.declare("billing", [reads("note", :text), reads("note?", :text)])
  registry.declare("mailer", [reads("note?", :text)])
  schema = Schema(:record([required("note", :text)]))
  expect "{registry.check(schema)}".ends_with("\nFree to change: none")

  impacts = registry.impacts(schema).filter(impact => impact.path == FieldPath("note"))
  expect impacts.map(impact => (impact.change, impact.breaks, impact.still_read_by)) == [
    (:remove, ["billing"], ["mailer"]),
    (:make_optional, ["billing"], []),
    (:change_type, ["billing", "mailer"], []),
  ]

  expect registry.withdraw("billing")
  expect free_lines(registry, schema) == ["note: remove (still read by mailer), make optional"]
}

test "a consumer that's already broken by a field's type still reads it" {
  var registry = Registry()
  registry.declare("mailer", [reads("note?", :text)])
  schema = Schema(:record([optional("note", :boolean)]))
  expect registry.check(schema).broken_consumers() == ["mailer"]
  expect free_lines(registry, schema) == ["note: remove (still read by mailer)"]
}

// Removes a field, and lists the teams that would then look for it in vain without failing.
fn left_without(teams: [Team], shape: Shape, path: FieldPath) -> List<Text> {
  after = changed(shape, path.steps, :remove, :anything) else panic("only a field can be removed")
  notices = expected_notices(teams, after)
  told = notices.get(path) else return []
  told.filter((_, found) => found.has(:never_sent)).keys().sorted()
}

test "a removal names just the consumers that would go without the field" {
  var rng = random.new(6), seen = List<Impact>()
  for _ in 0..1000 {
    var world = random_world(edit rng)
    rng.shuffle(edit world.teams)
    registry = registry_of(world.teams)
    schema = Schema(world.shape)

    var named_as_free = Map<FieldPath, List<Text>>()
    for impact in registry.impacts(schema) {
      expected = if impact.change is :remove {
        left_without(world.teams, world.shape, impact.path)
      } else {
        []
      }

      expect impact.still_read_by == expected
      if impact.breaks.is_empty() and not expected.is_empty() {
        named_as_free[impact.path] = expected
      }

      seen.push(impact)
    }

    expect registry.check(schema).still_read_by == named_as_free
  }

  // Both sorts of removal have to come up for this test to show much.
  expect seen.any(impact => impact.still_read_by.size > 1 and impact.breaks.is_empty())
  expect seen.any(impact => impact.still_read_by.size > 1 and not impact.breaks.is_empty())
}
