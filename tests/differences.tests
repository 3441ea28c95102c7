// What a comparison lists as changed, and whom it says that each change breaks.
import fieldneeds { Case, Difference, Registry, Schema, Shape, case, optional, reads, required }
import random
import ./comparison_model { Line, expected_blame, expected_differences }
import ./helpers { lines_under }
import ./model { failures, registry_of }
import ./worlds { random_proposal }

// With no consumers, the changes are all that's printed under the five headings.
fn changes(current: Shape, proposed: Shape) -> List<Text> {
  text = "{Registry().compare(Schema(current), Schema(proposed))}"
  lines = lines_under("Changes", text)
  expect text.lines().size == 5 + lines.size
  lines
}

test "order is no difference, and a rename is two" {
  current: Shape = :record([required("id", :text), required("status", :values(["new", "paid"]))])
  reordered: Shape = :record([required("status", :values(["paid", "new"])), required("id", :text)])
  renamed: Shape = :record([required("key", :text), required("status", :values(["new", "a b"]))])
  expect changes(current, reordered) == []
  expect changes(current, renamed)
    == ["id: removed", "key: added", "status: drops paid", `status: gains "a b"`]
}

test "a position can have several changes" {
  expect changes(
    :record([optional("a", :values(["x"]))]),
    :record([required("a", :variant([case("y")]))]),
  ) == ["a: made required", "a: type changed from an enumeration to a variant"]
  expect changes(
    :record([required("a", :values(["x"]))]),
    :record([optional("a", :values(["z", "y"]))]),
  ) == ["a: drops x", "a: gains y", "a: gains z", "a: made optional"]
}

test "nothing more is listed for or inside what came, went or changed its type" {
  inner: Shape = :record([optional("deep", :values(["x"]))])
  expect changes(:record([optional("a", inner)]), :record([optional("b", inner)]))
    == ["a: removed", "b: added"]
  expect changes(
    :variant([Case { name: "a", payload: inner }]),
    :variant([Case { name: "b", payload: inner }]),
  ) == [".: drops a", ".: gains b"]
  expect changes(inner, :list(inner)) == [".: type changed from a record to a list"]
  expect changes(:map(inner), inner) == [".: type changed from a map to a record"]
}

test "the changes are those that a walk of both shapes finds, once each" {
  var rng = random.new(7), seen = List<Difference>()
  for _ in 0..3000 {
    given = random_proposal(edit rng)
    var lines = List<Line>()
    for path, found in Registry().compare(Schema(given.current), Schema(given.proposed)).changes {
      expect not found.is_empty()
      for difference, _ in found { lines.push((path, difference)) }
    }

    expected = expected_differences(given.current, given.proposed)
    expect Set.of(lines) == Set.of(expected) and lines.size == expected.size
    seen.append(lines.map(line => line.1))
  }

  // Each sort of change has to come up for this test to show much.
  expect Set.of(seen).has_all(Set.of([:added, :removed, :made_optional, :made_required]))
  expect Set.of(seen).has_all(Set.of([:gains("a"), :drops("a"), :type_changed(:record, :list)]))
}

test "a break deep inside an addition is blamed on the outermost one" {
  var registry = Registry()
  registry.declare("tills b", [reads("a.b.c?:x.d", :text), reads("a.b.c?:x.e", :text)])
  registry.declare("audit", [reads("a.b.c?", :text)])
  within = each(optional("c", :variant([case("x")])), required("c", :variant([case("x")])))
  current = Schema(:record([required("a", :record([required("b", :record([]))]))]))
  proposed = Schema(:record([required("a", :record([required("b", :record([within]))]))]))
  expect "{registry.compare(current, proposed)}".lines()[..3]
    == ["Changes:", `  a.b.c: added (breaks audit, "tills b")`, "New breaks:"]
}

test "each change names those that it gives a new break, and so everyone who could read before" {
  var rng = random.new(10), seen = Set<Difference>()
  for _ in 0..3000 {
    var given = random_proposal(edit rng)
    rng.shuffle(edit given.teams)
    comparison = registry_of(given.teams).compare(Schema(given.current), Schema(given.proposed))
    var blame = Map<Line, List<Text>>()
    for path, found in comparison.changes {
      for difference, broken in found {
        if broken.is_empty() { continue }
        blame[(path, difference)] = broken
        seen.add(difference)
      }
    }

    expect blame == expected_blame(given)

    failed_before = failures(given.teams, given.current).map(found => found.1)
    for (_, team) in failures(given.teams, given.proposed) {
      expect failed_before.has(team) or blame.any((_, broken) => broken.has(team))
    }
  }

  // Each sort of cause has to come up for this test to show much.
  expect seen.has_all(Set.of([:added, :removed, :made_optional, :gains("a")]))
  expect seen.has(:type_changed(:boolean, :enumeration))
}
