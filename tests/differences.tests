// What a comparison lists as changed.
import fieldneeds { Case, Difference, Registry, Schema, Shape, case, optional, required }
import random
import ./comparison_model { Line, expected_differences }
import ./worlds { random_proposal }

// What's printed under the first heading, when there are no consumers.
fn changes(current: Shape, proposed: Shape) -> List<Text> {
  lines = "{Registry().compare(Schema(current), Schema(proposed))}".lines()
  lines.filter_map(line => "{try line.strip_prefix("  ")}")
}

test "order is no difference, and a rename is two" {
  current: Shape = :record([required("id", :text), required("status", :values(["new", "paid"]))])
  reordered: Shape = :record([required("status", :values(["paid", "new"])), required("id", :text)])
  renamed: Shape = :record([required("key", :text), required("status", :values(["new", "a b"]))])
  expect changes(current, reordered) == []
  expect changes(current, renamed)
    == ["id: removed", "key: added", "status: drops paid", `status: gains "a b"`]
}

test "a position can have several changes" {
  expect changes(
    :record([optional("a", :values(["x"]))]),
    :record([required("a", :variant([case("y")]))]),
  ) == ["a: made required", "a: type changed from an enumeration to a variant"]
  expect changes(
    :record([required("a", :values(["x"]))]),
    :record([optional("a", :values(["z", "y"]))]),
  ) == ["a: drops x", "a: gains y", "a: gains z", "a: made optional"]
}

test "nothing more is listed for or inside what came, went or changed its type" {
  inner: Shape = :record([optional("deep", :values(["x"]))])
  expect changes(:record([optional("a", inner)]), :record([optional("b", inner)]))
    == ["a: removed", "b: added"]
  expect changes(
    :variant([Case { name: "a", payload: inner }]),
    :variant([Case { name: "b", payload: inner }]),
  ) == [".: drops a", ".: gains b"]
  expect changes(inner, :list(inner)) == [".: type changed from a record to a list"]
  expect changes(:map(inner), inner) == [".: type changed from a map to a record"]
}

test "the changes are those that a walk of both shapes finds, once each" {
  var rng = random.new(7), seen = List<Difference>()
  for _ in 0..3000 {
    given = random_proposal(edit rng)
    var lines = List<Line>()
    for path, found in Registry().compare(Schema(given.current), Schema(given.proposed)).changes {
      expect not found.is_empty()
      for difference in found { lines.push((path, difference)) }
    }

    expected = expected_differences(given.current, given.proposed)
    expect Set.of(lines) == Set.of(expected) and lines.size == expected.size
    seen.append(lines.map(line => line.1))
  }

  // Each sort of change has to come up for this test to show much.
  expect Set.of(seen).has_all(Set.of([:added, :removed, :made_optional, :made_required]))
  expect Set.of(seen).has_all(Set.of([:gains("a"), :drops("a"), :type_changed(:record, :list)]))
}
