// The notices that a comparison gives.
import fieldneeds { Notice, Read, Schema, Shape, case, reads }
import random
import ./comparison_model { expected_newly_affected }
import ./helpers { compare_for_team }
import ./model { registry_of }
import ./worlds { random_proposal }

// What one consumer is told about the whole record.
fn told(declared: List<Read>, current: Shape, proposed: Shape) -> List<Notice> {
  affected = compare_for_team(declared, current, proposed).newly_affected
  affected.filter((path, _) => path.steps.is_empty()).values().flat_map(found => found["team"])
}

test "notices that are left with the same new names are given once" {
  declared = [reads(".", :values_or_other(["a"])), reads(".", :values_or_other(["b"]))]
  expect told(declared, :values(["a", "b"]), :values(["a", "b"])) == []
  expect told(declared, :values(["a", "b"]), :values(["a", "b", "c"])) == [:falls_back(["c"])]
}

test "a fallback for any text covers each name, and not the other way around" {
  declared = [reads(".", :values_or_other(["a"]))]
  expect told(declared, :text, :text) == []
  expect told(declared, :text, :values(["a", "b"])) == []
  expect told(declared, :values(["a", "b"]), :text) == [:open_text]
}

test "a consumer that broke on the text had no notice, so its fallback is new" {
  declared = [reads(".", :values_or_other(["a"])), reads(".", :values(["a", "b"]))]
  expect told(declared, :text, :values(["a", "b"])) == [:falls_back(["b"])]
}

test "the dropped names from all of a consumer's lists make one notice" {
  declared = [reads(".", :values(["c", "a", "c"])), reads(".", :values_or_other(["a", "b", "x"]))]
  expect told(declared, :values(["a", "b", "c", "d"]), :values(["a"]))
    == [:no_longer_gets(["b", "c"])]
}

test "a notice of lost names leaves out a dropped case that's read, and keeps the others" {
  declared = [reads(".", :cases(["a", "b", "c"])), reads(each(":b", ":b.id?"), :anything)]
  expect told(declared, :variant([case("a"), case("b"), case("c")]), :variant([case("a")]))
    == [:no_longer_gets(["c"])]
}

test "a consumer whose breaks there are all old is told of a dropped value or case" {
  expect told([reads(".", :values(["a"]))], :values(["a", "b"]), :values(["b"]))
    == [:no_longer_gets(["a"])]
  expect told([reads(".", :cases(["a"]))], :variant([case("a"), case("b")]), :variant([case("b")]))
    == [:no_longer_gets(["a"])]
}

test "only the change from text to an enumeration loses a listed value" {
  declared = [reads(".", :values_or_other(["a", "b"]))]
  expect told(declared, :text, :values(["a"])) == [:no_longer_gets(["b"])]

  other: Shape = each(:anything, :integer, :variant([case("a"), case("b")]))
  expect told(declared, other, :values(["a"])) == []
  expect told(declared, :values(["a", "b"]), other) == []
}

test "no change of type loses a listed case" {
  declared = [reads(".", :cases_or_other(["a", "b"]))]
  expect told(declared, :text, :values(["a"])) == []
  expect told(declared, each(:anything, :text, :values(["a", "b"])), :variant([case("a")])) == []
}

test "a comparison's notices are those that the model gives" {
  var rng = random.new(11), seen = List<List<Notice>>()
  for _ in 0..3000 {
    given = random_proposal(edit rng)
    comparison = registry_of(given.teams).compare(Schema(given.current), Schema(given.proposed))
    expect comparison.newly_affected == expected_newly_affected(given)
    seen.append(comparison.newly_affected.values().flat_map(by_team => by_team.values()))
  }

  // Each sort of answer has to come up for this test to show much.
  expect seen.has([:never_sent]) and seen.has([:open_text])
  expect seen.any(notices => notices is [:falls_back(_), :no_longer_gets(_)])
  expect seen.any(notices => notices is [:no_longer_gets([_, _])])
}
