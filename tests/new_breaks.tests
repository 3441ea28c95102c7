// Which of a proposed schema's breaks are new.
import fieldneeds { Schema, Shape, case, optional, reads, required }
import random
import ./comparison_model { expected_part }
import ./helpers { compare_for_team }
import ./model { registry_of }
import ./worlds { narrowed, random_proposal }

test "a wrong type is old while its words stay the same" {
  declared = [reads(".", :integer)]
  expect compare_for_team(declared, :values(["a"]), :values(["a", "b"])).is_safe()
  expect compare_for_team(declared, :text, :values(["a"])).is_safe()
  expect not compare_for_team(declared, :values(["a"]), :text).is_safe()
  expect not compare_for_team(declared, :boolean, :text).is_safe()
}

test "a narrowed type doesn't excuse a field that's made optional" {
  comparison = compare_for_team(
    [reads("a", :text)],
    :record([required("a", :number)]),
    :record([optional("a", :integer)]),
  )

  expect comparison.new_breaks.values()[0]["team"] == [:optional]
  expect comparison.already_broken.values()[0]["team"] is [:wrong_kind(:integer, :text)]
}

test "any break is old at a field that the consumer needed and never got" {
  proposed: Shape = :record([optional("a", :boolean)])
  expect compare_for_team([reads("a", :text)], :record([]), proposed).is_safe()
  expect not compare_for_team([reads("a?", :text)], :record([]), proposed).is_safe()
}

test "a field that may be left out cuts nobody off, and nor does an unknown case" {
  full: Shape = :record([required("b", :text)])
  expect not compare_for_team(
    [reads("a.b", :text)],
    :record([optional("a", full)]),
    :record([optional("a", :record([]))]),
  ).is_safe()

  expect not compare_for_team(
    [reads(".", :cases(["a"])), reads(":a.b", :text)],
    :variant([case("a", [required("b", :text)]), case("other")]),
    :variant([case("a"), case("other")]),
  ).is_safe()
}

test "reads that conflict at a record cut the consumer off from its fields" {
  declared = [reads(".", :text), reads("a", :text)]
  expect compare_for_team(declared, :record([required("a", :text)]), :record([])).is_safe()
}

test "the breaks are divided as the model divides them" {
  var rng = random.new(8), safe_count = 0, split_count = 0
  for _ in 0..3000 {
    given = random_proposal(edit rng)
    comparison = registry_of(given.teams).compare(Schema(given.current), Schema(given.proposed))
    expect comparison.new_breaks == expected_part(given, wants_old: false)
    expect comparison.already_broken == expected_part(given, wants_old: true)

    if comparison.is_safe() { safe_count += 1 }
    for path, broken in comparison.new_breaks {
      split_count += broken.count(
        (team, _) => comparison.already_broken.get(path)?.has(team) == true
      )
    }
  }

  // Each sort of answer has to come up for this test to show much.
  expect 500 < safe_count < 2500 and split_count > 20
}

test "requiring fields, narrowing types and dropping names never gives a new break" {
  var rng = random.new(9)
  for _ in 0..3000 {
    given = random_proposal(edit rng)
    proposed = narrowed(edit rng, given.current)
    expect registry_of(given.teams).compare(Schema(given.current), Schema(proposed)).is_safe()
  }
}
