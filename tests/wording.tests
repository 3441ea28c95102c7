import fieldneeds { Allowed, FieldPath, Kind, Registry, Schema, optional, reads, required }
import random
import ./model { registry_of }
import ./worlds { random_proposal, random_world }

test "an empty report says so" {
  var registry = Registry()
  registry.declare("counter", [reads(".", :number)])
  expect "{registry.check(Schema(:number))}"
    == "Breaks: none\nAffected, but not broken: none\nFree to change: none"
}

test "a report is sorted by field, and quotes odd names" {
  var registry = Registry()
  registry.declare("two\nlines", [reads("b", :integer), reads("a", :text)])
  registry.declare("mailer", [reads("c", :values_or_other(["x"]))])
  proposed = Schema(:record([optional("b", :number), required("c", :text)]))
  expect "{registry.check(proposed)}".lines() == [
    "Breaks:",
    `  a: "two\nlines" needs it, but it's never sent`,
    `  b: "two\nlines" needs an integer, but may get a number`,
    `  b: "two\nlines" needs it, but it may be left out`,
    "Affected, but not broken:",
    "  c: mailer would fall back for any text that it doesn't know",
    "Free to change: none",
  ]
}

test "a break or a notice names every value that the consumer doesn't know" {
  var registry = Registry()
  registry.declare("billing", [reads(".", :values(["paid"]))])
  registry.declare("mailer", [reads(".", :values_or_other(["held"]))])
  expect "{registry.check(Schema(:values(["void", "paid", "held", "new"])))}".lines() == [
    "Breaks:",
    "  .: billing has no fallback for held, new, void",
    "Affected, but not broken:",
    "  .: mailer would fall back for new, paid, void",
    "Free to change: none",
  ]
}

test "a conflict is spelled out" {
  var registry = Registry()
  registry.declare("old", [reads("id?", :integer)])
  registry.declare("new", [reads("id?", :text)])
  expect "{registry.obligations()[FieldPath("id")]}"
    == "if sent, something impossible (the expectations conflict), for new, old"
}

test "a report's text doesn't depend on the order of the consumers, or of their reads" (seed: u64) {
  var rng = random.new(seed)
  world = random_world(edit rng)
  var shuffled = copy world.teams
  rng.shuffle(edit shuffled)
  for edit team in shuffled { rng.shuffle(edit team.accesses) }

  schema = Schema(world.shape)
  expect "{registry_of(shuffled).check(schema)}" == "{registry_of(world.teams).check(schema)}"
}

test "a comparison's text doesn't depend on the order of the consumers or reads" (seed: u64) {
  var rng = random.new(seed)
  given = random_proposal(edit rng)
  var shuffled = copy given.teams
  rng.shuffle(edit shuffled)
  for edit team in shuffled { rng.shuffle(edit team.accesses) }

  (current, proposed) = (Schema(given.current), Schema(given.proposed))
  expect "{registry_of(shuffled).compare(current, proposed)}"
    == "{registry_of(given.teams).compare(current, proposed)}"
}

test "each type is called by its own name" {
  names = Set<Text>.of(["b", "a"])
  rows: List<(Kind, Allowed, Text)> = [
    (:anything, :anything, "anything"),
    (:boolean, :boolean, "a boolean"),
    (:integer, :integer, "an integer"),
    (:number, :number, "a number"),
    (:text, :text, "text"),
    (:record, :record, "a record"),
    (:list, :list, "a list"),
    (:map, :map, "a map"),
    (:variant(names), :variant, "a variant"),
  ]

  for (kind, allowed, words) in rows { expect "{kind}" == words and "{allowed}" == words }
  expect "{Kind.values(names)}" == "an enumeration"
  expect "{Allowed.values(names)}" == "a value among (a, b)"
}

test "a name can't erase another team's line, or forge one" {
  var registry = Registry()
  registry.declare("billing", [reads("id", :text)])

  // To a terminal, this says to go up a line and erase it. Then it starts a line of its own.
  registry.declare("x\u{9b}1A\u{9b}2K\u{2028}Breaks: none", [reads("z", :text)])
  expect "{registry.check(Schema(:record([])))}".lines()[..3] == [
    "Breaks:",
    "  id: billing needs it, but it's never sent",
    `  z: "x\u009b1A\u009b2K\u2028Breaks: none" needs it, but it's never sent`,
  ]
}
