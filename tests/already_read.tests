// The cases that somebody reads before they're sent, which "add variant" has to warn of.
import fieldneeds { FieldPath, Registry, Schema, case, optional, reads, required }
import random
import ./edits { changed, with_one_more_part }
import ./findings { expected_notices }
import ./helpers { free_lines }
import ./model { failures, registry_of }
import ./worlds { parts, random_proposal, shape_at }

fn only_cards() -> Schema {
  Schema(:record([required("payment", :variant([case("card", [required("last4", :text)])]))]))
}

fn early_readers() -> Registry {
  var registry = Registry()
  registry.declare("fraud", [reads("payment:card.last4", :text), reads("payment:wallet.id", :text)])
  registry.declare("tills", [
    reads(`payment:"gift card".code?`, :text),
    reads("payment:wallet", :anything),
  ])

  registry
}

test "the unsent cases that are read are named once each, and one that's only listed isn't" {
  var registry = early_readers()
  line: Text = `payment: add variant (already read: "gift card", wallet)`
  expect free_lines(registry, only_cards()) == [line]

  registry.declare("audit", [reads("payment", :cases_or_other(["card", "cash"]))])
  expect free_lines(registry, only_cards()) == [line]
}

test "a caller gets the cases that are already read as values, wherever a new case is free" {
  var registry = early_readers()
  expect registry.check(only_cards()).already_read.map((path, cases) => ("{path}", cases))
    == [("payment", ["gift card", "wallet"])]

  registry.declare("billing", [reads("payment", :cases(["card"]))])
  expect registry.check(only_cards()).already_read.is_empty()
}

test "an enumeration has no cases that are already read" {
  var registry = Registry()
  registry.declare("legacy", [reads("status:held", :anything)])
  expect free_lines(registry, Schema(:record([required("status", :values(["paid"]))])))
    == ["status: add variant"]
}

test "a case is named as already read even if its reader breaks at the variant" {
  var registry = Registry()
  registry.declare("fraud", [reads("payment:wallet.id", :text)])
  proposed = Schema(:record([optional("payment", :variant([case("card")]))]))
  expect "{registry.check(proposed)}" == """
    Breaks:
      payment: fraud needs it, but it may be left out
    Affected, but not broken:
      payment:wallet: fraud reads it, but would never get it
    Free to change:
      payment: add variant (already read: wallet)
      payment:card: change type
    """
}

// The names that follow "add variant" in a line.
fn warned_of(line: Str) -> List<Text> {
  rest = line.cut_text("add variant (already read: ").1 else return []
  rest.cut(')').0.split_text(", ").map(name => "{name}")
}

test "a new case that's called free breaks nobody, unless its line names it" {
  var rng = random.new(13), harmful_count = 0
  for _ in 0..5000 {
    given = random_proposal(edit rng)  // Some of its reads are for cases that aren't sent yet.
    before = failures(given.teams, given.current)
    notices = expected_notices(given.teams, given.current)
    for line in free_lines(registry_of(given.teams), Schema(given.current)) {
      if not line.contains("add variant") { continue }

      steps = FieldPath(line.cut_text(": ").0).steps
      var already_read = List<Text>()
      for wider in with_one_more_part(shape_at(given.current, steps)) {
        [.., (:case(name), _)] = parts(wider) else panic("a variant's new part is a case")
        if notices.has(FieldPath { steps: steps + [:case(name)] }) { already_read.push(name) }

        after = changed(given.current, steps, :change_type, wider) else panic("any type can change")
        if before.has_all(failures(given.teams, after)) { continue }
        expect warned_of(line).has(name)
        harmful_count += 1
      }

      expect warned_of(line) == already_read
    }
  }

  expect harmful_count > 20  // New cases have to break somebody for this test to show much.
}
