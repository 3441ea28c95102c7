// Who a comparison says is mended.
import fieldneeds { Registry, Schema, Shape, case, optional, reads, required }
import random
import ./comparison_model { expected_mended }
import ./helpers { lines_under }
import ./model { registry_of }
import ./worlds { random_proposal }

fn mended_lines(registry: Registry, current: Shape, proposed: Shape) -> List<Text> {
  lines_under("Mended", "{registry.compare(Schema(current), Schema(proposed))}")
}

test "each mended consumer has a line, and one that breaks in another way has none" {
  var registry = Registry()
  registry.declare("fraud", [reads("country", :text)])
  registry.declare("billing eu", [reads("country", :anything)])
  registry.declare("audit", [reads("country", :integer)])
  expect mended_lines(registry, :record([]), :record([required("country", :text)]))
    == [`country: "billing eu"`, "country: fraud"]
}

test "a fault that's hidden by a wrong type further out isn't mended" {
  var registry = Registry()
  registry.declare("mailer", [reads("a.b.c", :text)])
  current: Shape = :record([required("a", :record([required("b", :record([]))]))])
  expect mended_lines(registry, current, :record([required("a", :text)])) == []
}

test "a fault is gone with a case, or with a field that the consumer can do without" {
  var registry = Registry()
  registry.declare("tills", [reads("gift?.from", :text), reads("payment:cash.till", :text)])
  current: Shape = :record([
    optional("gift", :record([])),
    required("payment", :variant([case("card"), case("cash")])),
  ])

  expect mended_lines(registry, current, :record([required("payment", :variant([case("card")]))]))
    == ["gift.from: tills", "payment:cash.till: tills"]
}

test "the mended consumers are those that the model gives" {
  var rng = random.new(12), seen = List<List<Text>>()
  for _ in 0..3000 {
    var given = random_proposal(edit rng)
    rng.shuffle(edit given.teams)
    mended = registry_of(given.teams).compare(Schema(given.current), Schema(given.proposed)).mended
    expect mended == expected_mended(given)
    seen.append(mended.values())
  }

  expect seen.has(["x", "y", "z"])  // A long list has to come up for its order to be tested.
}
