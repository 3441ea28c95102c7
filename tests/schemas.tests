import fieldneeds { FieldPath, Schema, Slot, case, optional, required }
import random
import ./worlds { positions, random_shape }

test "a schema has a slot for each position, outer ones first" {
  schema = Schema(:record([
    optional("tags", :list(:text)),
    required("totals", :map(:number)),
    required("pay", :variant([case("cash"), case("card", [required("last4", :text)])])),
  ]))

  expect schema.slots.map((path, _) => "{path}") == [
    ".", "tags", "tags[]", "totals", "totals.*", "pay", "pay:cash", "pay:card", "pay:card.last4",
  ]
  expect schema.slots[FieldPath("tags")] == Slot { kind: :list, is_optional: true }
  expect schema.slots[FieldPath("tags[]")] == Slot { kind: :text, is_optional: false }
  expect schema.slots[FieldPath("pay")].kind == :variant(Set.of(["card", "cash"]))
}

test "the slots are in the order that the producer wrote them" (seed: u64) {
  var rng = random.new(seed)
  shape = random_shape(edit rng, 4)
  expect Schema(shape).slots.map((path, _) => path.steps) == positions(shape)
}

fn refusal(shape: fieldneeds.Shape) -> Text {
  _ = Schema(:record([required("outer", shape)])) catch e { return "{e}" }
  "accepted"
}

test "a name can't be listed twice" {
  shape: fieldneeds.Shape = each(
    :record([required("a", :text), optional("a", :integer)]),
    :values(["a", "b", "a"]),
    :variant([case("a"), case("a")]),
  )

  expect refusal(shape) == `"a" is listed twice at outer`
}

test "an enumeration or a variant needs a name, but a record may be empty" {
  expect refusal(:values([])) == "no values or cases are listed at outer"
  expect refusal(:list(:variant([]))) == "no values or cases are listed at outer[]"
  expect refusal(:record([])) == "accepted"
}

test "of several faults, the first is reported, and a record's own comes before those inside it" {
  expect refusal(:record([required("a", :values([])), required("a", :text)]))
    == `"a" is listed twice at outer`
  expect refusal(:record([required("b", :list(:values([]))), required("a", :values([]))]))
    == "no values or cases are listed at outer.b[]"
}
