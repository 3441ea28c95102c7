import fieldneeds { FieldPath, InvalidPath, Obligation, Promise, Registry, reads }

fn promise_at(registry: Registry, path: Str) -> Promise? {
  registry.obligations().get(FieldPath(path))?.promise
}

test "nothing is owed until someone reads something" {
  var registry = Registry()
  registry.declare("idle", [])
  expect registry.obligations().is_empty()
}

test "a read with a malformed path is refused" {
  expect reads("a..b", :text) fails InvalidPath { offset: 2, .. }
}

test "a read needs each position on its way, and each field tolerates absence by itself" {
  var registry = Registry()
  registry.declare("billing", [reads("discount?.lines[].code", :text)])
  expect registry.obligations().map((path, obligation) => ("{path}", obligation.promise)) == [
    (".", Promise { allowed: :record }),
    ("discount", Promise { allowed: :record }),
    ("discount.lines", Promise { is_required: true, allowed: :list }),
    ("discount.lines[]", Promise { allowed: :record }),
    ("discount.lines[].code", Promise { is_required: true, allowed: :text }),
  ]
}

test "a field can be required in one variant alone" {
  var registry = Registry()
  registry.declare("fraud", [reads(":card.holder", :text), reads(":bank.holder?", :text)])
  expect promise_at(registry, ".") == Promise { allowed: :variant }
  expect promise_at(registry, ":card.holder") == Promise { is_required: true, allowed: :text }
  expect promise_at(registry, ":bank.holder") == Promise { allowed: :text }
}

test "only the values that everyone without a fallback understands may be sent" {
  var registry = Registry()
  registry.declare("billing", [reads("status?", :values(["new", "paid", "void"]))])
  registry.declare("mailer", [reads("status", :values_or_other(["sent"]))])
  registry.declare("stock", [reads("status?", :values(["paid", "new", "lost"]))])
  expect registry.obligations()[FieldPath("status")] == Obligation {
    promise: Promise { is_required: true, allowed: :values(Set.of(["new", "paid"])) },
    owed_to: ["billing", "mailer", "stock"],
  }
}

test "conflicting expectations allow nothing, and `needs` shows who wants what" {
  var registry = Registry()
  registry.declare("old", [reads("id", :integer)])
  registry.declare("new", [reads("id", :text)])
  expect promise_at(registry, "id") == Promise { is_required: true, allowed: :nothing }
  expect registry.needs()[FieldPath("id")].map((name, promise) => (name, promise.allowed))
    == [("old", :integer), ("new", :text)]
}

test "a consumer that can do with anything, or without, is owed nothing" {
  var registry = Registry()
  registry.declare("archive", [reads("note?", :anything), reads("id?", :anything)])
  registry.declare("billing", [reads("id", :text)])
  expect promise_at(registry, "note") is none
  expect registry.obligations()[FieldPath("id")].owed_to == ["billing"]
}

test "declaring again replaces a consumer's reads" {
  var registry = Registry()
  registry.declare("billing", [reads("id", :text)])
  registry.declare("billing", [reads("total", :number)])
  expect promise_at(registry, "id") is none and promise_at(registry, "total") is not none
}

test "withdrawing the consumer that ruled a case out reveals no new obligation" {
  var registry = Registry()
  registry.declare("strict", [reads("pay", :cases(["card"]))])
  registry.declare("fraud", [reads("pay:bank.iban", :text)])
  before = promise_at(registry, "pay:bank.iban")

  expect registry.withdraw("strict") and not registry.withdraw("strict")
  expect before is not none and promise_at(registry, "pay:bank.iban") == before
  expect promise_at(registry, "pay") == Promise { is_required: true, allowed: :variant }
}
