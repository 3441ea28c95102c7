// An order record and its consumers, for other tests to change.
import fieldneeds { Case, Field, Registry, Schema, case, optional, reads, required }

pub fn consumers() -> Registry {
  var registry = Registry()
  registry.declare("billing", [
    reads("id", :text),
    reads("total", :integer),
    reads("status", :values(["placed", "paid"])),
    reads("payment", :cases(["card", "bank"])),
  ])

  registry.declare("fraud", [reads("customer.email", :text), reads("payment:card.last4", :text)])
  registry.declare("mailer", [
    reads("id", :text),
    reads("status", :values_or_other(["placed", "paid"])),
    reads("payment", :cases_or_other(["card", "bank"])),
    reads("note?", :text),
  ])

  registry
}

pub fn card() -> Case { case("card", [required("last4", :text)]) }

pub fn bank() -> Case { case("bank", [required("iban", :text)]) }

fn fields() -> List<Field> {
  [
    required("id", :text),
    required("total", :integer),
    required("status", :values(["placed", "paid"])),
    required("customer", :record([required("email", :text), optional("phone", :text)])),
    required("payment", :variant([card(), bank()])),
    optional("note", :text),
    required("legacy_code", :integer),
  ]
}

pub fn current() -> Schema { Schema(:record(fields())) }

pub fn without(name: Str) -> Schema {
  Schema(:record(fields().filter(field => field.name != name)))
}

pub fn with_field(changed: Field) -> Schema {
  Schema(:record(fields().filter(field => field.name != changed.name) + [changed]))
}
