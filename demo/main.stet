// A team that publishes orders finds out what it owes its consumers, and tries a new schema on
// them.
import fieldneeds { Registry, Schema, case, optional, reads, required }

fn consumers() -> Registry {
  var registry = Registry()
  registry.declare("billing", [
    reads("id", :text),
    reads("lines[].cents", :integer),
    reads("payment", :cases(["card", "bank"])),
  ])

  // This team only cares about card payments.
  registry.declare("fraud", [reads("id", :text), reads("payment:card.last4", :text)])

  // This one has a general wording for other payments, and can do without a note.
  registry.declare("mailer", [
    reads("payment", :cases_or_other(["card", "bank"])),
    reads("note?", :text),
  ])

  registry
}

// The proposal adds wallets, makes last4 optional and renames note to message.
fn proposal() -> Schema {
  Schema(:record([
    required("id", :text),
    required("lines", :list(:record([required("cents", :integer), required("count", :integer)]))),
    required("payment", :variant([
      case("card", [optional("last4", :text)]),
      case("bank", [required("iban", :text)]),
      case("wallet"),
    ])),
    optional("message", :text),
  ]))
}

fn main() {
  var registry = consumers()
  Console.print("The producer must keep promising:")
  for path, obligation in registry.obligations() { Console.print("  {path}: {obligation}") }

  Console.print("\n{registry.check(proposal())}")

  _ = registry.withdraw("fraud")
  still_broken = registry.check(proposal()).broken_consumers()
  Console.print("\nIf fraud withdraws, the proposal breaks only {still_broken.join(", ")}.")
}
