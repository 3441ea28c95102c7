// The cases that somebody reads before they're sent, which "add variant" has to warn of.
import fieldneeds { Registry, Schema, case, optional, reads, required }
import ./helpers { free_lines }

fn only_cards() -> Schema {
  Schema(:record([required("payment", :variant([case("card", [required("last4", :text)])]))]))
}

fn waiting() -> Registry {
  var registry = Registry()
  registry.declare("fraud", [reads("payment:card.last4", :text), reads("payment:wallet.id", :text)])
  registry.declare("tills", [
    reads(`payment:"gift card".code?`, :text),
    reads("payment:wallet", :anything),
  ])

  registry
}

test "the unsent cases that are read are named once each, and one that's only listed isn't" {
  var registry = waiting()
  line: Text = `payment: add variant (already read: "gift card", wallet)`
  expect free_lines(registry, only_cards()) == [line]

  registry.declare("audit", [reads("payment", :cases_or_other(["card", "cash"]))])
  expect free_lines(registry, only_cards()) == [line]
}

test "a caller gets the names as values, wherever a new case is free" {
  var registry = waiting()
  expect registry.check(only_cards()).already_read.map((path, cases) => ("{path}", cases))
    == [("payment", ["gift card", "wallet"])]

  registry.declare("billing", [reads("payment", :cases(["card"]))])
  expect registry.check(only_cards()).already_read.is_empty()
}

test "an enumeration has no cases to wait for" {
  var registry = Registry()
  registry.declare("legacy", [reads("status:held", :anything)])
  expect free_lines(registry, Schema(:record([required("status", :values(["paid"]))])))
    == ["status: add variant"]
}

test "a case is named as already read even if its reader breaks at the variant" {
  var registry = Registry()
  registry.declare("fraud", [reads("payment:wallet.id", :text)])
  proposed = Schema(:record([optional("payment", :variant([case("card")]))]))
  expect "{registry.check(proposed)}" == """
    Breaks:
      payment: fraud needs it, but it may be left out
    Affected, but not broken:
      payment:wallet: fraud reads it, but would never get it
    Free to change:
      payment: add variant (already read: wallet)
      payment:card: change type
    """
}
