import fieldneeds { Case, Notice, Registry, Schema, Shape, case, optional, reads, required }
import ./helpers { rows }
import ./orders { bank, card, consumers, current, with_field, without }

fn notices(registry: Registry, proposed: Schema) -> List<(Text, Text, List<Notice>)> {
  rows(registry.check(proposed).notices)
}

test "there's no notice when everyone gets what they read" {
  expect notices(consumers(), current()) == []
  expect notices(consumers(), without("legacy_code")) == []
}

test "a consumer that tolerates a removal gets a notice" {
  expect notices(consumers(), without("note")) == [("note", "mailer", [:never_sent])]
}

test "a consumer that reads inside a dropped case gets a notice" {
  expect notices(consumers(), with_field(required("payment", :variant([bank()]))))
    == [("payment:card", "fraud", [:never_sent])]
}

test "a consumer whose fallback would be used gets a notice" {
  expect notices(consumers(), with_field(required("payment", :variant([card(), case("cash")]))))
    == [("payment", "mailer", [:falls_back(["cash"])])]
  expect notices(consumers(), with_field(required("status", :values(["paid", "held"]))))
    == [("status", "mailer", [:falls_back(["held"])])]
  expect notices(consumers(), with_field(required("status", :text)))
    == [("status", "mailer", [:open_text])]
}

test "a break isn't repeated as a notice" {
  expect notices(consumers(), without(each("id", "customer", "payment"))) == []
  expect notices(consumers(), with_field(required("customer", :text))) == []
  expect notices(consumers(), with_field(optional("status", :text))) == []
}

test "several reads under one absent field make one notice" {
  var registry = Registry()
  registry.declare("gifts", [reads("gift?.from", :text), reads("gift?.message", :text)])
  expect notices(registry, current()) == [("gift", "gifts", [:never_sent])]
}

test "a consumer keeps each of its notices at one path" {
  var registry = Registry()
  registry.declare("mailer", [
    reads("status", :values_or_other(["paid"])),
    reads("status", :values_or_other(["placed"])),
  ])

  expect notices(registry, current())
    == [("status", "mailer", [:falls_back(["placed"]), :falls_back(["paid"])])]
}

// It lists only cards, but it has code of its own for cash.
fn tills() -> Registry {
  var registry = Registry()
  registry.declare("tills", [
    reads("payment", :cases_or_other(["card"])),
    reads("payment:cash.till", :integer),
  ])

  registry
}

fn paid_by(cases: [Case]) -> Schema { Schema(:record([required("payment", :variant(cases))])) }

fn cash() -> Case { case("cash", [required("till", :integer)]) }

test "a consumer that breaks inside a case isn't also said to fall back for it" {
  expect "{tills().check(paid_by([case("card"), case("cash")]))}".lines()[..3] == [
    "Breaks:",
    "  payment:cash.till: tills needs it, but it's never sent",
    "Affected, but not broken: none",
  ]
}

test "a case is left out of the notice only for the consumer that reads inside it" {
  var registry = tills()
  registry.declare("mailer", [reads("payment", :cases_or_other(["card"]))])
  expect "{registry.check(paid_by([case("card"), cash(), case("wallet")]))}".lines()[..5] == [
    "Breaks: none",
    "Affected, but not broken:",
    "  payment: mailer would fall back for cash, wallet",
    "  payment: tills would fall back for wallet",
    "Free to change:",
  ]
}

test "reading inside a case doesn't make up for a list that rules it out" {
  var registry = Registry()
  registry.declare("tills", [
    reads("payment:cash.till", :integer),
    reads("payment", :cases(["card"])),
  ])
  expect "{registry.check(paid_by([case("card"), cash()]))}".lines()[..3]
    == ["Breaks:", "  payment: tills has no fallback for cash", "Affected, but not broken: none"]
}

test "a case that's read is left out of each notice for its variant, and for no other" {
  payment: Shape = :variant([case("card"), cash(), case("wallet")])
  var registry = Registry()
  registry.declare("tills", [
    reads("payment", :cases_or_other(["card"])),
    reads(each("payment:cash", "payment:cash.till"), :anything),
    reads("payment", :cases_or_other(["card", "cash"])),
    reads("payment", :cases_or_other(["wallet"])),
    reads("refund", :cases_or_other(["card"])),
  ])

  proposed = Schema(:record([required("payment", payment), required("refund", payment)]))
  expect notices(registry, proposed) == [
    ("payment", "tills", [:falls_back(["wallet"]), :falls_back(["card"])]),
    ("refund", "tills", [:falls_back(["cash", "wallet"])]),
  ]
}
