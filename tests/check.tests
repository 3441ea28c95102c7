import fieldneeds { Reason, Registry, Schema, case, optional, reads, required }
import ./helpers { rows }
import ./orders { bank, card, consumers, current, with_field, without }

fn breaks(registry: Registry, proposed: Schema) -> List<(Text, Text, List<Reason>)> {
  rows(registry.check(proposed).breaks)
}

test "the current schema is safe" { expect consumers().check(current()).is_safe() }

test "removing a field breaks each consumer that needs it" {
  report = consumers().check(without("id"))
  expect not report.is_safe() and report.broken_consumers() == ["billing", "mailer"]
  expect breaks(consumers(), without("id"))
    == [("id", "billing", [:missing]), ("id", "mailer", [:missing])]
}

test "each broken consumer is listed once, in order of name" {
  var registry = Registry()
  registry.declare("stock", [reads("a", :text), reads("b", :text)])
  registry.declare("idle", [])
  registry.declare("audit", [reads("b", :text)])
  registry.declare("mailer", [reads("a", :text)])
  expect registry.check(Schema(:record([]))).broken_consumers() == ["audit", "mailer", "stock"]
}

test "removing a field that's unread, or whose absence is tolerated, breaks nobody" {
  expect consumers().check(without(each("legacy_code", "note"))).is_safe()
}

test "a fault is reported where it is, and not again at each field inside it" {
  expect breaks(consumers(), without("customer")) == [("customer", "fraud", [:missing])]
  expect breaks(consumers(), with_field(required("customer", :text)))
    == [("customer", "fraud", [:wrong_kind(:text, :record)])]
}

test "a field can be at fault in two ways" {
  expect breaks(consumers(), with_field(optional("total", :number)))
    == [("total", "billing", [:optional, :wrong_kind(:number, :integer)])]
}

test "tolerating absence isn't tolerating another type" {
  expect breaks(consumers(), with_field(optional("note", :boolean)))
    == [("note", "mailer", [:wrong_kind(:boolean, :text)])]
}

test "a new value or case breaks only the reader with no fallback" {
  expect breaks(consumers(), with_field(required("status", :values(["placed", "held", "paid"]))))
    == [("status", "billing", [:unknown_names(["held"])])]
  expect breaks(
    consumers(),
    with_field(required("payment", :variant([card(), bank(), case("cash")]))),
  ) == [("payment", "billing", [:unknown_names(["cash"])])]
}

test "a read inside one case isn't affected by the others, or by losing that case" {
  expect consumers()
    .check(with_field(required("payment", :variant([card(), case("bank")]))))
    .is_safe()
  expect consumers().check(with_field(required("payment", :variant([bank()])))).is_safe()
  expect breaks(consumers(), with_field(required("payment", :variant([case("card"), bank()]))))
    == [("payment:card.last4", "fraud", [:missing])]
}

test "a consumer that's ready for a new case is held to what it reads there" {
  var registry = Registry()
  registry.declare("early", [reads("payment:cash.till", :integer)])
  expect registry.check(current()).is_safe()
  expect breaks(registry, with_field(required("payment", :variant([card(), case("cash")]))))
    == [("payment:cash.till", "early", [:missing])]
}

test "a fallback in one read doesn't cover another read of the same position" {
  var registry = Registry()
  registry.declare("mixed", [
    reads("status", :values_or_other([])),
    reads("status", :values(["paid"])),
  ])
  expect breaks(registry, current()) == [("status", "mixed", [:unknown_names(["placed"])])]
}

test "names are compared byte for byte" {
  near_miss: Text = each("Café", "café ", "cafe\u{301}")
  var registry = Registry()
  registry.declare("menu", [reads(`"café"`, :text), reads("kind", :values(["café"]))])
  proposed = Schema(:record([required(near_miss, :text), required("kind", :values([near_miss]))]))
  expect breaks(registry, proposed)
    == [(`"café"`, "menu", [:missing]), ("kind", "menu", [:unknown_names([near_miss])])]
}

test "a consumer that takes a map for a record breaks, and protects nothing inside it" {
  var registry = Registry()
  registry.declare("ops", [reads("labels.env?", :text)])
  expect "{registry.check(Schema(:record([required("labels", :map(:text))])))}" == """
    Breaks:
      labels: ops needs a record, but may get a map
    Affected, but not broken: none
    Free to change:
      labels.*: change type
    """
}

test "half a surrogate pair in a path reads the field that's named U+FFFD" {
  var registry = Registry()
  registry.declare("menu", [reads(`"\ud800"`, :text)])
  proposed = Schema(:record([required("\u{fffd}", :text)]))
  expect "{registry.check(proposed)}" == """
    Breaks: none
    Affected, but not broken: none
    Free to change: none
    """
}
