// Who still reads a field that could be removed.
import fieldneeds { FieldPath, Registry, Schema, optional, reads, required }
import ./helpers { free_lines }

test "a free removal names its readers once each, in order of name" {
  var registry = Registry()
  registry.declare("mailer", [reads("note?", :text), reads("note?", :text)])
  registry.declare("audit", [reads("note?", :anything)])
  schema = Schema(:record([required("note", :text), optional("coupon", :text)]))
  expect free_lines(registry, schema)
    == ["coupon: remove, change type", "note: remove (still read by audit, mailer), make optional"]

  expect registry.check(schema).still_read_by.map((path, readers) => ("{path}", readers))
    == [("note", ["audit", "mailer"])]
}

test "reading inside a field is reading it, and taking the record around it as anything isn't" {
  var registry = Registry()
  registry.declare("billing eu", [reads("discount?.percent", :integer)])
  registry.declare("archive", [reads(".", :anything)])
  schema = Schema(:record([
    optional("discount", :record([required("percent", :integer), required("code", :text)])),
  ]))

  expect free_lines(registry, schema) == [
    "discount.code: remove, make optional, change type",
    `discount: remove (still read by "billing eu")`,
  ]
}

test "a consumer that a removal breaks isn't one of its remaining readers" {
  var registry = Registry()
  registry.declare("billing", [reads("note", :text), reads("note?", :text)])
  registry.declare("mailer", [reads("note?", :text)])
  schema = Schema(:record([required("note", :text)]))
  expect "{registry.check(schema)}".ends_with("\nFree to change: none")

  impacts = registry.impacts(schema).filter(impact => impact.path == FieldPath("note"))
  expect impacts.map(impact => (impact.change, impact.breaks, impact.still_read_by)) == [
    (:remove, ["billing"], ["mailer"]),
    (:make_optional, ["billing"], []),
    (:change_type, ["billing", "mailer"], []),
  ]

  expect registry.withdraw("billing")
  expect free_lines(registry, schema) == ["note: remove (still read by mailer), make optional"]
}

test "a consumer that's already broken by a field's type still reads it" {
  var registry = Registry()
  registry.declare("mailer", [reads("note?", :text)])
  schema = Schema(:record([optional("note", :boolean)]))
  expect registry.check(schema).broken_consumers() == ["mailer"]
  expect free_lines(registry, schema) == ["note: remove (still read by mailer)"]
}
