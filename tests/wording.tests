import fieldneeds { FieldPath, Registry, Schema, optional, reads, required }

test "an empty report says so" {
  var registry = Registry()
  registry.declare("counter", [reads(".", :number)])
  expect "{registry.check(Schema(:number))}"
    == "Breaks: none\nAffected, but not broken: none\nFree to change: none"
}

test "a report is sorted by field, and quotes odd names" {
  var registry = Registry()
  registry.declare("two\nlines", [reads("b", :integer), reads("a", :text)])
  registry.declare("mailer", [reads("c", :values_or_other(["x"]))])
  proposed = Schema(:record([optional("b", :number), required("c", :text)]))
  expect "{registry.check(proposed)}".lines() == [
    "Breaks:",
    `  a: "two\nlines" needs it, but it's never sent`,
    `  b: "two\nlines" needs an integer, but may get a number`,
    `  b: "two\nlines" needs it, but it may be left out`,
    "Affected, but not broken:",
    "  c: mailer would fall back for any text that it doesn't know",
    "Free to change: none",
  ]
}

test "a conflict is spelled out" {
  var registry = Registry()
  registry.declare("old", [reads("id?", :integer)])
  registry.declare("new", [reads("id?", :text)])
  expect "{registry.obligations()[FieldPath("id")]}"
    == "if sent, something impossible (the expectations conflict), for new, old"
}
