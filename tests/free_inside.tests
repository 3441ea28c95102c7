// One line for a field that can go altogether, in place of one for each position inside it.
import fieldneeds { FieldPath, Registry, Schema, case, optional, reads, required }
import random
import ./edits { changed, changed_inside }
import ./helpers { free_lines, only, record }
import ./model { failing_teams, registry_of }
import ./worlds { parts, positions, random_world, shape_at }

test "an unread record has one line, and the report's values still have its parts" {
  registry = only("billing", [reads("id", :text)])
  screen = required("screen", :record([required("width", :integer)]))
  client = required("client", :record([required("ip", :text), screen]))
  schema = record([required("id", :text), client])
  expect free_lines(registry, schema)
    == ["client: remove, make optional, change type, any change inside it"]

  expect registry.check(schema).free.map((path, changes) => ("{path}", changes)) == [
    ("client", [:remove, :make_optional, :change_type]),
    ("client.ip", [:remove, :make_optional, :change_type]),
    ("client.screen", [:remove, :make_optional, :change_type]),
    ("client.screen.width", [:remove, :make_optional, :change_type, :allow_fractions]),
  ]
}

test "an unread record inside one that's read has one line" {
  address = required("address", :record([required("city", :text), optional("line2", :text)]))
  fields = [required("id", :text), required("email", :text), address]
  registry = only("mailer", [reads("customer.email", :text)])
  expect free_lines(registry, record([required("customer", :record(fields))])) == [
    "customer.address: remove, make optional, change type, any change inside it",
    "customer.id: remove, make optional, change type",
  ]
}

test "a list, a map and a variant have positions inside, unlike an enumeration or an empty record" {
  schema = record([
    required("tags", :list(:text)),
    optional("labels", :map(:integer)),
    required("payment", :variant([case("cash"), case("card", [required("last4", :text)])])),
    required("extra", :record([])),
    required("status", :values(["new", "paid"])),
  ])

  expect free_lines(Registry(), schema) == [
    ".: change type",
    "extra: remove, make optional, change type",
    "labels: remove, change type, any change inside it",
    "payment: remove, make optional, change type, add variant, any change inside it",
    "status: remove, make optional, change type, add variant",
    "tags: remove, make optional, change type, any change inside it",
  ]
}

test "a field that's read as anything takes the ending only if it's free to remove" {
  registry = only("audit", [reads("debug?", :anything), reads("raw", :anything)])
  schema = record([
    optional("debug", :record([required("host", :text)])),
    required("raw", :record([required("body", :text)])),
  ])

  expect free_lines(registry, schema) == [
    "debug: remove (still read by audit), change type, any change inside it",
    "raw.body: remove, make optional, change type",
    "raw: change type",
  ]
}

test "a case never takes the ending, and a field inside it does" {
  payment = required("payment", :variant([
    case("card", [required("last4", :text)]),
    case("bank", [required("account", :record([required("iban", :text)]))]),
  ]))

  expect free_lines(only("fraud", [reads("payment:card.last4", :text)]), record([payment])) == [
    "payment: add variant",
    "payment:bank.account: remove, make optional, change type, any change inside it",
    "payment:bank: change type",
  ]
}

test "a name that only begins like a field's isn't inside it" {
  schema = record([
    required("id", :text),
    required("tax", :record([required("cents", :integer)])),
    required("tax_id", :text),
    required("tax.rate", :number),
  ])

  expect free_lines(only("billing", [reads("id", :text)]), schema) == [
    `"tax.rate": remove, make optional, change type`,
    "tax: remove, make optional, change type, any change inside it",
    "tax_id: remove, make optional, change type",
  ]
}

test "a field has no ending if a change inside it would break a reader" {
  registry = only("billing", [reads("discount?.percent", :integer)])
  percent = required("percent", :integer)
  expect free_lines(registry, record([optional("discount", :record([percent]))]))
    == ["discount: remove (still read by billing)"]

  source = required("source", :record([required("code", :text)]))
  expect free_lines(registry, record([optional("discount", :record([percent, source]))])) == [
    "discount.source: remove, make optional, change type, any change inside it",
    "discount: remove (still read by billing)",
  ]
}

fn debug() -> Schema {
  record([optional("debug", :record([required("host", :text)]))])
}

test "a field has no ending if a field that could be added to it would break a reader" {
  expect free_lines(only("audit", [reads("debug?.port?", :integer)]), debug())
    == ["debug.host: remove, make optional, change type", "debug: remove (still read by audit)"]
}

test "a read that needs nothing inside a field, or never gets inside, leaves it the ending" {
  one = each(reads("debug?.host?", :anything), reads("debug?[]", :text))
  expect free_lines(only("audit", [one]), debug())
    == ["debug: remove (still read by audit), any change inside it"]
}

fn card_or_bank() -> Schema {
  record([optional("payment", :variant([case("bank"), case("card", [required("last4", :text)])]))])
}

const lines_inside_payment: List<Text> = [
  "payment:bank: change type",
  "payment:card.last4: remove, make optional, change type",
  "payment:card: change type",
]

test "a variant has no ending if a reader has no fallback for a new case" {
  strict = only("billing", [reads("payment?", :cases(["card", "bank"]))])
  expect free_lines(strict, card_or_bank())
    == ["payment: remove (still read by billing)"] + lines_inside_payment

  tolerant = only("billing", [reads("payment?", :cases_or_other(["card", "bank"]))])
  expect free_lines(tolerant, card_or_bank())
    == ["payment: remove (still read by billing), add variant, any change inside it"]
}

test "a variant has no ending if a reader needs something of a case that isn't sent yet" {
  line: Text = "payment: remove (still read by fraud), add variant (already read: wallet)"
  expect free_lines(only("fraud", [reads("payment?:wallet.id", :text)]), card_or_bank())
    == [line] + lines_inside_payment

  expect free_lines(only("fraud", [reads("payment?:wallet", :anything)]), card_or_bank())
    == ["{line}, any change inside it"]
}

fn is_inside(path: FieldPath, outer: FieldPath) -> Bool {
  path != outer and path.steps.first_items(outer.steps.size) == outer.steps
}

test "a free position has a line just when it's inside no field that has the ending" {
  var rng = random.new(8), left_out_count = 0
  for _ in 0..3000 {
    world = random_world(edit rng)
    (registry, schema) = (registry_of(world.teams), Schema(world.shape))
    report = registry.check(schema)
    lines = free_lines(registry, schema)
    printed = lines.map(line => FieldPath(line.cut_text(": ").0))
    ended = lines
      .filter(line => line.ends_with(", any change inside it"))
      .map(line => FieldPath(line.cut_text(": ").0))

    expected = report.free.keys().filter(path => not ended.any(field => is_inside(path, field)))
    expect lines.is_sorted() and printed.size == expected.size
    expect Set.of(printed) == Set.of(expected)
    expect Set.of(ended) == Set.of(printed.filter(path => report.free_inside.has(path)))
    left_out_count += report.free.size - printed.size
  }

  expect left_out_count > 1000  // Lines have to be left out for this test to show much.
}

test "a removable field is free inside just when no real change inside it breaks anyone" {
  var rng = random.new(7), free_count = 0, needed_count = 0
  for _ in 0..2000 {
    world = random_world(edit rng)
    already_failing = failing_teams(world.teams, world.shape)
    teams = world.teams.filter(team => not already_failing.has(team.name))

    var expected = Set<FieldPath>()
    for steps in positions(world.shape) {
      removed = changed(world.shape, steps, :remove, :anything) else continue
      field = shape_at(world.shape, steps)
      if parts(field).is_empty() or not failing_teams(teams, removed).is_empty() { continue }

      is_harmless = changed_inside(field).all(inner => {
        after = changed(world.shape, steps, :change_type, inner) else panic("any type can change")
        failing_teams(teams, after).is_empty()
      })

      if is_harmless { expected.add(FieldPath { steps }) } else { needed_count += 1 }
    }

    expect registry_of(teams).check(Schema(world.shape)).free_inside == expected
    free_count += expected.size
  }

  // Both answers have to be common for this test to show much.
  expect free_count > 100 and needed_count > 100
}
