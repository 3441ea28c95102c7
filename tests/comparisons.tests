// Whole comparisons, as they're printed.
import fieldneeds { Comparison, Field, Registry, case, optional, reads, required }
import ./helpers { record }

fn compared(registry: Registry, current: [Field], proposed: [Field]) -> Comparison {
  registry.compare(record(current), record(proposed))
}

test "old faults are kept apart from new ones" {
  var registry = Registry()
  registry.declare("mailer", [reads("email", :text), reads("note?", :text)])
  registry.declare("legacy", [reads("fax", :text)])
  registry.declare("fraud", [reads("country", :text)])
  comparison = compared(
    registry,
    [required("email", :text), optional("note", :text)],
    [optional("email", :text), optional("message", :text), required("country", :text)],
  )

  expect not comparison.is_safe()
  expect "{comparison}" == """
    Changes:
      country: added
      email: made optional (breaks mailer)
      message: added
      note: removed
    New breaks:
      email: mailer needs it, but it may be left out
    Newly affected:
      note: mailer reads it, but would never get it
    Already broken:
      fax: legacy needs it, but it's never sent
    Mended:
      country: fraud
    """
}

test "a renamed value is told to those who look for it, and splits a line" {
  var registry = Registry()
  registry.declare("billing", [reads("status", :values(["paid", "refunded"]))])
  registry.declare("mailer", [reads("status", :values_or_other(["paid", "refunded"]))])
  registry.declare("audit", [reads("status", :text)])
  comparison = compared(
    registry,
    [required("status", :values(["new", "paid", "refunded"]))],
    [required("status", :values(["returned", "paid", "new"]))],
  )

  expect not comparison.is_safe()
  expect "{comparison}" == """
    Changes:
      status: drops refunded
      status: gains returned (breaks billing)
    New breaks:
      status: billing has no fallback for returned
    Newly affected:
      status: mailer would fall back for returned
      status: mailer would no longer get refunded
    Already broken:
      status: billing has no fallback for new
    Mended: none
    """
}

test "a gained case is the cause of a break inside it" {
  var registry = Registry()
  registry.declare("tills", [reads("payment:cash.till", :integer)])
  registry.declare("billing", [reads("payment", :cases(["card", "bank"]))])
  registry.declare("ledger", [
    reads("payment", :cases_or_other(["card", "bank"])),
    reads("payment:bank.iban", :text),
  ])

  comparison = compared(
    registry,
    [required("payment", :variant([case("card"), case("bank", [required("iban", :text)])]))],
    [required("payment", :variant([case("card"), case("cash", [required("drawer", :integer)])]))],
  )

  expect not comparison.is_safe()
  expect "{comparison}" == """
    Changes:
      payment: drops bank
      payment: gains cash (breaks billing, tills)
    New breaks:
      payment: billing has no fallback for cash
      payment:cash.till: tills needs it, but it's never sent
    Newly affected:
      payment: ledger would fall back for cash
      payment:bank: ledger reads it, but would never get it
    Already broken: none
    Mended: none
    """
}

test "two changes at one position each name their own consumers" {
  var registry = Registry()
  registry.declare("billing", [reads("total", :integer)])
  registry.declare("audit", [reads("total?", :number)])
  registry.declare("mailer", [reads("total", :anything)])
  registry.declare("search", [reads("tags[]", :text)])
  comparison = compared(
    registry,
    [required("total", :integer), required("tags", :list(:text))],
    [optional("total", :number), required("tags", :list(:record([required("name", :text)])))],
  )

  expect not comparison.is_safe()
  expect "{comparison}" == """
    Changes:
      tags[]: type changed from text to a record (breaks search)
      total: made optional (breaks billing, mailer)
      total: type changed from an integer to a number (breaks billing)
    New breaks:
      tags[]: search needs text, but may get a record
      total: billing needs an integer, but may get a number
      total: billing needs it, but it may be left out
      total: mailer needs it, but it may be left out
    Newly affected: none
    Already broken: none
    Mended: none
    """
}

test "cutting a consumer off mends nothing, and letting it in shows an old fault" {
  var registry = Registry()
  registry.declare("mailer", [reads("customer.email", :text)])
  fields = [required("customer", :record([optional("email", :text)]))]
  removal = compared(registry, fields, [])
  expect not removal.is_safe()
  expect "{removal}" == """
    Changes:
      customer: removed (breaks mailer)
    New breaks:
      customer: mailer needs it, but it's never sent
    Newly affected: none
    Already broken: none
    Mended: none
    """

  addition = compared(registry, [], fields)
  expect addition.is_safe()
  expect "{addition}" == """
    Changes:
      customer: added
    New breaks: none
    Newly affected: none
    Already broken:
      customer.email: mailer needs it, but it may be left out
    Mended:
      customer: mailer
    """
}

test "a narrowed type gives no new break, though the words change" {
  var registry = Registry()
  registry.declare("billing", [reads("currency", :values(["EUR"])), reads("meta.rate", :integer)])
  comparison = compared(
    registry,
    [required("currency", :text), optional("meta", :anything)],
    [
      required("currency", :values(["EUR", "USD"])),
      required("meta", :record([required("rate", :number)])),
    ],
  )

  expect comparison.is_safe()
  expect "{comparison}" == """
    Changes:
      currency: type changed from text to an enumeration
      meta: made required
      meta: type changed from anything to a record
    New breaks: none
    Newly affected: none
    Already broken:
      currency: billing has no fallback for USD
      meta.rate: billing needs an integer, but may get a number
    Mended:
      meta: billing
    """
}

test "an added field is the cause of a break inside it" {
  var registry = Registry()
  registry.declare("billing", [reads("discount?.percent", :integer)])
  registry.declare("mailer", [reads("discount?.code?", :text)])
  comparison =
    compared(registry, [], [optional("discount", :record([required("cents", :integer)]))])
  expect not comparison.is_safe()
  expect "{comparison}" == """
    Changes:
      discount: added (breaks billing)
    New breaks:
      discount.percent: billing needs it, but it's never sent
    Newly affected:
      discount.code: mailer reads it, but would never get it
    Already broken: none
    Mended: none
    """
}

test "a long-broken consumer doesn't make a release unsafe" {
  var registry = Registry()
  registry.declare("legacy", [reads("fax", :text), reads("note?", :text)])
  proposed = [required("status", :values(["paid", "new"])), required("id", :text)]
  comparison = compared(
    registry,
    [required("id", :text), required("status", :values(["new", "paid"]))],
    proposed,
  )

  expect comparison.is_safe() and not registry.check(record(proposed)).is_safe()
  expect "{comparison}" == """
    Changes: none
    New breaks: none
    Newly affected: none
    Already broken:
      fax: legacy needs it, but it's never sent
    Mended: none
    """
}

test "text that becomes an enumeration sends nothing new to a fallback" {
  var registry = Registry()
  registry.declare("billing", [reads("currency", :values_or_other(["EUR"]))])
  open = [required("currency", :text)]
  closed = [required("currency", :values(["EUR", "USD"]))]
  comparison = compared(registry, open, closed)
  expect comparison.is_safe()
  expect "{comparison}" == """
    Changes:
      currency: type changed from text to an enumeration
    New breaks: none
    Newly affected: none
    Already broken: none
    Mended: none
    """

  expect "{registry.check(record(closed))}".contains(
    "Affected, but not broken:\n  currency: billing would fall back for USD\n"
  )
  expect "{compared(registry, closed, open)}" == """
    Changes:
      currency: type changed from an enumeration to text
    New breaks: none
    Newly affected:
      currency: billing would fall back for any text that it doesn't know
    Already broken: none
    Mended: none
    """
}

test "a consumer that broke inside a dropped case is mended, and told of the loss" {
  var registry = Registry()
  registry.declare("ledger", [reads("payment:bank.iban", :text)])
  comparison = compared(
    registry,
    [required("payment", :variant([case("card"), case("bank", [optional("iban", :text)])]))],
    [required("payment", :variant([case("card")]))],
  )

  expect comparison.is_safe()
  expect "{comparison}" == """
    Changes:
      payment: drops bank
    New breaks: none
    Newly affected:
      payment:bank: ledger reads it, but would never get it
    Already broken: none
    Mended:
      payment:bank.iban: ledger
    """
}

test "an old break doesn't hide a dropped name, unless it's for the wrong type" {
  var registry = Registry()
  registry.declare("billing", [reads("status", :values(["paid"]))])
  registry.declare("legacy", [reads("status", :cases(["paid"]))])
  comparison = compared(
    registry,
    [required("status", :values(["paid", "test"]))],
    [required("status", :values(["test"]))],
  )

  expect comparison.is_safe()
  expect "{comparison}" == """
    Changes:
      status: drops paid
    New breaks: none
    Newly affected:
      status: billing would no longer get paid
    Already broken:
      status: billing has no fallback for test
      status: legacy needs a case among (paid), but may get an enumeration
    Mended: none
    """
}

test "a new break withholds every notice, and an old one all but that for a dropped name" {
  var registry = Registry()
  registry.declare("billing", [reads("status", :values(["paid", "refunded"]))])
  registry.declare("mailer", [reads("status", :values_or_other(["paid", "refunded"]))])
  comparison = compared(
    registry,
    [optional("status", :values(["paid", "refunded"]))],
    [optional("status", :values(["paid", "returned"]))],
  )

  expect not comparison.is_safe()
  expect "{comparison}" == """
    Changes:
      status: drops refunded
      status: gains returned (breaks billing)
    New breaks:
      status: billing has no fallback for returned
    Newly affected:
      status: mailer would no longer get refunded
    Already broken:
      status: billing needs it, but it may be left out
      status: mailer needs it, but it may be left out
    Mended: none
    """
}

test "text that becomes an enumeration loses the listed values that it lacks" {
  var registry = Registry()
  registry.declare("mailer", [reads("status", :values_or_other(["paid", "refunded", "held"]))])
  registry.declare("billing", [reads("status", :values(["paid", "refunded"]))])
  registry.declare("ledger", [reads("status", :values(["paid", "refunded", "returned"]))])
  registry.declare("audit", [reads("status", :text)])
  comparison = compared(
    registry,
    [required("status", :text)],
    [required("status", :values(["paid", "returned"]))],
  )

  expect comparison.is_safe()
  expect "{comparison}" == """
    Changes:
      status: type changed from text to an enumeration
    New breaks: none
    Newly affected:
      status: billing would no longer get refunded
      status: ledger would no longer get refunded
      status: mailer would no longer get held, refunded
    Already broken:
      status: billing has no fallback for returned
    Mended:
      status: ledger
    """
}

test "a consumer that takes a variant for a record protects no field of its cases" {
  var registry = Registry()
  registry.declare("billing", [reads("payment.amount", :integer)])
  amount = required("amount", :integer)
  comparison = compared(
    registry,
    [required("payment", :variant([case("card", [amount]), case("bank", [amount])]))],
    [required("payment", :variant([case("card"), case("bank", [amount])]))],
  )

  expect comparison.is_safe()
  expect "{comparison}" == """
    Changes:
      payment:card.amount: removed
    New breaks: none
    Newly affected: none
    Already broken:
      payment: billing needs a record, but may get a variant
    Mended: none
    """
}

test "it's safe to empty a record that's read as anything, or narrow anything to a wrong type" {
  var registry = Registry()
  registry.declare("archive", [reads("raw", :anything)])
  registry.declare("billing", [reads("total", :integer)])
  comparison = compared(
    registry,
    [required("raw", :record([required("body", :text)])), required("total", :anything)],
    [required("raw", :record([])), required("total", :text)],
  )

  expect comparison.is_safe()
  expect "{comparison}" == """
    Changes:
      raw.body: removed
      total: type changed from anything to text
    New breaks: none
    Newly affected: none
    Already broken:
      total: billing needs an integer, but may get text
    Mended: none
    """
}

test "a consumer whose lists have no value in common isn't told of a dropped one" {
  var registry = Registry()
  registry.declare("billing", [
    reads("status", :values(["paid"])),
    reads("status", :values(["refunded"])),
  ])

  registry.declare("ledger", [reads("status", :values(["paid", "refunded"]))])
  comparison = compared(
    registry,
    [required("status", :values(["paid", "refunded"]))],
    [required("status", :values(["paid"]))],
  )

  expect comparison.is_safe()
  expect "{comparison}" == """
    Changes:
      status: drops refunded
    New breaks: none
    Newly affected:
      status: ledger would no longer get refunded
    Already broken:
      status: billing needs something impossible (the expectations conflict), but may get an enumeration
    Mended: none
    """
}
