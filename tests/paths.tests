import fieldneeds { FieldPath, InvalidPath, Step, reads }
import json

test "each kind of step is read" {
  expect FieldPath(".").steps == []
  expect FieldPath("lines[].sku").steps == [:field("lines"), :item, :field("sku")]
  expect FieldPath("labels.*").steps == [:field("labels"), :entry]
  expect FieldPath("pay:card.last4").steps == [:field("pay"), :case("card"), :field("last4")]
}

test "the record itself may be a list, a map or a variant" {
  expect FieldPath("[].id").steps == [:item, :field("id")]
  expect FieldPath("*.id").steps == [:entry, :field("id")]
  expect FieldPath(":created.id").steps == [:case("created"), :field("id")]
}

test "a quoted name can hold anything" {
  expect FieldPath(`"a.b"."say \"hi\"\\":"*"`).steps
    == [:field("a.b"), :field(`say "hi"\`), :case("*")]
}

test "a question mark doesn't change which position is meant" {
  expect FieldPath("discount?.code?") == FieldPath("discount.code")
}

test "a malformed path is refused" {
  written =
    each("", ".a", "a.", "a..b", "a b", "a[", "a[0]", "a[]?", "a:", "a:b?", "a??", `"a`, `"\q"`)
  expect FieldPath(written) fails InvalidPath { .. }
}

test "a refusal says where the path went wrong" {
  _ = FieldPath("lines[]sku") catch e {
    expect "{e}" == `the path "lines[]sku" needs a dot, a colon or [] at byte 7`
    return
  }

  expect false
}

test "a path reads back as it was printed" (steps: List<Step>) {
  path = FieldPath { steps }
  expect FieldPath("{path}") == path
}

test "a read has the steps and the question marks that were written, whatever its names" (
  hops: List<(Step, Bool)>,
) {
  var written = ""
  for (step, is_marked) in hops {
    dot = if written.is_empty() { "" } else { "." }
    written.add(match step {
      :field(name) => "{dot}{json.quote(name)}{if is_marked { "?" } else { "" }}"
      :item => "[]"
      :entry => "{dot}*"
      :case(name) => ":{json.quote(name)}"
    })
  }

  one = reads(if written.is_empty() { "." } else { written }, :text)
  expect one.path.steps == hops.map(hop => hop.0)
  expect one.may_be_absent == hops.map(hop => hop.0 is :field(_) and hop.1)
}

test "a name needs no quotes if it has only ASCII letters, digits and _-$@" {
  expect FieldPath("aZ09_-$@").steps == [:field("aZ09_-$@")]
  expect "{FieldPath(`"aZ09_-$@"."é".""`)}" == `aZ09_-$@."é".""`
}
