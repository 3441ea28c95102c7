# fieldneeds

A Stet package that says who needs a field. Each consumer of a record declares what it reads. The package combines those declarations into the least that the producer must keep promising, and tests a proposed schema against them: who would break at which field, and what's free to change.

## Start here
Add it to your project with `stet add PATH_TO_THIS_FOLDER local/fieldneeds`.

```stet
import local/fieldneeds { Registry, Schema, case, optional, reads, required }

fn main() {
  var registry = Registry()
  registry.declare("billing", [reads("id", :text), reads("payment", :cases(["card"]))])
  registry.declare("fraud", [reads("payment:card.last4", :text), reads("note?", :text)])

  proposed = Schema(:record([
    required("id", :text),
    required("payment", :variant([case("card", [required("last4", :text)]), case("cash")])),
    optional("coupon", :text),
  ]))

  Console.print("{registry.check(proposed)}")
}
```
```text
Breaks:
  payment: billing has no fallback for cash
Affected, but not broken:
  note: fraud reads it, but would never get it
Free to change:
  coupon: remove, change type
  payment:cash: change type
```
demo/main.stet is a longer example, which also prints the obligations and withdraws a consumer.

## What a consumer declares
`reads(path, understands)` is one read. It fails if the path is malformed.

| Path | Meaning |
|-|-|
| `customer.email` | Both fields have to be there. |
| `discount?.percent` | The discount may be absent, but one that's sent needs a percent. |
| `discount?.percent?` | Either may be absent. |
| `payment:card.last4` | Applies only when the variant `payment` has the case `card`. Other cases are ignored. |
| `lines[].sku`, `labels.*` | Each item of a list, and each value in a map. |
| `.`, `:created.id` | The whole record, and a field of a record that's itself a variant. |
| `"unit price".cents` | A name is quoted as in JSON, unless it has only ASCII letters, digits and `_-$@`. |

| Understands | Can be sent |
|-|-|
| `:boolean`, `:integer` | Just that. |
| `:number` | A number or an integer. |
| `:text` | Text or an enumeration. |
| `:values(names)`, `:cases(names)` | An enumeration, or a variant, with no names but these. |
| `:values_or_other(names)` | Text or any enumeration, since the consumer has a fallback. |
| `:cases_or_other(names)` | Any variant, for the same reason. |
| `:anything` | Anything. The consumer doesn't look inside, so this protects no field within. |

## What a producer describes
`Schema(shape)` takes `:boolean`, `:integer`, `:number`, `:text`, `:values(names)` for an enumeration, `:record(fields)`, `:list(shape)`, `:map(shape)`, `:variant(cases)` or `:anything`. It fails if a name is repeated, or if an enumeration or a variant is empty.

Describe a field that may be null as `optional`. Each case's fields are its own, so put those that all cases share in a record around the variant.

## What you can ask
| Call | What it does |
|-|-|
| `registry.declare(name, reads)` | Sets all that a consumer reads, in place of its earlier declaration. |
| `registry.withdraw(name)` | Removes a consumer, and returns false if there was none. |
| `registry.needs()` | By path, who reads or passes through it, and what each needs. Look one up with `FieldPath("a.b")`. |
| `registry.obligations()` | By path, the combined promise and who it's owed to. It allows `:nothing` where expectations conflict. |
| `registry.check(schema)` | Returns a Report, which is described below. |
| `registry.impacts(schema)` | Lists each change that could be made to the schema, with the consumers that it would break. |
| `schema.violations(path, promise)` | Says how a schema fails to keep one promise. |

A Report prints as above, and has `is_safe()`, `broken_consumers()` and three maps by path:
- `breaks` has the consumers that break there, and why.
- `notices` has those that cope, but never get something that they read, or would use their fallback. Look here for a rename that would silently lose data.
- `free` has the changes that break nobody, out of `remove`, `make_optional`, `change_type`, `allow_fractions` and `add_variant`.

Narrowing never breaks anyone, so it isn't listed: requiring a field, or dropping a value or a case. A new field or case is safe under any name that nobody reads yet. If someone already reads that name, `check` the schema that has it.

## What's proved
The rules are stated in laws/, in terms that src/meaning.stet defines. They start from a Read and a Schema that have already been built.
- A consumer that isn't in `breaks` can read every record that the schema allows. One is there only if a read of its own conflicts with the schema at that path.
- Removing a field that nobody reads doesn't change who breaks, or where.
- A new value or case breaks only consumers that read that position with no fallback, or that already read inside the new case.
- Withdrawing a consumer adds no obligation, and makes none stricter.
- Each obligation's promise is exactly what the reads need together. A schema keeps them all exactly when its report is safe.
- Making one change that's listed in `free` adds no break. For `add_variant`, that's a case that the consumer doesn't read into yet.

## What's only tested
- Reading and printing paths, and turning a shape into a Schema.
- That every reported break can really happen, that `impacts` names the right consumers, and that each of its harmless changes is in `free`. These are compared on random schemas with a model that makes records and tries to read them.
- Which changes apply to a position, the reasons for a break, `owed_to`, `broken_consumers()`, the notices and all wording.
- Size: test/large.stet runs 20,000 fields against 200,000 reads, in under two seconds and 300 MB, and a record that is nested 500 deep. Depth has no set limit, but memory grows with its square.
