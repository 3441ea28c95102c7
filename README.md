# fieldneeds

A team that publishes records rarely knows which parts other teams rely on. With this Stet package, each *consumer* of a record declares what it reads. The *producer* can then ask whom a schema would break, what's free to change, and what it must keep promising.

The answers use a few terms:
- A *position* is a place in a record, such as a field, a list's items or one case of a variant. A path names it, as in `payment:card.last4`.
- A *fallback* is a consumer's way to handle a name that it doesn't know, whether that's a value of an enumeration or a case of a variant.
- A consumer *breaks* if the schema allows a record that it can't read. A change is *free* if it breaks nobody.
- A *notice* warns of a loss that isn't a break. For example, a consumer would never get an optional field that it reads, or would use its fallback.
- A *narrowing* is a change that only rules records out. It requires a field, drops a value or a case, or changes a type in one of three ways: from anything to another type, from a number to an integer, or from text to an enumeration.

## How to use it
Add it to your project with `stet add PATH_TO_THIS_FOLDER local/fieldneeds`.

**Use `check` to judge one schema by itself,** as when you design a record or want to know what you could change next. Its report has every break, however old.

```stet
import local/fieldneeds { Registry, Schema, case, optional, reads, required }

fn main() {
  var registry = Registry()
  registry.declare("billing", [reads("id", :text), reads("payment", :cases(["card"]))])
  registry.declare("fraud", [reads("payment:card.last4", :text), reads("note?", :text)])
  registry.declare("mailer", [reads("coupon?", :text)])

  proposed = Schema(:record([
    required("id", :text),
    required("payment", :variant([case("card", [required("last4", :text)]), case("cash")])),
    optional("coupon", :text),
    required("client", :record([required("ip", :text), optional("agent", :text)])),
  ]))

  Console.print("{registry.check(proposed)}")
}
```
```text
Breaks:
  payment: billing has no fallback for cash
Affected, but not broken:
  note: fraud reads it, but would never get it
Free to change:
  client: remove, make optional, change type, any change inside it
  coupon: remove (still read by mailer)
  payment:cash: change type
```
The `?` in a path says that the consumer can do without that field.

**Use `compare` before a release.** It sets your proposal against what you send today, so that old breaks don't hide new ones. A comparison's `is_safe()` is true when no break is new. Read its notices too, since a safe rename can still cost a consumer its data.

```stet
import local/fieldneeds { Registry, Schema, optional, reads, required }

fn main() {
  var registry = Registry()
  registry.declare("mailer", [reads("email", :text), reads("note?", :text)])
  registry.declare("legacy", [reads("fax", :text)])
  registry.declare("fraud", [reads("country", :text)])

  current = Schema(:record([required("email", :text), optional("note", :text)]))
  proposed = Schema(:record([
    optional("email", :text),
    optional("message", :text),
    required("country", :text),
  ]))

  Console.print("{registry.compare(current, proposed)}")
}
```
```text
Changes:
  country: added
  email: made optional (breaks mailer)
  message: added
  note: removed
New breaks:
  email: mailer needs it, but it may be left out
Newly affected:
  note: mailer reads it, but would never get it
Already broken:
  fax: legacy needs it, but it's never sent
Mended:
  country: fraud
```
demo/main.stet is a longer example. It also withdraws a consumer, and prints the *obligations*, which are the least that the producer must keep promising.

## What's proved
These rules are stated in laws/ and on the public functions, in terms that src/terms/ defines.

**Breaks and notices**
- A report names a consumer as broken just when the schema allows a record that it can't read. It names each position where that consumer's reads conflict with the schema, and each way in which they do.
- Removing a field that nobody reads doesn't change who breaks, or where.
- A new value or case breaks only consumers that read that position with no fallback, or that already read inside the new case.
- Where a consumer doesn't break, a report gives it a notice for just two kinds of loss. One is the outermost field or case on its path that's never sent. The other is whatever would go to a fallback that it declared, which is never a case that it reads or reads inside.

**Changes that could come next**
- `impacts` lists five kinds of change wherever they can be made: removing a field, making it optional, changing a type, allowing fractions, and adding a value or a case.
- It names every consumer that such a change could break, apart from one that already reads inside a new case. The worst form of the change breaks each one that it names.
- A report calls a change free just when `impacts` names nobody for it. Making it adds no break, unless it adds a case that the report names as already read.
- A removal is "still read by" just the consumers that would then get a notice that they never get the field.
- No change inside a field that's marked "any change inside it" adds a break, and nor do several at once.
- The fields with that mark, and the cases that are named as already read, are just those that "Reading a report" and NOTES.md describe.

**Obligations**
- Each is exactly what the reads need together, and is owed to just the consumers that need something there. A schema keeps them all just when it breaks nobody.
- Withdrawing a consumer adds no obligation, and makes none stricter.

**Comparisons**
- A consumer that can read every current record, but not every proposed one, has a new break.
- The new and old breaks together are just those that `check` finds in the proposal, and none is both.
- A proposal that has only narrowings is safe.
- The changes are just the differences between the schemas. Each new break has exactly one as its cause, and a change names just the consumers whose new breaks it causes.
- A consumer that lists a name which is dropped, or left out when text becomes an enumeration, is told of that loss unless it has a new break or the wrong type there.
- Which breaks are old, which losses are new and who is mended all follow the rules under "Reading a comparison", as NOTES.md refines them.

**Schemas and crashes**
- `Schema(shape)` fails just when a name is repeated, or an enumeration or a variant is empty. Otherwise the schema says exactly what the shape does. That call can't panic, however deep the shape is.
- Each loop in the package ends, and none of its own indexes or sums can fail.

The proofs are about calls that return. Any call can run out of memory, and the library code that the package calls is only proved not to panic for `Schema(shape)`. The proofs about `impacts` and free changes take one change at a time.

## What's only tested
- All text is only tested. That covers reading and printing paths, the wording and order of each answer, leaving out the lines under "any change inside it", and escaping odd names.
- Tests check that each type is given the right name, which is how a comparison tells types apart, and that a break for a wrong type says what the consumer needs.
- Reports, impacts and comparisons are tested on random schemas, against slow models that make records and try to read them. Only these tests show that a record fails at the very position that's reported, and that editing a shape makes just the change that the proofs speak of.
- Tests check that a report gains no break from a new field that nobody reads, or from a narrowing other than one from anything.
- Tests check the order of slots, impacts and `owed_to`, and which names share a notice. They also check that no impact, reason or notice is repeated or left with no names.
- The scripts in test/ check size and speed. Time grows in step with the number of fields, names, reads, notices and consumers. Measured by hand, 20,000 fields against 200,000 reads take under five seconds and 300 MB.

## Reference

### Declaring reads
`reads(path, understands)` is one read. It fails if the path is malformed.

| Path | Meaning |
|-|-|
| `customer.email` | Both fields have to be there. |
| `discount?.percent` | The discount may be absent, but one that's sent needs a percent. |
| `discount?.percent?` | Either may be absent. |
| `payment:card.last4` | Applies only when the variant `payment` has the case `card`. Other cases are ignored. |
| `lines[].sku`, `labels.*` | Each item of a list, and each value in a map. |
| `.`, `:created.id` | The whole record, and a field of a record that's itself a variant. |
| `"unit price".cents` | A name is quoted as in JSON, unless it has only ASCII letters, digits and `_-$@`. |

| Understands | Can be sent |
|-|-|
| `:boolean`, `:integer` | Just that. |
| `:number` | A number or an integer. |
| `:text` | Text or an enumeration. |
| `:values(names)`, `:cases(names)` | An enumeration, or a variant, with no names but these. |
| `:values_or_other(names)` | Text or any enumeration, since the consumer has a fallback. |
| `:cases_or_other(names)` | Any variant, for the same reason. |
| `:anything` | Anything, since the consumer doesn't look inside. |

### Describing a schema
`Schema(shape)` takes `:boolean`, `:integer`, `:number`, `:text`, `:values(names)` for an enumeration, `:record(fields)`, `:list(shape)`, `:map(shape)`, `:variant(cases)` or `:anything`.

Describe a field that may be null as `optional`. Each case's fields are its own, so put those that all cases share in a record around the variant.

### Calls
| Call | What it does |
|-|-|
| `registry.declare(name, reads)` | Sets all that a consumer reads, in place of its earlier declaration. |
| `registry.withdraw(name)` | Removes a consumer, and returns false if there was none. |
| `registry.needs()` | Says who reads or passes through each position, and what each needs. Look one up with `FieldPath("a.b")`. |
| `registry.obligations()` | Gives each position's combined promise, and who it's owed to. It allows `:nothing` where expectations conflict. |
| `registry.check(schema)` | Returns a Report. |
| `registry.compare(current, proposed)` | Returns a Comparison. |
| `registry.impacts(schema)` | Lists each change that could be made, with the consumers that it `breaks`. A removal also has `still_read_by`. |
| `schema.violations(path, promise)` | Says how a schema fails to keep one promise. |

### Reading a report
A Report has `is_safe()`, `broken_consumers()` and these fields, which are all looked up by path:
- `breaks` has the consumers that break there, and why.
- `notices` has those that would never get a field or a case that they read, or would use their fallback.
- `free` has the free changes, out of five kinds: `remove`, `make_optional`, `change_type`, `allow_fractions` and `add_variant`.
- `still_read_by` names the consumers that would silently lose a field that's free to remove. They read it, or something inside it, and can do without it.
- `already_read` has the unsent cases that somebody reads or reads inside, wherever `add_variant` is free. They're printed as in `add variant (already read: wallet)`.
- `free_inside` has the fields that are free to remove, and inside which every change is free too. Each has one line, which ends in "any change inside it".

Narrowings are always safe, so they aren't listed. Nor are new fields, which are safe under any name that nobody reads yet. If somebody already reads a new field or case, `check` the schema that has it.

### Reading a comparison
A consumer is *cut off* from everything inside a position where it breaks because that's never sent or has the wrong type.

A Comparison has `is_safe()` and five maps by path:
- `changes` has each Difference, whether or not anybody reads it, with the consumers that it breaks. A Difference is `added`, `removed`, `made_optional`, `made_required`, `type_changed(was, now)`, `gains(name)` or `drops(name)`. A rename is two of them.
- `new_breaks` and `already_broken` divide the proposal's breaks between them.
- `newly_affected` has the losses that the proposal's report warns of and the current one doesn't. It also has `no_longer_gets(names)`, for names that a consumer lists and that are dropped, or left out when text becomes an enumeration. Only a comparison gives that notice.
- `mended` has the consumers that broke there and no longer do, unless they're now cut off from there.

A break is old if any of these holds, and otherwise it's new:
- The consumer had it under the current schema, at that position and in the same words.
- Under the current schema it was cut off from that position, or needed that very field and never got it.
- It's about a type or a name, and the type there was only narrowed.

NOTES.md has the finer rules, such as when a notice is withheld.

## Limits
- A record is taken to have just the fields that its shape lists, and no nulls. Nothing is said or proved of a field that you still send but have left out of the shape.
- A consumer can declare a type or a list of names, but not a range of numbers or a format of text.
- A record that's read as `:anything` protects none of its fields, and its reader gets no notice when one is removed.
- A narrowing is safe even if it leaves an already broken consumer nothing to read. One that reads an `:anything` as an integer has no new break when that becomes text. Nor is there a notice for a listed name that's left out when `:anything` becomes an enumeration or a variant.
- Records, maps and variants are different types. So reading `labels.env?` from a map breaks, and so does reading `payment.amount` when every case has an amount.
- A consumer that's cut off protects nothing inside, so what it really uses there can be listed as free. With that read of `labels.env?`, "labels.*: change type" is free.
- A line that ends in "any change inside it" doesn't say who reads which inner field, though `still_read_by` does. And "make optional" names no readers, though they could then go without the field in every record.
- Memory can grow with consumers times names, since each break or notice has its own list of names. Comparing an enumeration of 5,000 values for 5,000 reads with a fallback takes about three seconds and 2 GB.
- A comparison makes both schemas' reports, and takes about twice as long as those two together, even if nothing changed.
- Time can grow with the cube of the depth, to about two minutes to compare a record that's 2,000 deep with a read at each level. Memory grows with its square, to 3 GB for one path of 8,000 steps. Depth has no set limit, so limit the length of a path that comes from someone you don't trust.
