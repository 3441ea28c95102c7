# fieldneeds

A Stet package that says who needs a field. Each consumer of a record declares what it reads. The package combines those declarations into the least that the producer must keep promising, and tests a proposed schema against them: who would break at which field, and what's free to change. It also compares a proposed schema with the current one, to say what changed and whom that hurts.

## Start here
Add it to your project with `stet add PATH_TO_THIS_FOLDER local/fieldneeds`.

```stet
import local/fieldneeds { Registry, Schema, case, optional, reads, required }

fn main() {
  var registry = Registry()
  registry.declare("billing", [reads("id", :text), reads("payment", :cases(["card"]))])
  registry.declare("fraud", [reads("payment:card.last4", :text), reads("note?", :text)])
  registry.declare("mailer", [reads("coupon?", :text)])

  proposed = Schema(:record([
    required("id", :text),
    required("payment", :variant([case("card", [required("last4", :text)]), case("cash")])),
    optional("coupon", :text),
    required("client", :record([required("ip", :text), optional("agent", :text)])),
  ]))

  Console.print("{registry.check(proposed)}")
}
```
```text
Breaks:
  payment: billing has no fallback for cash
Affected, but not broken:
  note: fraud reads it, but would never get it
Free to change:
  client: remove, make optional, change type, any change inside it
  coupon: remove (still read by mailer)
  payment:cash: change type
```
demo/main.stet is a longer example, which also prints the obligations and withdraws a consumer.

Before a release, compare the proposal with what you send today, so that old faults don't hide new ones:
```stet
import local/fieldneeds { Registry, Schema, optional, reads, required }

fn main() {
  var registry = Registry()
  registry.declare("mailer", [reads("email", :text), reads("note?", :text)])
  registry.declare("legacy", [reads("fax", :text)])
  registry.declare("fraud", [reads("country", :text)])

  current = Schema(:record([required("email", :text), optional("note", :text)]))
  proposed = Schema(:record([
    optional("email", :text),
    optional("message", :text),
    required("country", :text),
  ]))

  Console.print("{registry.compare(current, proposed)}")
}
```
```text
Changes:
  country: added
  email: made optional (breaks mailer)
  message: added
  note: removed
New breaks:
  email: mailer needs it, but it may be left out
Newly affected:
  note: mailer reads it, but would never get it
Already broken:
  fax: legacy needs it, but it's never sent
Mended:
  country: fraud
```

## What a consumer declares
`reads(path, understands)` is one read. It fails if the path is malformed.

| Path | Meaning |
|-|-|
| `customer.email` | Both fields have to be there. |
| `discount?.percent` | The discount may be absent, but one that's sent needs a percent. |
| `discount?.percent?` | Either may be absent. |
| `payment:card.last4` | Applies only when the variant `payment` has the case `card`. Other cases are ignored. |
| `lines[].sku`, `labels.*` | Each item of a list, and each value in a map. |
| `.`, `:created.id` | The whole record, and a field of a record that's itself a variant. |
| `"unit price".cents` | A name is quoted as in JSON, unless it has only ASCII letters, digits and `_-$@`. |

| Understands | Can be sent |
|-|-|
| `:boolean`, `:integer` | Just that. |
| `:number` | A number or an integer. |
| `:text` | Text or an enumeration. |
| `:values(names)`, `:cases(names)` | An enumeration, or a variant, with no names but these. |
| `:values_or_other(names)` | Text or any enumeration, since the consumer has a fallback. |
| `:cases_or_other(names)` | Any variant, for the same reason. |
| `:anything` | Anything. The consumer doesn't look inside, so this protects no field within. |

## What a producer describes
`Schema(shape)` takes `:boolean`, `:integer`, `:number`, `:text`, `:values(names)` for an enumeration, `:record(fields)`, `:list(shape)`, `:map(shape)`, `:variant(cases)` or `:anything`. It fails if a name is repeated, or if an enumeration or a variant is empty.

Describe a field that may be null as `optional`. Each case's fields are its own, so put those that all cases share in a record around the variant.

## What you can ask
| Call | What it does |
|-|-|
| `registry.declare(name, reads)` | Sets all that a consumer reads, in place of its earlier declaration. |
| `registry.withdraw(name)` | Removes a consumer, and returns false if there was none. |
| `registry.needs()` | By path, who reads or passes through it, and what each needs. Look one up with `FieldPath("a.b")`. |
| `registry.obligations()` | By path, the combined promise and who it's owed to. It allows `:nothing` where expectations conflict. |
| `registry.check(schema)` | Returns a Report, which is described below. |
| `registry.compare(current, proposed)` | Returns a Comparison, which is described below. |
| `registry.impacts(schema)` | Lists each change that could be made to the schema, with the consumers that it `breaks`. A removal also has `still_read_by`: those that read the field, or anything inside it, and can do without it, in order of name. |
| `schema.violations(path, promise)` | Says how a schema fails to keep one promise. |

A Report prints as above, and has `is_safe()`, `broken_consumers()`, five maps by path and a set of paths:
- `breaks` has the consumers that break there, and why.
- `notices` has those that cope, but never get a field that they read or a case that they read inside, or would use their fallback. A case that a consumer reads, or reads inside, never goes to its fallback. Look here for a rename that would silently lose data. A value or a case that a consumer only lists can be dropped with no notice here, but a comparison gives one.
- `free` has the changes that break nobody, out of `remove`, `make_optional`, `change_type`, `allow_fractions` and `add_variant`. That includes removing a field whose readers can all do without it.
- `still_read_by` names those readers, in order of name, for each field that's free to remove and has any. They would silently lose the field. Reading anything inside it counts, but reading a record around it as `:anything` doesn't.
- `already_read` has, for each variant where `add_variant` is free, any cases that aren't sent but that some consumer reads or reads inside, in order of name. They're printed as in `add variant (already read: wallet)`, since adding one of those can still break its reader. A name that's only listed doesn't count.
- `free_inside` has each field that's free to remove and has a position inside it, unless a consumer needs something inside it, even of a field or a case that isn't sent yet. For a variant, `add_variant` has to be free too. Its line ends in "any change inside it", and the positions inside it get no lines, though `free` and `still_read_by` have them. With a read of `discount?.percent` as an integer, `discount` is free to remove, but changing `percent` would break the reader. So that line has no such ending, and those inside it are printed.

Narrowing never breaks anyone, so it isn't listed: requiring a field, or dropping a value or a case. A new field is safe under any name that nobody reads yet, and so is a new case where `add_variant` is free. If someone already reads that name, `check` the schema that has it.

### A comparison
A Comparison prints as above. `is_safe()` is true when it has no new break, and it has five maps by path:
- `changes` has each Difference, whether or not anybody reads it, with the consumers that it breaks, in order of name. It's one of `added`, `removed`, `made_optional`, `made_required`, `type_changed(was, now)`, and `gains(name)` or `drops(name)` for a value or a case. Nothing more is listed for or inside what was added, removed, gained or dropped, nor inside a changed type. Order is no difference, and a rename is two.
- `new_breaks` and `already_broken` divide the proposed schema's `breaks` between them. Names with no fallback are taken one at a time, so one line may be split.
- `newly_affected` has the proposed schema's notices that the consumer didn't have at that position before, again one name at a time. One that would fall back for any unknown text isn't newly said to fall back when that text becomes an enumeration, since those values already went to its fallback. It also has `no_longer_gets(names)`, as in `status: mailer would no longer get refunded`, for names that a consumer lists, with or without a fallback, and that are dropped, or left out when text becomes an enumeration. No other change of type gives it. That leaves out a case that it reads or reads inside, which has its own notice. It's the only notice that a consumer can get where it breaks: it does if its breaks there are all old, and none is for the wrong type.
- `mended` has the consumers that broke there and no longer do, in order of name, unless they're now cut off from there.

A consumer is *cut off* from everything inside a position where it breaks because that's never sent or has the wrong type. A break is old if any of these holds, and otherwise new:
- The consumer had it under the current schema, at that position and in the same words.
- Under the current schema it was cut off from that position, or needed that very field and never got it.
- It's about a type or a name, and the type there was only narrowed: from anything, from a number to an integer, or from text to an enumeration.

Each new break has one cause: the change at its position that its reason is about, or else the added field or gained case that it's at or inside.

## Limits
- A line that ends in "any change inside it" doesn't say who reads which inner field, though `still_read_by` does. And "make optional" names no readers, though they could then go without the field in every record.
- A narrowing is safe, even if it leaves an already broken consumer nothing to read. One that reads an `:anything` as an integer has no new break when that becomes text.
- A record that's read as `:anything` protects none of its fields, and its reader gets no notice when one is removed.
- A consumer that's cut off protects nothing inside, so what it really uses there can be listed as free. A read of `labels.env?` takes a map for a record, so "labels.*: change type" is free.
- Memory can grow with consumers times names, since each break or notice has its own list of names. Comparing an enumeration of 5,000 values for 5,000 reads with a fallback takes 2 GB, even if nothing changed.
- Time can grow with the cube of the depth: a comparison takes about two minutes for a record that's 2,000 deep, with a read at each level. Memory grows with its square, to 3 GB for one path of 8,000 steps. Depth has no set limit, so limit the length of a path that comes from someone you don't trust.

## What's proved
The rules are stated in laws/ and on the public functions, in terms that src/meaning.stet, src/shape_meaning.stet and src/comparison_meaning.stet define.

About the shape that the producer wrote, and the records that it allows:
- `Schema(shape)` fails just when a name is repeated, or an enumeration or a variant is empty. Otherwise it has each of the shape's positions and no others, with the type, the names and the optionality that were written there. It can't panic, however deep the shape is.
- A consumer that isn't in `breaks` can read every record that the shape allows. For one that is, the shape allows a record that it can't read.

About a report:
- A consumer is in `breaks` at a path just when a read of its own conflicts with the schema there. `broken_consumers()` has each of them once, in order of name.
- Its reasons are just the ways in which the schema falls short of what it needs there: never sent, left out, the wrong type, or each name with no fallback.
- At a path where a consumer doesn't break, it gets a notice for these losses, and for no others:
  - A field or a case that it reads, or reads inside, is never sent. Only the outermost one has the notice.
  - A name, or any unknown text, would go to the fallback of an `_or_other` read.
- A consumer is never said to fall back for a case that it reads, or reads inside.
- Removing a field that nobody reads doesn't change who breaks, or where.
- A new value or case breaks only consumers that read that position with no fallback, or that already read inside the new case.

About the five kinds of change:
- `impacts` lists each one that can be made, at each position, and no others.
- If making one adds a break for a consumer, `impacts` names that consumer. The exception is adding a case that the consumer already reads inside.
- Each consumer that it names is broken by the worst form of that change. For `change_type` that's a change to `:anything`, and for `add_variant` it's a name that the consumer doesn't know. A milder change may break fewer.
- `free` has just the changes for which `impacts` names nobody. Making one adds no break, again unless it adds a case that somebody already reads inside.
- `already_read` has just the unsent cases that somebody reads or reads inside, at each variant where `add_variant` is free, in order of name and once each. Adding any other case there adds no break.
- A removal's `still_read_by` has just the consumers that would get a notice that they never get that field, once it was removed. They're in order of name, once each, and none is a consumer that it breaks. A report has these names for its free removals, and for nothing else.

About "any change inside it":
- A field is in `free_inside` just when it's free to remove, it's free to gain a case if it's a variant, it has a position inside, and no consumer needs anything inside it to be there or to have some type. That includes needing something of a field or a case that could be added. A read that takes the field for the wrong type can't get inside, so it needs nothing there.
- No change inside such a field adds a break, and nor do several at once. That includes adding a field or a case.
- Just the positions inside those fields are picked to be left out of the text. That the printing then leaves them out is only tested.

About obligations:
- Each promise is exactly what the reads need together, and is owed to just the consumers that need the field to be there or to have some type. A schema keeps them all exactly when its report is safe.
- Withdrawing a consumer adds no obligation, and makes none stricter.

About a comparison:
- A consumer that can read every record of the current shape, but not of the proposed one, has a new break, and a listed change names it.
- The new and old breaks together are just those of the proposed schema judged alone, and none is both. They're divided by the three rules above, and the comparison is safe just when none is new.
- It's safe if the proposal only makes optional fields required, narrows types, or drops values and cases. Adding or removing a field isn't one of these.
- `changes` has each difference between the two schemas, and no others. Each new break has exactly one of them as its cause, and a change names just the consumers whose new breaks it causes, in order of name and once each.
- `newly_affected` tells a consumer of these, and of nothing else:
  - Each loss that it has a notice for under the proposed schema, and had none for under the current one.
  - Each name that it lists and that's dropped, or left out when text becomes an enumeration, wherever it has no new break and none for the wrong type. That leaves out a case that it reads or reads inside.
- A consumer that lists such a name is told of that loss by one of those two, unless it has a new break or the wrong type there.
- A notice for any unknown text counts as one for every name. So a consumer that had one is never newly said to fall back at that position.
- `mended` has just the consumers that broke at a position, no longer do and aren't cut off from it, in order of name and once each.

Each loop in the package ends, and none of its own indexes or sums can fail.

### Where the proofs stop
- They start from Reads and Shapes that have already been built, and end at the values that a call returns. So they cover neither the text of a path nor that of a report or a comparison.
- A change that adds no break can still cost a consumer data, and not every such loss has a notice. There's none for a field that goes from a record that's only read as `:anything`, nor for a listed name that's left out when `:anything` becomes an enumeration or a variant.
- A safe comparison can make things worse for a consumer that's already broken, as Limits says.
- A record is taken to have just the fields that its shape lists, and no nulls. So the proofs say nothing of a field that the producer still sends but has left out of the shape.
- A comparison tells types apart by their names, such as "an integer" or "a record". That each type is given the right name is only tested.
- The proofs take a change to be a difference between two Schemas. That the matching edit to a Shape makes just that difference is only tested.
- The rules about the five kinds of change are for one change at a time.
- All the rules are about calls that return, and any call can run out of memory. The library code that the package calls is only proved not to panic for `Schema(shape)`.

## What's only tested
- Reading and printing paths, including which fields a `?` marks.
- What a break for a wrong type says that the consumer needs, and that a record really fails at the very path that's reported. Breaks, notices, `impacts`, `free`, `free_inside`, the cases that are printed as already read and each part of a comparison are compared on random schemas with models that make records and try to read them.
- That narrowing a schema, or adding a field that nobody reads, adds no break to a report.
- The order of slots, impacts and `owed_to`, that no impact, reason or notice is repeated, that none is left with no names, and which names share a notice.
- All wording, including what an InvalidSchema says, that the text of a report or a comparison doesn't depend on the order of the declarations, and that no name can put a control character or a line break in it.
- Size: test/large.stet runs 20,000 fields against 200,000 reads, and a record that is nested 500 deep. Measured by hand, that takes under five seconds and 300 MB, with its comparisons and printed reports.
- Speed: test/growth.stet checks that the time to build a Schema, ask about it, print a report or compare two schemas grows in step with the number of fields, names, reads, notices and consumers. test/fallbacks.stet checks that 5,000 fallback reads of an enumeration of 5,000 values take about as long for one consumer as for 5,000. Measured by hand, a comparison or a printed report of those takes about three seconds. A comparison makes both schemas' reports, so it takes about twice as long as those two together, even if little of them is new.
