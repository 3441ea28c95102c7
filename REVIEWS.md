# Reviews

## 2027-01-07, of commit 8998143
I found no wrong answer, and one input that takes minutes.

### What I tried
All of it went through a separate program that imports the package.
- 40,000 random registries and pairs of schemas, with odd names, repeated and conflicting reads, and withdrawals. Each printed report, comparison and list of obligations matched a model that I wrote apart from the project's own.
- Every Unicode character in a quoted name, which all read back as they were printed, and some 35 odd or malformed paths.
- README.md's two examples, which print what it shows, and each gap that it or NOTES.md names.
- Size: records nested 2,000 deep, some 130,000 positions, 1,000 consumers of an enumeration of 20,000 values, 40,000 withdrawals, and an invalid shape that's 2,000,000 deep.

### Bug: minutes of work when one consumer has many fallback reads of one field
It needs thousands of such reads, as when a consumer's declaration is generated with a read for each value that it tests for. So few users will meet it.

**Input.** The enumeration is the size of the one in test/large.stet.
```stet
codes = List.filled_by(5000, at => "code{at}")
schema = Schema(:record([required("code", :values(codes))]))
var registry = Registry()
registry.declare("router", codes.map(code => reads("code", :values_or_other([code]))))
Console.print("{registry.compare(schema, schema)}")
```
**Right answer.** Five lines that say "none", within seconds. README.md says that time grows in step with the number of names and reads, allowing for the size of the reports. When the same 5,000 reads belong to 5,000 consumers, the report is just as large, and `check` and `compare` take 3 s each.

**What it did.** The answer was right, but `compare` took 169 s. Making and printing the report of `check(schema)` took 83 s. With 1,000 values and reads, `compare` takes 0.8 s, and with 2,000 it takes 12 s.

### For the owner to decide
These follow README.md or NOTES.md, so they aren't bugs, but each could hurt a user. I ran them all. Reads are as text unless it says otherwise.
1. **"Any change inside it" doesn't cover a new case.** The optional variant `payment` has only the case card, and billing reads `payment?` as `:cases(["card"])`. The line is "payment: remove (still read by billing), any change inside it", yet adding cash breaks billing. The only warning is that the line lacks "add variant", and the ticket counts a variant's cases among the positions inside it. Should such a variant go without the ending?
2. **That ending hides who reads which inner field.** audit reads `debug?.host?` and ops reads `debug?.port?`, both as anything. The only line is "debug: remove (still read by audit, ops), any change inside it". So the text no longer shows that removing `host` silently costs audit its data, while removing an unread field beside it costs nothing. Should a field that's read inside keep its inner lines?
3. **A value can vanish with no notice when text becomes an enumeration.** mailer knows paid and refunded, with a fallback, and `status` goes from text to new, paid, returned. The comparison is safe and names nobody, though mailer will never get refunded again. Should it say "would no longer get refunded"?
4. **A safe comparison can make a consumer fail on every record.** billing reads `total` as an integer, and `total` goes from anything to text. If the producer really sent integers, billing worked until now, but it's listed as already broken. So is a reader of `meta.rate` when `meta` goes from anything to a record with no `rate`. Should a narrowing that leaves a consumer nothing that it can read be a new break?
5. **A consumer that takes a record as anything hears nothing of its fields.** archive reads `raw` as anything, and `raw.body` is removed. The comparison lists the removal, and doesn't name archive. Should it be newly affected?
6. **Memory can far outgrow the answer.** With 1,000 consumers that each know two of 20,000 values and have a fallback, adding one value takes 1.5 GB to print a comparison of 34 KB. If they all read it as an integer, it takes 3.5 GB. Is that acceptable?

The two open questions in NOTES.md also still stand. The program does what they say, so it departs from the ticket for a read such as `discount?.percent`.

## 2027-01-07, of commit 6cf2a96
A second look at the same code, where the review above didn't go. I found no new bug. The code hasn't changed, so that review's bug and questions still stand.

### What I tried
- 100,000 random registries through a separate program that imports the package, with up to 70 values or 40 cases at a position:
  - Shuffling fields, names and consumers, giving each read twice and quoting every name never changed the words of a report, a comparison or an obligation. No line was printed twice.
  - The proofs take the five kinds of change one at a time, so I made many free ones at once, by editing the Shape. Of some 66,000 such proposals, eight broke somebody, and all eight are question 1 below.
  - In some 41,000 chains of two safe releases, going straight from the first schema to the last was safe too.
- 2.2 million paths against a parser of my own: every string of up to six tokens out of eleven, and odd escapes in quoted names. It agreed on each, and no error's text had a control character.
- Some 25 proposals written by hand, most of them for a consumer that's already broken or has declared the wrong thing.
- The project's tests as JavaScript and as Wasm, and `stet release` of a program that imports the package. All passed.
- Size: trees of 130,000 positions with only two names, 50,000 long names that share a prefix, 20,000 consumers of one case each, 10,000 consumers that withdraw and declare again, and a name of 40 MB. Each call took under two seconds.

### For the owner to decide
As above, these aren't bugs, but each could hurt a user, and I ran them all. Reads are as text unless it says otherwise.
1. **"add variant" is free even when somebody is waiting for the new case.** `payment` has only the case card, and fraud already reads `payment:wallet.id`. The report says "payment: add variant", yet adding a wallet with no `id` breaks fraud. README.md gives this exception, but the report's only hint is fraud's notice for `payment:wallet`. Should the line name the cases that are already read?
2. **One old break hides every loss at that field.** billing knows only paid, and `status` goes from paid, test to just test. billing could read each real order and now can read none, but the comparison is safe, with the same "Already broken" line as before. Likewise, mailer needs an optional `status` and knows paid and refunded, with a fallback. Renaming refunded to returned is safe, and gives it no notice. Should a consumer that's already broken still be told what it newly loses?
3. **What's really read inside a map or a variant can be listed as free.** A read of one key of a map, or of a field that every case has, counts as a break at the map or the variant, and then protects nothing inside it. With a read of `labels.env?` from a map of text, "labels.*: change type" is free, and changing the values to integers is a safe comparison. With a read of `payment.amount` as an integer, so is removing `payment:card.amount`. Such a consumer may well work today, and be left under "Already broken" for good. Should one key of a map be readable, or should nothing be called free inside a position where somebody is cut off?
4. **Making a field optional names none of its readers.** mailer reads `email?`, which is always sent today. The line is "email: remove (still read by mailer), make optional", and the comparison says only "email: made optional". The producer may then leave it out of every record, which costs mailer as much as a removal. Should mailer be named there too?
5. **Time can grow with the cube of the depth.** Each level of a record has `id` and an optional `next`, and one consumer reads the `id` at every level. `compare` takes 1.3 s at a depth of 500, 10 s at 1,000, and 110 s and 1.7 GB at 2,000. No real record is that deep, so I don't count it as a bug, but README.md warns only of memory, and a limit chosen by that would allow this. Should depth have a set limit?
