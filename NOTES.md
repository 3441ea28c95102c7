# Notes

## Open questions
None.

## Rules that must always hold
1. A consumer is reported as breaking just when the schema allows a record that it can't read, and it's reported at the field that's at fault.
2. Removing a field that nobody reads is never reported as breaking.
3. A new variant breaks only consumers that read that position and have no fallback. One that reads inside the new case has no fallback for it.
4. Withdrawing a consumer never adds an obligation.
5. The obligations are enough, and no more than enough: a schema keeps them all exactly when it breaks nobody.
6. `impacts` names just the consumers that a change could break, and each of the five kinds of change is listed as free just where it can be made and can break nobody. Here `add_variant` means a value, or a case that nobody reads inside yet.
7. A removal names as its remaining readers just the consumers that would be told "reads it, but would never get it" at that field, once it was removed. So none of them is one that it breaks.
8. No change inside a field whose line ends in "any change inside it" breaks anybody, including a new field or a new case. The positions inside it have no free lines of their own, though they're in `free` and `still_read_by`.
9. A consumer is never said to fall back for a case that it reads, or reads inside.
10. A consumer that can read every record of the current schema, but not of the proposed one, has a new break, and a listed change names it.
11. A comparison's new and old breaks together are just those of the proposed schema judged alone, and none is both.
12. Requiring fields, narrowing types and dropping names never gives a new break.
13. A consumer that was told that it would fall back for any unknown text is never newly said to fall back at that position.
14. A consumer that lists a name which is dropped, or left out when text becomes an enumeration, is told of that loss, unless it has a new break or the wrong type there.

## Other rules
- `check` judges a schema by itself, so a consumer that was already broken is reported again. Only `compare` tells new breaks from old.
- Until a case is sent, `add_variant` can be free at its variant, even if a consumer already reads inside that case. The case is then named as already read, even if that consumer is broken at the variant or cut off from it.
- A need inside a field keeps the ending off its line, even if that consumer is already broken there. A read that takes the field itself for the wrong type never gets inside, so it only keeps the ending off a variant, and only by keeping "add variant" off its line.
- What a consumer understands is a type, or the names in an enumeration or a variant. Ranges of numbers and formats of text can't be declared.
- Null is the same as absent. So a consumer that tolerates absence is taken to tolerate null, and a null item in a list or a map can only be described as `:anything`.
- Records, maps and variants are different kinds. Reading `labels.env?` from a map breaks, and so does reading `payment.amount` when every case has an amount.
- A fault is reported once, at the outermost position. A missing record isn't repeated for each field inside it.
- All of a consumer's reads apply. If one tolerates absence or has a fallback and another doesn't, the stricter one decides. Reads that contradict each other are accepted, and show up as a conflict.
- Reading inside one case implies a fallback for the others, unless the consumer also declares `:cases(names)` there.
- An obligation inside a case stays even if another consumer rules that case out, or else it would appear when that consumer withdrew.
- A consumer that breaks at a path gets no notice for the same path, apart from a comparison's "would no longer get".
- Only an `_or_other` read gets a notice that it would fall back, and each is judged by its own list of names. So a consumer can have several at one path. The cases in rule 9 are left out of each, and a notice with no name left isn't given.
- For a consumer that's already broken at a position, `impacts` only says whether the change goes against its reads there. Not being named doesn't mean that it's mended.
- If a shape has several faults, `Schema(shape)` fails with the first that's written, taking a position's own names before anything inside it.
- Names are compared byte for byte. In a quoted name, half a surrogate pair, such as `\ud800`, is read as U+FFFD.
- A printed name has its control characters, line breaks and direction marks escaped, as in JSON.
- The text of a report or a comparison is sorted, so it doesn't depend on the order of the declarations.
- A break's words don't have the names in a wrong type. So a consumer that needs an integer and gets an enumeration has no new break when that gains a value. One wrong type in place of another is a new break, unless it's a narrowing.
- Where a type changes to an enumeration or a variant, that change is the cause of a new break for a name. No names are gained or dropped there.
- Only a consumer's breaks under the proposed schema can withhold "would no longer get". Reads that contradict each other count as the wrong type, even two lists of values with none in common.
- A fallback name is old if any of the consumer's notices at that position had it, or was for any unknown text. Each new notice keeps its own list of names, and two that are left with the same names are given once.
- A consumer that broke at a position had no notice there in the current schema's report. So once it's mended, any notice that it has there is new.
- Mended has a line for each consumer at each position.
- A consumer that broke inside a dropped case, or inside a removed field that it can do without, is listed as mended. Its notice tells of the loss.
