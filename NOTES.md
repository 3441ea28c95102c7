# Notes

## Open questions
None.

## Rules that must always hold
1. A consumer is reported as breaking just when the schema allows a record that it can't read, and it's reported at the field that's at fault.
2. Removing a field that nobody reads is never reported as breaking.
3. A new variant breaks only consumers that read that position and have no fallback. One that reads inside the new case has no fallback for it.
4. Withdrawing a consumer never adds an obligation.
5. The obligations are enough, and no more than enough: a schema keeps them all exactly when it breaks nobody.
6. `impacts` names just the consumers that a change could break, and each of the five kinds of change is listed as free just where it can be made and can break nobody. Here `add_variant` means a value, or a case that nobody reads inside yet.
7. A removal names as its remaining readers just the consumers that would be told "reads it, but would never get it" at that field, once it was removed. So none of them is one that it breaks.
8. No change inside a field whose line ends in "any change inside it" breaks anybody, including a new field or a new case. The positions inside it have no free lines of their own, though they're in `free` and `still_read_by`.
9. A consumer is never said to fall back for a case that it reads, or reads inside.
10. A consumer that can read every record of the current schema, but not of the proposed one, has a new break, and a listed change names it.
11. A comparison's new and old breaks together are just those of the proposed schema judged alone, and none is both.
12. A proposal that has only narrowings, as README.md defines them, never gives a new break.
13. A consumer that was told that it would fall back for any unknown text is never newly said to fall back at that position.
14. A consumer that lists a name which is dropped, or left out when text becomes an enumeration, is told of that loss, unless it has a new break or the wrong type there.

## Other rules

### Reads and schemas
- All of a consumer's reads apply, and the stricter one decides whether it tolerates absence or has a fallback. Reads that contradict each other, even two lists of values with none in common, are accepted. They show up as a conflict, which counts as the wrong type.
- Reading inside one case implies a fallback for the others, unless the consumer also declares `:cases(names)` there.
- Null is the same as absent. So a consumer that tolerates absence is taken to tolerate null, and a null item in a list or a map can only be described as `:anything`.
- Names are compared byte for byte. In a quoted name, half a surrogate pair, such as `\ud800`, is read as U+FFFD.
- If a shape has several faults, `Schema(shape)` fails with the first that's written, taking a position's own names before anything inside it.
- An obligation inside a case stays even if another consumer rules that case out, or else it would appear when that consumer withdrew.

### Reports and impacts
- A break or a notice is given once, at the outermost position. A missing record isn't repeated for each field inside it.
- A report gives a consumer no notice at a position where it breaks. So once it's mended, any notice that it has there is new.
- Only an `_or_other` read gets a notice that it would fall back, and each is judged by its own list of names. So a consumer can have several at one position.
- For a consumer that's already broken at a position, `impacts` only says whether the change goes against its reads there. Not being named doesn't mean that it's mended.
- The worst form of `change_type` is a change to `:anything`, and that of `add_variant` is a name that the consumer doesn't know. A milder one may break fewer than `impacts` names.
- A case is named as already read even if its reader is broken at the variant or cut off from it. A name that's only listed doesn't count.
- A field is in `free_inside` just when it's free to remove, it has a position inside, it's free to gain a case if it's a variant, and nobody needs anything inside it to be there or to have some type.
- Such a need counts even if it's of a field or a case that isn't sent yet, or its consumer is already broken there. A read that takes the field itself for the wrong type never gets inside, so it needs nothing there.

### Comparisons
- Order is no difference. Nothing more is listed for or inside what was added, removed, gained or dropped, nor inside a changed type.
- A new break's cause is the change at its position that its reason is about, or else the added field or gained case that it's at or inside. Where a type changes to an enumeration or a variant, no names are gained or dropped, so that change is the cause of a break for a name.
- Names with no fallback are judged one at a time, so one line may be split between the new and the old breaks.
- A break's words don't have the names in a wrong type. So a consumer that needs an integer and gets an enumeration has no new break when that gains a value.
- A fallback name is old if any of the consumer's notices at that position had it, or by rule 13. Each new notice keeps its own list of names, and two that are left with the same names are given once.
- "Would no longer get" is given with or without a fallback, and is withheld only where the proposal leaves the consumer with a new break or the wrong type. It leaves out a case that the consumer reads or reads inside, which has its own notice.

### Order and text
- A report's and a comparison's lists of consumers are in order of name, once each. So are an impact's `still_read_by` and the cases that are already read.
- The text of a report or a comparison is sorted, so it doesn't depend on the order of the declarations. Mended has a line for each consumer at each position.
- A printed name has its control characters, line breaks and direction marks escaped, as in JSON.
