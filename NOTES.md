# Notes

## Open questions
None.

## Rules that must always hold
1. If a proposed schema allows a record that a consumer can't read, that consumer is reported, at the field that's at fault.
2. Removing a field that nobody reads is never reported as breaking.
3. A new variant breaks only consumers that read that position and have no fallback. One that reads inside the new case has no fallback for it.
4. Withdrawing a consumer never adds an obligation.
5. The obligations are enough, and no more than enough: a schema keeps them all exactly when it breaks nobody.
6. A change that's listed as free breaks nobody, and each of the five kinds of change is listed wherever it can be made and can break nobody.
7. `impacts` names just the consumers that a change could break. Here and in rule 6, `add_variant` means a value, or a case that nobody reads inside yet.
8. A consumer is only reported if the schema allows a record that it can't read.
9. A consumer is never said to fall back for a case that it reads, or reads inside.
10. A removal names as its remaining readers just the consumers that would be told "reads it, but would never get it" at that field, once it was removed. So none of them is one that it breaks.

## Other rules
- A schema is judged by itself, and not against an earlier one. A consumer that was already broken is reported again.
- Until a case is sent, `add_variant` can be free at its variant, even if a consumer already reads inside that case.
- What a consumer understands is a type, or the names in an enumeration or a variant. Ranges of numbers and formats of text can't be declared.
- Null is the same as absent. So a consumer that tolerates absence is taken to tolerate null, and a null item in a list or a map can only be described as `:anything`.
- Records, maps and variants are different kinds. Reading `labels.env?` from a map breaks, and so does reading `payment.amount` when every case has an amount.
- A fault is reported once, at the outermost position. A missing record isn't repeated for each field inside it.
- All of a consumer's reads apply. If one tolerates absence or has a fallback and another doesn't, the stricter one decides. Reads that contradict each other are accepted, and show up as a conflict.
- Reading inside one case implies a fallback for the others, unless the consumer also declares `:cases(names)` there.
- An obligation inside a case stays even if another consumer rules that case out, or else it would appear when that consumer withdrew.
- A consumer that breaks at a path gets no notice for the same path.
- Only an `_or_other` read gets a notice that it would fall back, and each is judged by its own list of names. So a consumer can have several at one path. The cases in rule 9 are left out of each, and a notice with no name left isn't given.
- For a consumer that's already broken at a position, `impacts` only says whether the change goes against its reads there. Not being named doesn't mean that it's mended.
- If a shape has several faults, `Schema(shape)` fails with the first that's written, taking a position's own names before anything inside it.
- Names are compared byte for byte. In a quoted name, half a surrogate pair, such as `\ud800`, is read as U+FFFD.
- A printed name has its control characters, line breaks and direction marks escaped, as in JSON.
- A report's text is sorted, so it doesn't depend on the order of the declarations.
