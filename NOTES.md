# Notes

## Open questions
- **Can a new variant break a consumer that has a fallback?** The spec says no. But a consumer may declare reads inside a case before the producer sends it, and then it handles that case itself and doesn't fall back. We take it to have no fallback for that one case, and report it if the new payload doesn't suit those reads. Staying silent would hide a real break.
- **What are "the values it understands"?** We take them to be a type, or the names in an enumeration or a variant. Ranges of numbers and formats of text can't be declared.
- **Is a change free if a consumer only loses something that it can do without?** We say yes, since nobody breaks. The report still names that consumer, apart from the broken ones.

## Rules that must always hold
1. If a proposed schema allows a record that a consumer can't read, that consumer is reported, at the field that's at fault.
2. Removing a field that nobody reads is never reported as breaking.
3. A new variant breaks only consumers that read that position and have no fallback.
4. Withdrawing a consumer never adds an obligation.
5. The obligations are enough, and no more than enough: a schema keeps them all exactly when it breaks nobody.
6. A change that's listed as free breaks nobody, and each of the five kinds of change is listed wherever it can be made and can break nobody.
7. `impacts` names just the consumers that a change could break.
8. A consumer is only reported if the schema allows a record that it can't read.

## Other rules
- A schema is judged by itself, and not against an earlier one. A consumer that was already broken is reported again.
- A fault is reported once, at the outermost position. A missing record isn't repeated for each field inside it.
- All of a consumer's reads apply. If one tolerates absence or has a fallback and another doesn't, the stricter one decides. Reads that contradict each other are accepted, and show up as a conflict.
- Reading inside one case implies a fallback for the others, unless the consumer also declares `:cases(names)` there.
- An obligation inside a case stays even if another consumer rules that case out, or else it would appear when that consumer withdrew.
- A consumer that breaks at a path gets no notice for the same path.
- Only an `_or_other` read gets a notice that it would fall back, and each is judged by its own list of names. So a consumer can have several at one path.
- For a consumer that's already broken at a position, `impacts` only says whether the change goes against its reads there. Not being named doesn't mean that it's mended.
- If a shape has several faults, `Schema(shape)` fails with the first that's written, taking a position's own names before anything inside it.
- Names are compared byte for byte.
- A report's text is sorted, so it doesn't depend on the order of the declarations.
