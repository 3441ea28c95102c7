# Notes

## Open questions
- **Can a new variant break a consumer that has a fallback?** The spec says no. But a consumer may declare reads inside a case before the producer sends it, and then it handles that case itself and doesn't fall back. We take it to have no fallback for that one case, and report it if the new payload doesn't suit those reads. Staying silent would hide a real break.
  - Until the case is sent, `add_variant` is still listed as free there, and the only warning is a notice that the consumer never gets that case. The alternative is to have `impacts` name that consumer, and not call the change free.
- **What are "the values it understands"?** We take them to be a type, or the names in an enumeration or a variant. Ranges of numbers and formats of text can't be declared.
- **Is a change free if a consumer only loses something that it can do without?** We say yes, since nobody breaks. So if a consumer reads `note?`, `free` lists removing `note` just as if nobody read it. That consumer only gets a notice once a schema without `note` is checked. The alternative is to leave such a removal out of `free`, or to mark it.
- **Should there be a limit on depth?** There's none, and memory grows with its square. One read of 8,000 steps, which is 16 KB of text, makes each `check` take 3 s and 3 GB, and a deep shape costs about as much. No real record is that deep, but someone who may declare reads could use up the caller's memory. The alternative is a limit that the caller can set, in `reads` and `Schema`.
- **Is null the same as absent?** We take it to be. So a consumer that copes with a missing field but not with null is called safe, and a null item in a list or a map can only be described as `:anything`. The alternative is to declare the two separately.
- **Are records, maps and variants ever interchangeable?** We say no, though in JSON all three may be objects. Reading `labels.env?` from a map breaks, and there's no way to read just one key. So does reading `payment.amount` when every case has an amount. The alternative is to accept both.
- **Should a consumer hear that a name it lists is no longer sent?** It doesn't now. Dropping `paid` gives no notice to a consumer of `:values(["placed", "paid"])`. The alternative is a notice, which would also go to each consumer that lists a name ahead of time.

## Rules that must always hold
1. If a proposed schema allows a record that a consumer can't read, that consumer is reported, at the field that's at fault.
2. Removing a field that nobody reads is never reported as breaking.
3. A new variant breaks only consumers that read that position and have no fallback. One that reads inside the new case has no fallback for it.
4. Withdrawing a consumer never adds an obligation.
5. The obligations are enough, and no more than enough: a schema keeps them all exactly when it breaks nobody.
6. A change that's listed as free breaks nobody, and each of the five kinds of change is listed wherever it can be made and can break nobody.
7. `impacts` names just the consumers that a change could break. Here and in rule 6, `add_variant` means a value, or a case that nobody reads inside yet.
8. A consumer is only reported if the schema allows a record that it can't read.
9. A consumer is never said to fall back for a case that it reads, or reads inside.

## Other rules
- A schema is judged by itself, and not against an earlier one. A consumer that was already broken is reported again.
- A fault is reported once, at the outermost position. A missing record isn't repeated for each field inside it.
- All of a consumer's reads apply. If one tolerates absence or has a fallback and another doesn't, the stricter one decides. Reads that contradict each other are accepted, and show up as a conflict.
- Reading inside one case implies a fallback for the others, unless the consumer also declares `:cases(names)` there.
- An obligation inside a case stays even if another consumer rules that case out, or else it would appear when that consumer withdrew.
- A consumer that breaks at a path gets no notice for the same path.
- Only an `_or_other` read gets a notice that it would fall back, and each is judged by its own list of names. So a consumer can have several at one path. The cases in rule 9 are left out of each, and a notice with no name left isn't given.
- For a consumer that's already broken at a position, `impacts` only says whether the change goes against its reads there. Not being named doesn't mean that it's mended.
- If a shape has several faults, `Schema(shape)` fails with the first that's written, taking a position's own names before anything inside it.
- Names are compared byte for byte. In a quoted name, half a surrogate pair, such as `\ud800`, is read as U+FFFD.
- A printed name has its control characters, line breaks and direction marks escaped, as in JSON.
- A report's text is sorted, so it doesn't depend on the order of the declarations.
