# Notes

## Open questions about the spec
- **What does a table look like?** The spec doesn't say. Any file is taken: each run of digits is a term, and all that lies between terms is kept too. So `1,000` and `3.14` are two terms each, and a file with no numbers is packed rather than refused.
- **Who supplies the prime?** Nobody. It's worked out from the terms.
- **What's an isolated misprint?** A rule is followed while fewer than about one term in five breaks it, and through up to 16 wrong terms in a row. A term that's missing or added isn't a misprint: it splits the table.

## Rules that must always hold
1. Unpacking gives back my table exactly as I gave it, misprints included.
2. No rule is used until it has been checked against every term that it covers, and each term that breaks it is listed as a misprint.
3. A stretch is stored as plain packed numbers unless a rule that was found is shorter.
4. A million regular terms shrink to a few dozen bytes.
5. The rules that are printed are the ones that are stored.
6. A damaged packed file is refused, and never unpacked into a wrong table.
7. A run that fails never harms my table, or leaves half a file.

## Other rules that a user would notice
- Terms are numbered from 1, in reading order. A number in a heading is a term too.
- A dash is a minus sign unless it comes straight after a term, as in `3-4`, or before a 0.
- Of the rules that were found, the one that saves the most is printed. So two interleaved sequences may be shown as one longer recurrence, and a few regular terms or a few hundred equal ones as plain numbers.
- In an interleaved sequence's rule, a(n-1) is the term before in that sequence, not in the table.
- A coefficient modulo m is printed as the number nearest 0, so m - 1 is shown as -1. Only the first ten starting terms are printed.
- A modulus that isn't prime is often found too, but may be missed.
- Columns padded on the left with spaces or zeros cost only a few bytes. Other uneven spacing is kept exactly, but costs some bits for each term.
- An output file that already exists is replaced, unless it's the input.
- When the packed bytes go to standard output, the rules go to standard error.
