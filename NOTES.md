# Notes

## Open questions about the spec
- Should a heading's number be kept from giving a column a modulus? Under `Camp 2027`, a last column of 0, 1, 2 and so on may be a byte or two shorter as a line modulo 2028, and is then carried on from 2027 to 0. For now the shorter answer stays, unless that modulus is another column's.

## Rules that must always hold
1. Unpacking gives back my table exactly as I gave it, with its own misprints, signs, zeros and spaces.
2. No rule is used until it has been checked against every term that it covers, and each term that breaks it is listed as a misprint.
3. A stretch is stored as plain packed numbers unless a rule that was found is shorter.
4. A million regular terms shrink to a few dozen bytes.
5. The rules that are printed are the ones that are stored. They and the misprints are true of the terms with their signs, however those are written.
6. A damaged packed file is refused, and never unpacked into a wrong table.
7. A run that fails never harms my table, or leaves half a file.
8. A period is used only where it's shorter than storing the stretches that it covers by the rules that they'd get if each were packed alone. Those are the stretches that the search can find, and after a fixed amount of work (some 5 to 10 seconds on a million terms) it may look less deeply.
9. Files that are already packed still open, and keep the rules and misprints that they hold, even where `-007` was read as 7.
10. In a newly packed table, no stretch begins with a misprint, or ends with one before the table's end. That goes for each interleaved sequence too.
11. A rule with n covers a term only if it gives exactly one value there, never by dividing by zero or dropping a remainder. A file that says otherwise is damaged.
12. A rule with n, worked by hand as it's printed, gives every term that it covers, except the listed misprints.
13. A term that's looked up inside the table is the one that unpacking gives in that place, and it's shown as a misprint just when `rules` lists it as one.
14. Looking up a term changes no file.
15. Nothing that's printed is written into the file that's being read.
16. A table of 100 rows or more, each with as many terms but for a short last one, gets an answer no longer than one sequence for each column, by the rules that each gets alone. A misprint in the last row may cost its few bytes, and a column that alone looks like interleaved sequences can't be split again. That goes for wide, irregular tables too, though they're slow.
17. A table under a heading is no longer than the heading's terms as plain numbers, and then its columns' own rules, with the allowances of rule 16. A heading is ten rows or fewer, above 100 or more that each have as many terms, two at least, to the table's end. The last may be short.
18. Such a heading never puts an exact column under its neighbor's modulus.

## Other rules that a user would notice
- Any file is a table: each run of digits is a term, and all that lies between terms is kept too. So `1,000` and `3.14` are two terms each, and a file with no numbers is packed rather than refused.
- A misprint is isolated if fewer than about one term in five breaks the rule, and at most 16 in a row do. That goes for a sequence's own period too. A term that's missing or added isn't a misprint: it splits the table.
- Terms that are left outside a rule at its edge join any plain numbers beside them, unless they're shorter apart. If the rule then no longer saves anything, all its terms are plain numbers, by rule 3.
- Each term of a cycle is the commonest in its place, among the first 11 rounds, even if the last is cut short.
- Rule 10 is about terms. The spacing between them is packed by rules too, but those are never printed, so they stay as short as they can be.
- Terms are numbered from 1, in reading order. A number in a heading is a term too, and can change the rule: `2027` above 0, 1, 2 and so on is printed as a line modulo 2028.
- A row is a line with at least one term, and a label is a term. Where the columns' own rules are just as long as another answer for the same rows, that one stays.
- In such a table, the columns are printed apart, even if that's longer, if one rule with a modulus would hold several of them, and some column alone gets an exact polynomial or recurrence. That has to cover at least half as many rows as the shared rule. The shared rule has to look back only by whole rows, unless every column's own rule is simpler and the exact one is a polynomial that isn't constant. A column that's shorter as plain numbers, like 200 sevens, doesn't count.
- Under a heading, the columns are printed apart wherever they would be for that reason without it. The heading's terms then come first, as plain numbers. Otherwise the table gets the shorter of two answers: one from searching all its terms, and one that has the heading as plain numbers, and then what the rows get without it. In a tie, the heading is set aside. README.md says when a long table only gets the second.
- A heading ends with the last row of another length. So a line of column titles that has just as many numbers as a row is the columns' first row.
- In a column's width, `−` counts as one character, as `-` does.
- Of the rules that were found, the one that saves the most is printed. So two interleaved sequences may be shown as one longer recurrence, and a few regular terms or a few hundred equal ones as plain numbers. They're only shown as one rule with n if their own rules need as many starting terms as it does.
- Interleaved sequences that share one rule are also printed apart if one has a wrong term at its edge. They're recognized if there are 8 rows or more, and the rule only looks back by multiples of their number, or they're in columns with simpler rules. Otherwise, as with cycles interleaved one to a line or columns that are all constant, they count as one sequence. Where they stay under one rule, the rest of that row may be left outside too.
- Interleaved sequences that repeat are printed copy by copy, unless one stretch for all the copies takes fewer rules and fewer bytes, or is all that beats the period, or rule 16 or 17 calls for it.
- In an interleaved sequence's rule, a(n-1) is the term before in that sequence, not in the table, and n counts only its own terms.
- A term that a rule with n fails to give isn't a misprint.
- A stretch never begins with a term that its rule only multiplies by 0.
- A polynomial or a recurrence that's found stays, if it covers all the same terms as a rule with n, even if that's shorter.
- A rule of degree 0 is printed as a rule with n only if it's exact and divides, as `2 a(n) = 3 a(n-1)` does. Otherwise it's a recurrence.
- Of the rules with n that cover the same terms, the one that looks back least is printed, and then the one of lowest degree.
- If the least rule with n stops at a factor of 0, but one that looks back further goes on, the larger one is printed if it covers the whole table, or is shorter. So n times n!, from 0, gets `a(n) = (n + 2) a(n-1) - (n - 1) a(n-2)`.
- A rule with n is printed with each polynomial multiplied out, in falling powers, and its leading sign outside. The numbers have no common factor, and the first is positive. Modulo a prime the first is 1, unless the prime is above ten million and a multiple of the rule has every number from -1,000 to 1,000. Then the least such multiple is printed.
- A coefficient modulo m is printed as the number nearest 0, so m - 1 is shown as -1. Only the first ten starting terms are printed.
- Terms that differ from an exact rule by a modulus aren't misprints, if there are two of them, or the rule is negative there, or it's one of the three primes above. The rule gets that modulus, even if it costs a few bytes.
- The first sequence's rule stays exact, even if that costs a few bytes, where a modulus would only explain terms that begin the next rule's stretch, or that are all the same. That goes only if other terms follow them.
- A modulus that isn't prime is often found too, but may be missed, except for the powers that README.md names. Their 1 has to be the table's first term for that, or the first below a heading (rule 17), so elsewhere they may be missed too. If several moduli give the same powers, the printed one may not be the one that the table was made with.
- Columns that are all padded on the left with spaces or zeros, or all on the right with spaces, cost only a few bytes each. A small table's padding on the right may go unnoticed. Other uneven spacing is kept exactly, but costs some bits for each term.
- An output file that already exists is replaced, unless it's the input, by any name or by a redirect, as in `pack table - >> table`.
- `rules` and `term` refuse every file that `unpack` does, even one that's only too large for this machine's memory.
- Past the end, a rule with n stops at the first term that it fails to give, by rule 11. That term and the rest of its sequence are refused with the words "no rule" and exit code 2. The file isn't damaged.
- The 100,000 terms past the end are counted in the table, and not in each interleaved sequence. Where plain numbers leave no rule to carry on, the message says so for a term that's further out too.
- `pack`, `rules` and `term` are refused if standard output is redirected to their input. Every command is refused if standard error is, with exit code 2 and no message, even if it would have printed nothing there.
- A wrong command line has no input. Its message, or the help, is kept out of any packed file, but not out of a table, as in `pack table 2>> table`.
- When the packed bytes go to standard output, the rules go to standard error. If that's the same file, `pack` is refused, and the file gets only the message.
