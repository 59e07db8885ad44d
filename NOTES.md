# Notes

## Rules that must always hold
1. Unpacking gives back my table exactly as I gave it, with its own misprints, signs, zeros and spaces.
2. No rule is used until it has been checked against every term that it covers, and each term that breaks it is listed as a misprint. A rule with n covers a term only if it gives exactly one value there, never by dividing by zero or dropping a remainder.
3. A stretch is stored as plain packed numbers unless a rule that was found is shorter.
4. A million regular terms shrink to a few dozen bytes.
5. The rules that are printed are the ones that are stored. Worked by hand, they give every term that they cover, with its sign, except the listed misprints.
6. A damaged packed file is refused, and never unpacked into a wrong table. A file whose rule fails to give a term that it covers is damaged.
7. A run that fails never harms my table, or leaves half a file. Nothing that's printed is written into the file that's being read, and looking up a term changes no file.
8. A period is used only where it's shorter than storing the stretches that it covers by the rules that they'd get if each were packed alone. Those are the stretches that the search can find, and after a fixed amount of work it may look less deeply.
9. Files that are already packed still open, and keep the rules and misprints that they hold, even where `-007` was read as 7.
10. In a newly packed table, no stretch of terms begins with a misprint, or ends with one before the table's end. That goes for each interleaved sequence too.
11. A term that's looked up inside the table is the one that unpacking gives in that place, and it's shown as a misprint just when `rules` lists it as one.
12. A table of even rows is no longer than any heading's terms as plain numbers, and then one sequence for each column, by the rules that each gets alone. Even rows are 100 or more that run to the table's end and each have as many terms, two at least, though the last may be short. A heading is ten rows or fewer above them. A misprint in the last row may cost its few bytes, and a column that alone looks like interleaved sequences can't be split again.
13. A heading never puts an exact column of those rows under its neighbor's modulus.

## Other rules that a user would notice

### Reading a table
- Any file is a table: each run of digits is a term, and all that lies between terms is kept too. So `1,000` and `3.14` are two terms each, and a file with no numbers is packed rather than refused.
- A minus sign is only spacing if it comes straight after another term, as in `3-4` and `2027-01-09`, or if the digits are all zeros. No other dash is a sign. Rules and misprints are always printed with `-`, and with no padding.
- Columns that are all padded on the left with spaces or zeros, or all on the right with spaces, cost only a few bytes each. Each may have its own width, in which `−` counts as one character, and the last needn't be padded. A small table's padding on the right may go unnoticed.
- A row is a line with at least one term. A heading ends with the last row of another length, so a line of titles that has just as many numbers as a row is the columns' first row.

### Misprints
- A misprint is isolated if fewer than about one term in five breaks the rule, and at most 16 in a row do. That goes for a sequence's own period too.
- A term that's missing or added isn't itself a misprint. It usually splits the table, and README.md gives a case where it doesn't.
- Terms that are left outside a rule at its edge join any plain numbers beside them, unless they're shorter apart. If the rule then no longer saves anything, all its terms are plain numbers.
- Each term of a cycle is the commonest in its place, among the first 11 rounds, even if the last is cut short.
- Terms that differ from an exact rule by a modulus aren't misprints, if there are two of them, or the rule is negative there, or the modulus is a contest prime. The rule gets that modulus, even if it costs a few bytes.

### Choosing a rule
- Of the rules that were found, the one that saves the most is printed. So two interleaved sequences may be shown as one longer recurrence, and a few regular terms as plain numbers. Of the recurrences that a table follows, the one that looks back least is found, though another could take fewer bytes.
- A table of 4,096 terms or more that follows one recurrence throughout, within README.md's limits, gets that rule or a shorter answer, even if it looks simpler for a while.
- The sequence that opens a table keeps the rule that it gets alone, within README.md's limits. That rule stays exact, even if it costs a few bytes, where other terms follow and a modulus would only explain terms that begin the next rule's stretch, or that are all the same.
- A table of 100 or more powers that start from 1, modulo any number up to 1,000, gets its own rule, unless it ends in zeros or another answer is as short. The 1 has to be the table's first term, or the first below a heading. If several moduli give the same powers, the printed one may not be the table's own.
- A coefficient modulo m is printed as the number nearest 0, so m - 1 is shown as -1. Only the first ten starting terms are printed.

### Interleaved sequences and columns
- In an interleaved sequence's rule, a(n-1) is the term before in that sequence, not in the table, and n counts only its own terms.
- Interleaved sequences that share one rule are printed apart if one has a wrong term at its edge. They're recognized if there are 8 rows or more, and the rule only looks back by multiples of their number, or they're in columns with simpler rules. Otherwise, as with cycles interleaved one to a line or columns that are all constant, they count as one sequence. Where they stay under one rule, the rest of that row may be left outside too.
- Interleaved sequences that repeat are printed copy by copy, unless one stretch for all the copies takes fewer rules and fewer bytes, or is all that beats the period, or rule 12 calls for it.
- Even rows get their columns' own rules if those are shorter than the search's other answer, and not in a tie.
- They also get them, even if that's longer, if one rule with a modulus would hold several columns, and some column alone gets an exact polynomial or recurrence. That has to cover at least half as many rows as the shared rule. The shared rule has to look back only by whole rows, unless every column's own rule is simpler and the exact one is a polynomial that isn't constant. A column that's shorter as plain numbers, like 200 sevens, doesn't count.
- Where columns are printed apart for that reason, any heading comes first, as plain numbers. Otherwise a table with a heading gets the shorter of two answers: one from searching all its terms, and one that has the heading as plain numbers, and then what the rows get without it. In a tie, the heading is set aside. So one sequence whose first row is short keeps its one rule.

### Rules with n
- Where the factor of a(n) is 0, or an exact division leaves a remainder, the rule gives no term, and that isn't a misprint. Its stretch ends there, and what follows is searched afresh. A stretch never begins with a term that its rule only multiplies by 0.
- A polynomial or a recurrence is printed in place of a rule with n that covers all the same terms, even if that's shorter. Interleaved sequences are only shown as one rule with n if their own rules need as many starting terms as it does.
- A rule of degree 0 is printed as a rule with n only if it's exact and divides, as `2 a(n) = 3 a(n-1)` does. Otherwise it's a recurrence.
- Of the rules with n that cover the same terms, the one that looks back least is printed, and then the one of lowest degree. If that stops at a factor of 0, but a larger one goes on, the larger one is printed if it covers the whole table, or is shorter. So n times n!, from 0, gets `a(n) = (n + 2) a(n-1) - (n - 1) a(n-2)`.
- Each polynomial is printed multiplied out, in falling powers, with its leading sign outside. The numbers have no common factor, and the first is positive. Modulo a prime the first is 1, unless the prime is above ten million and a multiple of the rule has every number from -1,000 to 1,000. Then the least such multiple is printed.

### Looking up a term
- A term past the end is refused with the words "no rule" if its table or sequence is empty or ends in plain numbers, however far out it is, or if a rule with n fails to give that term or one before it. The file isn't damaged.
- The 100,000 terms past the end are counted in the table, and not in each interleaved sequence.
- In a file from a version that read `−7` and `-007` as 7, a term in the table is printed with its sign.

### Files and streams
- An output file that already exists is replaced, unless it's the input, by any name or by a redirect, as in `pack table - >> table`.
- `pack`, `rules` and `term` are refused if standard output is redirected to their input. Every command is refused if standard error is, with exit code 2 and no message, even if it would have printed nothing there.
- A wrong command line has no input. Its message, or the help, is kept out of any packed file, but not out of a table, as in `pack table 2>> table`.
- When the packed bytes go to standard output, the rules go to standard error. If that's the same file, `pack` is refused, and the file gets only the message.
