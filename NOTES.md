# Notes

## Open questions about the spec
- **What does a table look like?** The spec doesn't say. Any file is taken: each run of digits is a term, and all that lies between terms is kept too. So `1,000` and `3.14` are two terms each, and a file with no numbers is packed rather than refused.
- **Who supplies the prime?** Nobody. It's worked out from the terms.

## Rules that must always hold
1. Unpacking gives back my table exactly as I gave it, misprints included.
2. No rule is used until it has been checked against every term that it covers, and each term that breaks it is listed as a misprint.
3. A stretch is stored as plain packed numbers unless a rule that was found is shorter.
4. A million regular terms shrink to a few dozen bytes.
5. The rules that are printed are the ones that are stored.
6. A damaged packed file is refused, and never unpacked into a wrong table.
7. A run that fails never harms my table, or leaves half a file.
