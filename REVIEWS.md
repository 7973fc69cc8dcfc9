# Reviews

## 2027-01-09, after releasing several requests at once
No bug found.

### What I tried
- **Verdicts.** About 31,000 drawn requests went to the built server, with blanks, two breakdowns, late links, "covers everyone" and changes to the minimum. The queue, the reviews, the suggested areas and the batches all agreed with a separate model that works out ceilings exactly. Each caution's sum was true.
- **Batches.** Four at once that clash, a repeat, a restart, the same call from a requester and a visitor, and 25 whole-city totals with the longest names and the largest figures.
- **The page.** Replies lost for two minutes, an outage partway through 30 requests, a double press, Escape during a call, an analyst demoted under an open confirmation, a figure corrected under an open dialog or cell, odd pastes and addresses, and phone and tablet widths.
- **Text.** Formulas, quotes and line breaks in the spreadsheet, and odd names for a breakdown.
- **Speed.** Within the sizes that NOTES.md gives, the slowest page of the queue took 2.0 s. Past them, with 10 or 18 parts and 300 to 500 releases, a page took 4 to 6 s, and up to 19 of its 25 rows said "Not fully checked", and so had no box.

### Known gaps, for the owner to decide
README.md or NOTES.md allows each of these, but each could hurt someone. I saw them all, with a minimum of 10 unless it says otherwise. The worst come first.

1. **Parts in different breakdowns aren't compared.** Grants has 60 in A. "Under 65" has 30 and "Under 60" has 29, and each is linked to Grants in its own breakdown. All three totals are "Safe to release", and two of them point to one person. Counts that aren't linked at all do the same. The review says which counts weren't compared, but the desk and its confirmation don't, so an analyst who ticks these is never told.
2. **A stray space starts another breakdown.** Grants has 41 in A, with a part of 20 in "By age" and a part of 19 in `By  age`, which has two spaces. All three totals are safe, and leave 2 people. With one space, the third has a caution. A part that has a release can't be moved to mend it.
3. **A late link only lists pairs.** Release 41, 20 and 19 for A, and then link the two parts in one breakdown. The rest of 2 is already public, and the whole's page lists nothing.
4. **Refusals can give figures away.** A and B have 9 each. Each is refused, and A with B is then safe at 18, so whoever asked for all three can tell both figures.
5. **Lowering the minimum exposes what it protected.** A has 41 and B has 3. Release 44 for both, and lower the minimum to 2. A is then safe at 41, which shows B's 3, while the first answer still says that it was checked against 10.
6. **A batch doesn't say what it will block.** With the same figures, one person waits for A, and another for A with B. Tick only the first, and the second is blocked for as long as the minimum stands. Only a review warns of that.
