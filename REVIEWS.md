# Reviews

## 2027-01-09, after releasing several requests at once
No bug found.

### What I tried
- **Verdicts.** About 31,000 drawn requests went to the built server, with blanks, two breakdowns, late links, "covers everyone" and changes to the minimum. The queue, the reviews, the suggested areas and the batches all agreed with a separate model that works out ceilings exactly. Each caution's sum was true.
- **Batches.** Four at once that clash, a repeat, a restart, the same call from a requester and a visitor, and 25 whole-city totals with the longest names and the largest figures.
- **The page.** Replies lost for two minutes, an outage partway through 30 requests, a double press, Escape during a call, an analyst demoted under an open confirmation, a figure corrected under an open dialog or cell, odd pastes and addresses, and phone and tablet widths.
- **Text.** Formulas, quotes and line breaks in the spreadsheet, and odd names for a breakdown.
- **Speed.** Within the sizes that NOTES.md gives, the slowest page of the queue took 2.0 s. Past them, with 10 or 18 parts and 300 to 500 releases, a page took 4 to 6 s, and up to 19 of its 25 rows said "Not fully checked", and so had no box.

### Known gaps, for the owner to decide
README.md or NOTES.md allows each of these, but each could hurt someone. I saw them all, with a minimum of 10 unless it says otherwise. The worst come first.

1. **Parts in different breakdowns aren't compared.** Grants has 60 in A. "Under 65" has 30 and "Under 60" has 29, and each is linked to Grants in its own breakdown. All three totals are "Safe to release", and two of them point to one person. Counts that aren't linked at all do the same. The review says which counts weren't compared, but the desk and its confirmation don't, so an analyst who ticks these is never told.
2. **A stray space starts another breakdown.** Grants has 41 in A, with a part of 20 in "By age" and a part of 19 in `By  age`, which has two spaces. All three totals are safe, and leave 2 people. With one space, the third has a caution. A part that has a release can't be moved to mend it.
3. **A late link only lists pairs.** Release 41, 20 and 19 for A, and then link the two parts in one breakdown. The rest of 2 is already public, and the whole's page lists nothing.
4. **Refusals can give figures away.** A and B have 9 each. Each is refused, and A with B is then safe at 18, so whoever asked for all three can tell both figures.
5. **Lowering the minimum exposes what it protected.** A has 41 and B has 3. Release 44 for both, and lower the minimum to 2. A is then safe at 41, which shows B's 3, while the first answer still says that it was checked against 10.
6. **A batch doesn't say what it will block.** With the same figures, one person waits for A, and another for A with B. Tick only the first, and the second is blocked for as long as the minimum stands. Only a review warns of that.

## 2027-01-09, a second look, away from the verdicts and batches
No bug found.

### What I tried
- **Many callers.** Six at once made about 188,000 drawn calls on 115 desks. They asked, offered, accepted, withdrew, released, corrected figures, moved links, and added, renamed and removed neighborhoods. None panicked, every answer added up and stayed the same through a kill and a restart, and nobody was left waiting for a public total.
- **Accounts.** Invitations that were repeated, withdrawn, expired or outranked, joining with an address that's taken, a reset link used twice, and an analyst who was demoted or disabled with the figures open.
- **Mail.** A relay that refused, deferred, hung or dropped on one address held up nobody else's mail. After an outage and a kill, each mail came once.
- **Saved data.** Each file that holds data was cut short, damaged and removed in turn, and the server either refused to start or had every release. I also tried a second server on the same folder, and a linked folder.
- **Other screens.** An offer that was replaced or accepted under an open dialog, the map's editor during another admin's changes, the form for asking, the figures' grid, and 200 random steps from each of seven screens.
- **Size.** With 100 counts and about 6,000 releases, the server started in 0.1 s and listed them in 0.1 s. Within the sizes that NOTES.md gives, the slowest review of a large or scattered area took 1.4 s.

### More known gaps, for the owner to decide
Nothing rules these out, but each could hurt someone. I saw them all, with a minimum of 10. The worst come first.

1. **After a split, a wrong total is "Safe to release".** Release 44 for A. Rename A to "A East", and add "A West" with 30 of those people. A East is locked at 44, though it now has 14. With B's 20, it's safe and is published as "A East and B", 64, where the truth is 34. Only a total that includes A West gets a caution.
2. **A mistyped figure spoils later totals too.** Enter 410 for 41, and release it. The figure can't be corrected, so A with C's 25 is then safe at 435. Neither answer can be marked as wrong.
3. **Restoring a backup forgets what's public.** A has 41 and B has 3. Copy the stopped server's data, release 44 for both as release 2, and go back to the copy. A is then safe at 41, which shows B's 3 to anyone who read the 44. It's also release 2, so a citation now points to another total. README.md doesn't warn of this.
4. **Parts that overlap are compared as if they didn't.** Grants has 100 in A. "Under 65" has 30 and "Under 60" has 29, and both are linked in "By age". All three totals are safe, and two of them point to one person. A part can't have a part, so no way of linking all three would catch it.
5. **A stray space makes a second copy of a count.** Release 44 for A and B in "Home grants". `Home  grants`, with two spaces, is then accepted as a new title, and its 41 for A is safe. A no-break or zero-width space is accepted too.
6. **One press gives a stranger every figure.** Under People, "Make analyst" and "Make admin" ask for no confirmation, and an admin has them beside everyone who has joined.
7. **The figures' grid makes some slips easy.** It shows what it saved, but doesn't warn.
   - Ctrl+A and Delete clear all of a count's unlocked figures, with no confirmation and no undo.
   - Wards start in the order 1, 10, 11, 12, 2. So a column that's pasted in numeric order gives Ward 10 the figure for Ward 2. Pressing the heading sorts them by number.
   - Sorted by People, the rows move during typing. From the top of 0, 3 and 17, typing 5, 6 and 7 with Enter after each puts the 7 over the 5, and leaves the 17.
8. **Whole numbers can get just past the check.** A to E have 27, 7, 16, 3 and 10. ABCD at 53, BCDE at 36, BD at 10 and ABE at 44 are all safe. They show that B is odd, so B and D each have at most 9.
