# Too Few to Publish

This is a city's desk for data requests. A journalist or a resident asks for a count, such as grant recipients, across some neighborhoods. An analyst, who keeps the confidential figure for each neighborhood, then releases the total, refuses it or offers a wider area. Anyone can read, cite and download the released answers.

The desk is there to keep those answers from exposing a small group of people. It **blocks** a total that's below the office's minimum, or that differs by less than that from a release for an area around it or inside it, since a reader could subtract the two. It gives a **caution**, which the analyst may overrule, if the total would reveal a small group together with several releases. It also cautions a total that includes a newly added neighborhood, or a figure that an analyst has marked as wrong. A total with no block or caution is **safe to release**.

## Trying it
You need Stet, and Node 22.15 or later. Run this in the project's folder:

    ADMIN_EMAIL=you@example.com ADMIN_PASSWORD=a-long-password stet run --watch

Then take one request from blocked to published:

1. Open http://127.0.0.1:8081, choose **Sign in or join**, and sign in with that address and password.
2. Choose **City**, **Load a sample city** and **Load it**. The desk opens with four requests, which the sample makes in your name.
3. Open the first, which asks for the home repair grants in Foundry, Old Mill and Westfield. Its total of 131 is blocked. Release 3 gave 128 for Foundry and Westfield, so subtracting would reveal 3 people in Old Mill.
4. Under **Offer a wider area**, choose **Add Downtown**, which comes to 143, and then **Offer this area**.
5. Now be the requester. Under **My requests**, open the one that says "Wider area offered", and choose **Accept the wider area**.
6. Go back to **Desk** and open the first request again. It's now safe to release, so choose **Release the total** and **Publish it**.
7. Open http://127.0.0.1:8081/answers/6, which anyone can read. It gives 143 people in Downtown, Foundry, Old Mill and Westfield.

The desk saves in the folder data/, and a release can't be taken back. To start again, stop the server and delete that folder.

For a real city, draw its map and set the minimum under **City**, and invite analysts there under **People**. Analysts type or paste the figures under **Counts**. If one count is a part of another, as "Under 65" is of "Grants", they open the part and choose **Link as a part**, so that the two counts' totals are compared. They can also tick several safe requests on the desk and release them together. Anyone can join as a requester, with a code that's mailed to them, and `stet run` prints that mail.

## What "Safe to release" doesn't cover
- **Counts that aren't linked aren't compared.** Until they're linked, "Grants" at 30 and "Grants, under 65" at 29 are both safe, and point to one person. Linking them later only lists the pairs of releases that would have been blocked.
- **A look-alike name makes a separate count, breakdown or neighborhood.** The desk sees through case, spaces and characters that show as nothing, but not a Cyrillic "а" or an added hyphen. Twins that an earlier build saved stay separate too.
- **Parts in different breakdowns aren't compared.** "Women" is checked against "Grants", but not against "Under 65", and "Grants" is checked in one breakdown at a time. The desk also takes an analyst's word that a breakdown's parts share nobody.
- **The desk can't see a boundary move.** It cautions a total that includes a neighborhood added since the first release, but misses a line that moves between two older ones, or a split from before it kept track.
- **A wrong figure goes unnoticed until an analyst marks it.** It may be mistyped, or count some people twice after a split. Once it's marked, its own count's totals get a caution, and a linked count's don't.
- **Answers that are already public aren't corrected or flagged,** even if they include a marked figure or were released over a caution.
- **A refusal or an offer hints at a small group.** If two neighborhoods are each refused and then released together as 18, each has exactly 9. The desk doesn't count refusals among what a reader knows.
- **A reader may get further than one sum of totals does.** They can use what they know from elsewhere, the fact that people come in whole numbers, or the least that a neighborhood can have.
- **Lowering the minimum can expose what it protected,** since later totals are compared with the earlier ones by the new minimum.

## What's proved
`stet prove` shows these of the server. It trusts Stet's store and accounts, and says nothing of a call that panics. [NOTES.md](NOTES.md) gives the rules in full.

- **No release exposes a small group by itself, or beside one earlier release of its count.** Nor does it beside a release of its whole or its part, while the two are linked. Any other open request whose figures are all in can be released, from a review that's up to date.
- **A release is the sum of its figures, and never changes.** Nor do those figures, its title, its description or its neighborhoods' names. It's for the area that was asked for, with the total and the words that the analyst saw, whether it goes out alone or with others. That the names are the right ones for its area is only tested.
- **An offer is wider than the request, and could be released or already has been.** A request is only answered by the release for its own count and area.
- **A total isn't called safe if it's blocked, or if it lowers a ceiling to below the minimum.** A ceiling is the most people that a neighborhood can have, as a reader could show by adding and subtracting totals. Linked counts have ceilings too, for each part's people and for the rest.
- **Nor is it called safe if another caution is due.** That's when a subtraction among it and two of its count's releases shows a neighborhood to be below the minimum, or when it includes a new neighborhood or a marked figure.
- **The step that releases one ticked request only does so if it's still safe,** beside all that went out before it. That a batch takes that step for each request, in order, is only tested.
- **Only an analyst decides a request or changes a count, a figure, a mark or a link,** and only an admin changes the map or the minimum. Nobody asks, withdraws or accepts in someone else's name, and a closed request stays as it is. Nobody removes a count or a released neighborhood, unlinks a part that has a release, or uses a neighborhood's id again.
- **Requesters and visitors learn nothing of the figures, marks or links, or of other people's requests,** from the calls that src/privacy.stet lists. Those are all that they can make, apart from joining, signing in and out, passwords and live updates. This doesn't cover the mail, how long a reply takes, or what follows from the released totals and the analysts' decisions.

The search for ceilings isn't proved. What it finds is checked on every call, and it's that check which is proved to be enough. What goes into the check is only tested: which releases are compared, which people each one counts, and which neighborhoods are new.

Four more rules are checked on every change, and aren't proved. Nobody has two requests open for one total, or passes the day's limit of requests. A part is in one breakdown and has no parts of its own, and a breakdown's figures add up. At each start, the server also checks that every saved release adds up and passes the pairwise check by its own minimum.

## What's only tested
Everything else is only tested, including these:
- Each screen, the mail and the spreadsheet show the right thing, and the page sends just what the analyst confirmed.
- A figure is saved for the neighborhood that it was typed or pasted for, and the line under the table only reports what was saved.
- Nothing is released for a request that's been withdrawn or refused, or over a caution that the analyst hasn't seen.
- Every sum and number in a caution is true, and a total that deserves none gets none. Slow models work these out again.
- The suggested areas, the queue's rows and the number of requests that a release will block are right.
- Each role is kept to its own calls, and the other calls are accepted when they should be. A plain model of the desk plays generated calls beside the server.
- The rules hold with two analysts at once, stale screens, lost replies and crashes, and on the data of earlier builds.

`stet test` runs the tests, and `stet test --scripts` also runs the built server on a full map and times it. The slowest desks are in slow/linked_counts.mjs, which is run by hand in an empty folder, with the built server as PROGRAM, a PORT and its URL.

## Putting it online
Stet's pages are experimental, and have been tried mostly in Chromium.

Run `stet release --verify --target x86_64-linux-gnu` and then `stet deploy docker`, which adds a Dockerfile and out/backup, and says what to do with them. Both may ask for Stet's extra tools, which are a separate download. Ship everything in out/, and give it these settings:
- HOST=0.0.0.0 serves other machines, and PORT is 8080 by default. HOSTS lists the names that people call it by, separated by commas. The server refuses any other, apart from an address or a local name such as localhost.
- STET_BEHIND_PROXY=https says that a proxy in front of it handles TLS. With no proxy, set it to `none`. Passwords and cookies then travel unencrypted.
- DATA is the folder that it saves in, on a disk that lasts. After the first start, set DATA_THERE=1, so that it won't start empty if that disk is missing.
- ADMIN_EMAIL and ADMIN_PASSWORD add an admin. Use an address that's yours, since its mail can reset the password. Any admin can demote or disable another, and if none can sign in, a new address adds one.
- SMTP is the mail relay's HOST:PORT, and SMTP_LOGIN is user:password@HOST if it needs a login. MAIL_FROM is the sender's address, and SITE_URL is where a mail's links lead.

Back up with `out/backup --from FOLDER --to NEW_FOLDER`, and never with cp. The figures are saved unencrypted, so guard DATA and its backups as you would the figures. Take a backup before you upgrade, since an older build may refuse the data that a newer one has saved.

**Going back to a backup forgets the releases made since,** though the public still has them. The desk can then call an exposing total safe, and use a release's number again, so that a citation points to another total. Back up after each release, and check what was published since the backup before you release anything more.

## Finding your way
The server is in src/, the page is in site/, and share/ has what both use. Start with src/disclosure.stet, which is the rule, and then read state.stet, access.stet and assessment.stet. routes.stet lists the files that the page calls, and each saved_*.stet has a kind of saved row. The tests share the helpers in src/helpers/.

The page uses Stet's look, data table and grid, combobox, dialogs, tabs and toasts. The map doesn't use extra/zoomable, since its tiles are buttons that resize to fit. The desk draws its own tick boxes, since the table's would give every row one. The grid pastes by position and reports an edit before it's saved, so site/src/figure_edits.stet takes over pastes by name and that report.
