# Too Few to Publish

A city's data request desk. Journalists and residents pick a count and some neighborhoods on a map, and ask for the total. Analysts keep the confidential figure for each neighborhood. The desk blocks a total that's too small, or that would expose a small group if an earlier release were subtracted, and shows the analyst the sum that would do it. It cautions them if a total would do so together with any number of its count's releases. They can link a count as a part of another, such as "Under 65" of "Grants", and the desk then compares the two counts' totals too. They release the total, refuse it, or offer a wider area, for which the desk has suggestions. They can also tick several safe requests and release them on one confirmation. Anyone can read, cite and download the released answers.

[NOTES.md](NOTES.md) has the rules, and the open questions.

## What "Safe to release" doesn't cover
- **Counts that aren't linked.** Until an analyst links them, "Grants" at 30 and "Grants, under 65" at 29 are both safe, and point to one person. Every review names the counts that were compared, and says that others weren't. So does the confirmation for several at once, without the names.
- **Look-alike names.** A second title or name is caught if it differs only in case, in its spaces or in characters that show as nothing. Other look-alikes aren't, such as a Cyrillic "а" for a Latin one, or "Home-grants" for "Home grants". They make a separate count, breakdown or neighborhood, as do twins that an earlier build saved.
- **Parts in different breakdowns.** They aren't compared. "Women" is checked against "Grants", but not against "Under 65", and a total of "Grants" is checked in one breakdown at a time. The desk also takes an analyst's word that a breakdown's parts share nobody.
- **Moved boundaries.** The desk can't know where a boundary lay. It cautions a total that includes a neighborhood added after the first release of any count that's compared, but doesn't notice a line that moves between two that were already there. A split that was made before the desk kept track gets no caution either.
- **A wrong figure that nobody has marked.** The desk can't know that a figure was mistyped, or that a split neighborhood's locked figure counts some people twice. Once an analyst marks it as wrong, that count's totals which include it get a caution. A linked count's don't.
- **Answers that are already public.** They aren't corrected or flagged, even if they include a figure that's marked as wrong, and nor is one that's released over that caution.
- **What a refusal hints at.** Someone who is refused for privacy, or offered a wider area, can guess that a small group is involved. If two neighborhoods are each refused and then released together as 18, each has exactly 9. The desk doesn't count refusals among what a reader knows.
- **Reasoning that goes beyond such sums.** The check is of the ceiling that one sum of totals puts on a neighborhood or a group. A reader may get further by using that people come in whole numbers, or what they know from elsewhere, or by working out the least that a neighborhood can have.

## Trying it

    ADMIN_EMAIL=you@example.com ADMIN_PASSWORD=a-long-password stet run --watch

Open http://127.0.0.1:8081, sign in, and choose **City**, and then **Load a sample city**. For a real city, draw its map there instead, invite analysts under **People**, and add figures under **Counts**. Figures can be typed, or pasted from a spreadsheet as rows of a name and a figure. To link a count to its whole, open the part there and choose **Link as a part**. Anyone can join as a requester, with a code that's mailed to them. `stet run` prints the mail. It needs Node 22.15 or later.

Analysts can invite and disable requesters. Admins give roles, and can demote or disable each other.

## What's proved
`stet prove` shows all of this. It takes Stet's store and its accounts on trust, including that the server gives each export its real caller, and it says nothing of a call that panics. The proofs are about the server. That each screen and the spreadsheet show the right thing, and that the page sends just what the analyst confirmed, is only tested.

**No change that the server can make breaks these,** and the store also checks them as it saves (src/state.stet). No change may skip the proof.
- No total is released below the minimum, or within the minimum of another release of the same count whose area contains it or lies inside it. A release shows the minimum that it was checked against.
- While two counts are linked, no total is released that leaves fewer than the minimum when the part's is subtracted from the whole's for the same area or one around it. A part that has a release stays in its breakdown.
- A released total is the sum of its area's figures, none of which is missing. The release, those figures and the count's title never change afterwards, and its neighborhoods stay on the map.
- A release is saved with a description and its neighborhoods' names, which never change afterwards. Those are what the server gives as its answer (src/answers.stet). That they're the right names for its area is only tested.
- A neighborhood's id is never used again, and a count is never removed.
- Only an analyst releases, refuses, offers, or changes a count, a figure, its mark, a breakdown or someone else's request. Only an admin changes the map or the minimum.
- Nobody asks, withdraws or accepts in someone else's name, and a closed request stays as it is.
- An offer is wider than the request's area, and a request is only answered by the release for its own count and area.

**No total exposes a small group by itself, or beside one earlier total of its count** (src/invariants.stet, src/exposure.stet, src/decisions.stet).
- Each release is always the sum of today's figures, and its area has at least as many people as the minimum that it shows. If an earlier release of that count lies around it or inside it, at least that many live between the two.
- An open request is only blocked by that rule, by a missing figure, or by being too close to a release of its whole or one of its parts. Otherwise it can be released from a review that's up to date.
- A review releases the area that was asked for, with the title, the description, the names and the total that the analyst saw.
- An area is only offered if it could be released at that moment, or already has been.

**What's called safe lowers no ceiling** (src/assessment.stet, src/ceilings.stet, src/pools.stet, src/evidence.stet). A neighborhood's *ceiling* is the most people that it can have, as a reader could show by adding and subtracting whole multiples of the totals. In a review and in the queue alike, a total is never called safe if:
- It's blocked.
- With any number of its count's releases, it lowers a neighborhood's ceiling to below the minimum.
- It does that to a *group*, which is one part's people, or the rest of a breakdown, in one neighborhood.
- Adding and subtracting it and two of its count's releases, once each, shows that a neighborhood is below the minimum.
- It has a neighborhood that's newer than the first release that it's compared with.
- It includes a figure that's marked as wrong.

The search for ceilings isn't proved (src/equations.stet, src/simplex.stet). What it finds is checked on every call, in exact numbers, and the call panics if that's wrong. It's the check that's proved to be enough. What goes into the check is only tested: the count's releases and those of its linked counts, which groups each of them counts (src/groups.stet), and which neighborhoods are new. So is putting each finding on the right row of the queue.

**Releasing several at once publishes only what was confirmed** (src/batch.stet, src/series.stet). The store's rules above are proved for it too.
- Each release is for the count and area of a request that was sent, with the total, the title, the description and the names that were sent for it.
- No request changes, unless it was open and is answered by a release of its own total.
- The step that releases one request only does so if it's safe, in the sense above, beside every earlier release, including those of the same batch. If it leaves the request, it saves nothing.

The rest is only tested: that a batch takes that step for each request in the queue's order, that one which is still safe does go out, the mail, and the report of which were answered and why the others weren't.

**Requesters and visitors learn no figure, mark or breakdown, and so no warning** (src/privacy.stet).
- Whatever the figures are, whether or not they've been entered or marked as wrong, and however the counts are linked, each query and the spreadsheet give them the same reply or refusal. Asking, accepting and withdrawing do too, and save the same thing.
- Entering figures changes nothing else, and marking one as wrong changes only the marks. Linking, unlinking and saying that a breakdown covers everyone change only the breakdowns. A release saves nothing about them but its total, and a refusal or an offer saves nothing about them.
- Those same replies and refusals don't depend on anyone else's requests.

That last group stops at the exports that src/privacy.stet lists. Those are all that a requester can call today, apart from joining, signing in and out, passwords, and Stet's own route for live updates. It doesn't cover the mail, or how long a reply takes. Nor does it hide what follows from the released totals, or from an analyst's choice to refuse or offer. For any export, even a later one, the compiler checks that the saved figures, marks and breakdowns can only be opened by the store's rules and by one function for each, which needs an analyst.

## What's checked as it runs
The store refuses any change that opens a second request for the same total, or that takes someone past their day's limit of requests. It also refuses one that leaves a part in two breakdowns or with parts of its own, or that leaves a breakdown's figures not adding up. Those four rules aren't proved.

Rows that another build saved aren't covered by the proofs. So the server refuses to start on them unless each release adds up, passes the check by its own minimum, and has its neighborhoods on the map. The proofs go on from there.

## What's only tested
- That nothing is released for a request that's been withdrawn or refused, from a review or in a batch. It's proved that the request stays closed, but not that its total stays unpublished.
- That a review won't release a total over a caution that the analyst hasn't seen.
- That each role is kept to its own exports, and that the whole server keeps the secrets above. src/access.tests plays scenes twice with different secrets, and compares every reply. The secrets include a figure's size, whether it's been entered or marked as wrong, whether two counts are linked, and whether an offered area is blocked by the time it's accepted.
- That calls other than a release from a review are accepted when they should be, and that a release answers everyone who is waiting. src/routes.tests compares the server with a plain desk on generated calls, which link two counts, mark figures and release several requests at once too. src/batch.tests compares releasing at once with reviewing each in turn.
- That a neighborhood stays on the map once it's been asked about or offered.
- That every sum and number in a caution is true, that a total which deserves none gets none, and which three are shown. src/ceilings.tests compares them with a slow model on drawn histories, and src/groups.tests does so for a whole with two breakdowns. For every way that three areas can overlap, src/three_way.tests also compares them with what's true of every small city that has the same totals.
- That a figure is saved for the neighborhood that it was typed or pasted for. src/figures.tests draws sittings of sorting, typing and pasting in Chromium.
- That the line under the table only reports what was saved. src/saving_figures.tests draws edits of every kind on a slow network, and compares the line with a plain model.
- What the two searches find, including "the whole city".
- That a title or a name can't be doubled by spaces or hidden characters, which src/look_alikes.tests draws from all of Unicode's.
- That one press never raises a role, even from a screen that's out of date.
- That only a locked figure can be marked as wrong, and that the caution names it.
- The rest of the analysts' advice, such as the suggested areas, how many requests a release will block, and the pairs that are listed when counts are linked.
- That releases which an earlier build saved get their wording at the first start.
- Two analysts at once, stale screens, lost replies, crashes, the mail, and all that the page shows.

`stet test` runs the tests. With `--scripts` it also opens the built page in Chromium, starts on two earlier builds' data, and twice makes 300 releases on a full map. One run compares each decision with a plain version of the rule, and the other works out each caution again and times the screens. A third script times a whole with four parts and 100 releases, and a fourth releases a page at once on a desk that's too hard for one call. slow/linked_counts.mjs does the timing where most groups are below the minimum, and the gate doesn't run it. There and in the fourth script, a review or a page of the queue has five seconds, and elsewhere it has three. Give it the built server as PROGRAM, a PORT and its URL, in an empty folder.

## Finding your way
- src/ is the server. Start with disclosure.stet, which is the rule, then state.stet and access.stet. The cautions start in assessment.stet, linked counts in breakdown.stet, and releasing several at once in batch.stet. routes.stet lists the files that the page calls.
- site/ is the page, which starts in site/src/app.stet. The figures' grid is in figure_grid.stet. share/ is what both use.
- The page uses Stet's look, data table and its grid, combobox, dialogs, tabs and toasts. The map doesn't use extra/zoomable, since its tiles are buttons that resize to fit, and a wide one scrolls. The desk keeps its ticks in the data table's `selection`, but draws its own boxes, since the table's would give every row one. The grid's own paste goes by position, so rows with names are taken before it hears of them. Its line of news reports an edit before that's saved, so the page holds that back until the reply.

## Putting it online
Stet's pages are experimental, and `stet doc KNOWN.pages` lists their known bugs.

For a hosting service, run `stet release --verify --target x86_64-linux-gnu` and then `stet deploy docker`, which adds a Dockerfile and out/backup. Ship everything in out/, and give it these settings. `stet doc DEPLOY BACKUPS` has the rest.
- HOST=0.0.0.0 serves other machines, and PORT is 8080 by default. HOSTS lists the names that people call it by, separated by commas, such as notes.example.com or a router's nas.lan or nas.fritz.box. The server refuses any other, apart from an address or a local name such as localhost.
- STET_BEHIND_PROXY=https says that a proxy in front of it handles TLS. With no proxy, as on a local network, set it to `none`. Passwords and cookies then travel unencrypted.
- DATA is the folder that it saves in, which has to be on a disk that lasts. After the first start, set DATA_THERE=1, so that it won't start empty if that disk is missing. Back it up with `out/backup --from FOLDER --to NEW_FOLDER`, and never with cp.
- Take a backup before you upgrade. A build that had no marks refuses the data once a figure has been marked as wrong, one that had no breakdowns does once a count is linked, and one whose answers didn't keep their wording refuses it after the first start.
- ADMIN_EMAIL and ADMIN_PASSWORD add an admin. Use an address that's yours, since its mail can reset the password. If no admin can sign in, a new address adds another.
- The figures are saved unencrypted, so guard DATA and its backups as you would the figures themselves.
- SMTP is the mail relay's HOST:PORT, and SMTP_LOGIN is user:password@HOST if it needs a login. MAIL_FROM is the sender's address, and SITE_URL is where a mail's links lead.
