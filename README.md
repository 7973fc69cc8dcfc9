# Too Few to Publish

A city's data request desk. Journalists and residents pick a count and some neighborhoods on a map, and ask for the total. Analysts keep the confidential figure for each neighborhood. The desk blocks a total that's too small, or that would expose a small group if an earlier release were subtracted, and shows the analyst the sum that would do it. They release the total, refuse it, or offer a wider area, for which the desk has suggestions. Anyone can read, cite and download the released answers.

[NOTES.md](NOTES.md) has the rules, and the open questions. Read the first of those before you trust this with real figures, since a check of pairs doesn't stop every subtraction.

## Trying it

    ADMIN_EMAIL=you@example.com ADMIN_PASSWORD=a-long-password stet run --watch

Open http://127.0.0.1:8081, sign in, and choose **City**, and then **Load a sample city**. For a real city, draw its map there instead, invite analysts under **People**, and add figures under **Counts**. Anyone can join as a requester, with a code that's mailed to them. `stet run` prints the mail. It needs Node 22.15 or later.

Analysts can invite and disable requesters. Admins give roles, and can demote or disable each other.

## What's proved
`stet prove` shows each of these for every change that the server can make, and the store also checks them as it saves (src/state.stet, src/rules.stet).
- No total is released below the minimum, or within the minimum of another release of the same count whose area contains it or lies inside it.
- A released total is the sum of its area's figures, none of which is missing. The release, those figures and the count's title never change afterwards.
- Only an analyst releases, refuses, offers, or changes a count or a figure. Only an admin changes the map or the minimum.
- Nobody asks, withdraws or accepts in someone else's name, and a closed request stays as it is.
- An offer is wider than the request's area, and a request is only answered by the release for its own count and area.

Two more proofs are about the check itself.
- Given totals that are the sums of their figures, it passes exactly when the area has enough people, and so does the gap between it and each nested release (src/disclosure.stet).
- Before a release or an offer, `checked_total` blocks a total only if that check fails or a figure is missing (src/publishing.stet).

The compiler checks that, apart from the store's rules, the saved figures can only be opened by one function, which needs an analyst. The proofs take Stet's store and its accounts on trust.

## What's only tested
- That requesters and visitors learn nothing of the figures or the warnings, or of what others have asked. src/access.tests plays a scene with two different secrets, and compares every reply. It doesn't compare how long they take.
- That an offered area is safe when it's offered. Its release is covered by the proofs above.
- The analysts' advice: the flags, the cautions about three totals, and the suggested areas.
- Two analysts at once, stale screens, lost replies, crashes, the mail, and all that the page shows.

`stet test` runs the tests. With `--scripts` it also opens the built page in Chromium, and makes 300 releases on a full map, comparing each decision with a plain version of the rule.

## Finding your way
- src/ is the server. Start with disclosure.stet, which is the rule, then state.stet and access.stet. routes.stet lists the files that the page calls.
- site/ is the page, which starts in site/src/app.stet. share/ is what both use.
- The page uses Stet's look, data table and its grid, combobox, dialogs, tabs and toasts. The map doesn't use extra/zoomable, since its tiles are buttons that resize to fit, and a wide one scrolls.

## Putting it online
Stet's pages are experimental, and `stet doc KNOWN.pages` lists their known bugs.

For a hosting service, run `stet release --verify --target x86_64-linux-gnu` and then `stet deploy docker`, which adds a Dockerfile and out/backup. Ship everything in out/, and give it these settings. `stet doc DEPLOY BACKUPS` has the rest.
- HOST=0.0.0.0 serves other machines, and PORT is 8080 by default. HOSTS lists the names that people call it by, separated by commas, such as notes.example.com or a router's nas.lan or nas.fritz.box. The server refuses any other, apart from an address or a local name such as localhost.
- STET_BEHIND_PROXY=https says that a proxy in front of it handles TLS. With no proxy, as on a local network, set it to `none`. Passwords and cookies then travel unencrypted.
- DATA is the folder that it saves in, which has to be on a disk that lasts. After the first start, set DATA_THERE=1, so that it won't start empty if that disk is missing. Back it up with `out/backup --from FOLDER --to NEW_FOLDER`, and never with cp.
- ADMIN_EMAIL and ADMIN_PASSWORD add an admin. Use an address that's yours, since its mail can reset the password. If no admin can sign in, a new address adds another.
- The figures are saved unencrypted, so guard DATA and its backups as you would the figures themselves.
- SMTP is the mail relay's HOST:PORT, and SMTP_LOGIN is user:password@HOST if it needs a login. MAIL_FROM is the sender's address, and SITE_URL is where a mail's links lead.
