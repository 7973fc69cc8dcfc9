# Notes

## Open questions about the spec
1. **Should three totals together block a release?** The brief's check is pairwise, and that doesn't stop every subtraction. If North and South are published, the total for North, South and Old Mill passes against each of them, and yet gives away Old Mill. The desk blocks just what the brief says. It cautions the analyst when a total and two earlier ones would reveal a small group, and lets them decide. It doesn't look at four or more totals together.
2. **Should two counts be compared?** "Grant recipients" and "Grant recipients over 65" can be subtracted too. The desk only compares releases of the same count.
3. **Is zero too few?** The desk says yes, since it's below the minimum, and "nobody there" is a fact about everyone there. So a total of 0 is blocked, and so is a difference of 0.
4. **What about the very same area, asked for twice?** Read strictly, the difference is 0 and it's blocked. The desk never releases it again, and gives the second person the answer that's already public.
5. **How is a published mistake corrected?** It can't be, since the old and new totals could be subtracted, and a release that's taken down has still been read.
6. **Does a refusal give something away?** A little. Someone who is refused for privacy, or offered a wider area, can guess that a small group is involved. They aren't told which check failed, or any number.

## Rules that must always hold
Who may do what:
- A **visitor** sees the map, the list of counts, the minimum and every released total.
- A **requester** is anyone who has joined. They also ask for totals, follow and withdraw their own requests, and accept or decline a wider area.
- An **analyst** also adds counts, enters figures, sees every request, and releases, refuses or offers a wider area.
- An **admin** also draws the map, sets the minimum and gives out roles.

What's released:
- No total below the minimum is released.
- No total is released if its area contains a released area of the same count, or lies inside one, and the two differ by less than the minimum. That includes a release made a moment earlier.
- A released total is the sum of its neighborhoods' figures, none of which is missing.
- A release is never changed or taken down, and nor is a figure that it includes, or its count's title.
- A release shows the minimum that it was checked against, and its neighborhoods stay on the map.
- A neighborhood's id is never used again, and a count is never removed.
- Only an analyst releases a total, refuses a request, offers an area or changes a figure.
- Only an admin changes the minimum or the map.

What's kept from requesters and visitors:
- They never see a warning, why a total was blocked, or any figure other than a released total. Nothing that they can do depends on a figure, so they can't find one by trying things.
- Nobody but the analysts sees someone else's request, or who asked for a release.

Requests:
- Nobody asks, withdraws or accepts an offer in someone else's name, and only an analyst changes another person's request.
- An offered area contains all of the area that was asked for, and more.
- A request is answered only with the release for its own count and area.
- A request that's answered, refused or withdrawn stays that way.

## Other rules that a user would notice
- There's one minimum for the whole office. It starts at 10, and can be from 2 to 1,000. A change applies to later releases, which are still compared with all the earlier ones.
- Releasing a total answers everyone who is waiting for that count and area. Asking for one that's already public points to its release.
- An area can only be offered if it could be released at that moment, or already has been. Accepting sends the request back to the analysts, who check it again, unless that area is already public. Declining withdraws the request.
- While an offer is out, an analyst can still replace it, refuse the request or release the original area.
- A refusal gives one of three standard reasons, and never the analyst's own words. The reason "privacy" doesn't say which check failed.
- Someone can have ten requests open, and not two for the same total. A count that's closed takes no new requests, but those that are open can still be decided.
- An analyst may decide their own request, since they can see the figures anyway. That's how the office publishes a total that nobody has asked for.
- A count's description can be edited after a release, and its answers show the new one. A count can be closed.
- No two counts have the same title, and no two neighborhoods the same name or tile. The map has 12 columns and 10 rows.
- A neighborhood can always be renamed or moved, and published answers follow. It can't be removed once it's been asked about or offered. A new one has no figures until they're entered.
- An admin can load a sample city into an empty desk. Its releases are as permanent as any others.
- A requester is emailed a link when an analyst releases, refuses or offers. The mail doesn't say what was asked or decided.
