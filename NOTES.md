# Notes

## Open questions about the spec
1. **Should three totals together block a release?** The brief's check is pairwise, and that doesn't stop every subtraction. If North and South are published, the total for North, South and Old Mill passes against each of them, and yet gives away Old Mill. The desk blocks just what the brief says. It cautions the analyst when a total and two earlier ones would show that a group is below the minimum, and lets them decide. It doesn't look at four or more totals together: with three neighborhoods published at 30 each, a total of 91 for those and a fourth is shown as "Safe to release", and points to one person. A requester can arrange that by what they ask for. The alternative is to check each total against all of a count's releases at once, which would flag or block more.
2. **Should two counts be compared?** "Grant recipients" and "Grant recipients over 65" can be subtracted too. The desk only compares releases of the same count, so 30 of one and 29 of the other are both "Safe to release". The alternative is for analysts to say which counts contain which.
3. **What happens when a boundary moves, or a definition changes?** A neighborhood can be renamed after a release, and the published answer follows, which suits a typo. But an admin who splits Downtown by renaming it Downtown East and adding Downtown West makes the old total of 44 read as East's. West's 43 isn't compared with it, and points to one person. Editing a count's description likewise changes what its published totals say they count. The alternative is to lock both at the first release, or to keep the old wording on each answer, and to record which neighborhood a new one was split from.
4. **Is zero too few?** The desk says yes, since it's below the minimum, and "nobody there" is a fact about everyone there. So a total of 0 is blocked, and so is a difference of 0.
5. **What about the very same area, asked for twice?** Read strictly, the difference is 0 and it's blocked. The desk never releases it again, and gives the second person the answer that's already public.
6. **How is a published mistake corrected?** It can't be, since the old and new totals could be subtracted, and a release that's taken down has still been read.
7. **Does a refusal give something away?** It can. Someone who is refused for privacy, or offered a wider area, can guess that a small group is involved. They aren't told which check failed, or any number. But if two neighborhoods are each refused and then released together as 18, each must have exactly 9. The alternative is to count earlier refusals as things that a reader knows.
8. **Should a lower minimum apply beside older releases?** It does today, so after a drop from 10 to 2, a new total may be 2 away from one that says it was checked against 10. The alternative is to compare each pair by the higher of their two minimums.
9. **Should an analyst be warned that a release spoils an offer?** "Releasing it will block…" counts the areas that others have asked for, and not those that they've been offered. An accepted offer is checked again, so nothing is exposed.

## Rules that must always hold
Who may do what:
- A **visitor** sees the map, the list of counts, the minimum and every released total.
- A **requester** is anyone who has joined. They also ask for totals, follow and withdraw their own requests, and accept or decline a wider area.
- An **analyst** also adds counts, enters figures, sees every request, and releases, refuses or offers a wider area.
- An **admin** also draws the map, sets the minimum and gives out roles.

What's released:
- No total below the minimum is released.
- No total is released if its area contains a released area of the same count, or lies inside one, and the two differ by less than the minimum. That includes a release made a moment earlier.
- A released total is the sum of its neighborhoods' figures, none of which is missing.
- A release is never changed or taken down, and nor is a figure that it includes, or its count's title.
- A release shows the minimum that it was checked against, and its neighborhoods stay on the map.
- A neighborhood's id is never used again, and a count is never removed.
- Only an analyst releases a total, refuses a request, offers an area or changes a figure.
- Only an admin changes the minimum or the map.

What's kept from requesters and visitors:
- They never see a warning, why a total was blocked, or any figure other than a released total. Nothing that they can do depends on a figure, so they can't find one by trying things.
- Nobody but the analysts sees someone else's request, or who asked for a release.

Requests:
- Nobody asks, withdraws or accepts an offer in someone else's name, and only an analyst changes another person's request.
- An offered area contains all of the area that was asked for, and more.
- A request is answered only with the release for its own count and area.
- Nobody has two requests open for the same total.
- A request that's answered, refused or withdrawn stays that way.

## Other rules that a user would notice
- There's one minimum for the whole office. It starts at 10, and can be from 2 to 1,000. A change applies to later releases, which are still compared with all the earlier ones.
- Releasing a total answers everyone who is waiting for that count and area. Asking for one that's already public points to its release.
- An area can only be offered if it could be released at that moment, or already has been. Accepting sends the request back to the analysts, who check it again, unless that area is already public. It's refused while they have another request open for that area. Declining withdraws the request.
- While an offer is out, an analyst can still replace it, refuse the request or release the original area.
- A refusal gives one of three standard reasons, and never the analyst's own words. The reason "privacy" doesn't say which check failed.
- Someone can have ten requests open, and can make 30 in any 24 hours that no analyst has replied to, including those that they withdraw. That limit is for each account, and no request is ever deleted.
- A count that's closed takes no new requests, but those that are open can still be decided.
- An analyst is shown the cautions for the three smallest groups, and told how many more there are. Where three totals only put a ceiling on a group, the caution says "at most".
- A release is stopped if the request, the count's title, the total or the cautions have changed since the analyst looked.
- An analyst may decide their own request, since they can see the figures anyway. That's how the office publishes a total that nobody has asked for.
- A count's description can be edited after a release, and its answers show the new one. A count can be closed.
- No two counts have the same title, and no two neighborhoods the same name or tile. The map has 12 columns and 10 rows.
- A neighborhood can always be renamed or moved, and published answers follow. It can't be removed once it's been asked about or offered. A new one has no figures until they're entered.
- An admin can load a sample city into an empty desk. Its releases are as permanent as any others.
- A requester is emailed a link when an analyst releases, refuses or offers. The mail doesn't say what was asked or decided.
