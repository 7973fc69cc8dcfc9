# Notes

## Open questions about the spec
1. **What figure should the renamed half of a split neighborhood have?** A released figure is locked, so when Downtown becomes Downtown East, East keeps all of Downtown's 44. A later total for East and West then counts West's people twice, and East alone is "already public" as Downtown's answer. The desk cautions any total that includes West, and does no more. The alternative is to let an admin retire a neighborhood, and add both halves as new ones.
2. **Should a new neighborhood's caution ever end?** It doesn't today, even once a total that includes it has been released, since the ticket asks for one simple rule. The alternative is to let an admin say that it's new land.

## Rules that must always hold
Who may do what:
- A **visitor** sees the map, the list of counts, the minimum and every released total.
- A **requester** is anyone who has joined. They also ask for totals, follow and withdraw their own requests, and accept or decline a wider area.
- An **analyst** also adds counts, enters figures, sees every request, and releases, refuses or offers a wider area.
- An **admin** also draws the map, sets the minimum and gives out roles.

What's released:
- No total below the minimum is released.
- No total is released if its area contains a released area of the same count, or lies inside one, and the two differ by less than the minimum. That includes a release made a moment earlier.
- A released total is the sum of its neighborhoods' figures, none of which is missing.
- A release is never changed or taken down, even to correct a mistake, and nor is a figure that it includes.
- A published answer's total, title, description and neighborhood names never change.
- A release shows the minimum that it was checked against, and its neighborhoods stay on the map.
- A neighborhood's id is never used again, and a count is never removed.
- Only an analyst releases a total, refuses a request, offers an area or changes a figure.
- Only an admin changes the minimum or the map.

What's called safe:
- A reader can add and subtract any whole multiples of a count's totals. If such a sum counts no neighborhood negatively, one that it counts k times has at most the sum divided by k, rounded down. The lowest such number is that neighborhood's **ceiling**.
- A total is never called safe if, with any number of its count's releases, it lowers a neighborhood's ceiling to below the minimum.
- Nor is it if it reveals a small group with just two releases, if it includes a neighborhood that was added after its count's first release, or if its check couldn't be finished. Each of these is a caution, which doesn't block it.
- The review, the queue, the suggested areas and an area being tried are judged the same way.
- Every sum and number in a caution is true, and only analysts ever see one.

What's kept from requesters and visitors:
- They never see a warning, why a total was blocked, or any figure other than a released total. Nothing that they can do depends on a figure, so they can't find one by trying things.
- Nobody but the analysts sees someone else's request, or who asked for a release.

Requests:
- Nobody asks, withdraws or accepts an offer in someone else's name, and only an analyst changes another person's request.
- An offered area contains all of the area that was asked for, and more.
- A request is answered only with the release for its own count and area.
- Nobody has two requests open for the same total.
- A request that's answered, refused or withdrawn stays that way.

## Other rules that a user would notice
- There's one minimum for the whole office. It starts at 10, and can be from 2 to 1,000. A change applies to later releases, which are still compared with all the earlier ones, by the new minimum even if it's lower.
- Zero is too few, as a total and as a difference.
- Releasing a total answers everyone who is waiting for that count and area. Asking for one that's already public points to its release, and it's never released twice.
- An area can only be offered if it could be released at that moment, or already has been. Accepting sends the request back to the analysts, who check it again, unless that area is already public. It's refused while they have another request open for that area. Declining withdraws the request.
- While an offer is out, an analyst can still replace it, refuse the request or release the original area.
- "Releasing it will block…" counts the areas that others have asked for, and not those that they've been offered.
- A refusal gives one of three standard reasons, and never the analyst's own words. The reason "privacy" doesn't say which check failed.
- Someone can have ten requests open, and can make 30 in any 24 hours that no analyst has replied to, including those that they withdraw. That limit is for each account, and no request is ever deleted.
- A count that's closed takes no new requests, but those that are open can still be decided.
- An analyst is shown the cautions for the three smallest groups, and told how many more there are. Where a sum only puts a ceiling on a group, the caution says "at most". A neighborhood gets a caution of its own if its ceiling is lower than its group's.
- A caution's sum is one that gives the lowest ceiling, and may not be the shortest. A total that's blocked shows no cautions.
- On a full map, a third of it below the minimum, with up to 300 releases of small connected areas, a review or a page of the queue opens within three seconds, fully checked. A page's requests share one allowance of work, so on a long page of hard ones the last may say "Not fully checked", though their own reviews finish.
- Every review says that other counts weren't compared.
- A release is stopped if the request, the count's title or description, the neighborhoods' names, the total or the cautions have changed since the analyst looked.
- An analyst may decide their own request, since they can see the figures anyway. That's how the office publishes a total that nobody has asked for.
- A count's description can be edited after a release, and only later answers get the new one. A count can be closed.
- No two counts have the same title, and no two neighborhoods the same name or tile. The map has 12 columns and 10 rows.
- A neighborhood can always be renamed or moved. An answer's page then adds "now called …", and its map shows the old name on today's tile. It can't be removed once it's been asked about or offered. A new one has no figures until they're entered.
- An answered request uses its answer's names, for its requester and on the desk. Any other request uses today's. An answer is listed as "The whole city" if it was that when it was released.
- Releases that were saved before answers kept their wording take the wording that they have at the next start. The neighborhoods that are on the map then count as there from the start.
- An admin can load a sample city into an empty desk. Its releases are as permanent as any others.
- A requester is emailed a link when an analyst releases, refuses or offers. The mail doesn't say what was asked or decided.
