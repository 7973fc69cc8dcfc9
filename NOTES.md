# Notes

## Open questions about the spec
None.

## Rules that must always hold
Who may do what:
- A **visitor** sees the map, the list of counts, the minimum and every released total.
- A **requester** is anyone who has joined. They also ask for totals, follow and withdraw their own requests, and accept or decline a wider area.
- An **analyst** also adds and links counts, enters figures, sees every request, and releases, refuses or offers a wider area.
- An **admin** also draws the map, sets the minimum and gives out roles.

What's released:
- No total below the minimum is released.
- No total is released if its area contains a released area of the same count, or lies inside one, and the two differ by less than the minimum. That includes a release made a moment earlier.
- While two counts are linked, no total is released that leaves fewer than the minimum when the part's is subtracted from the whole's for the same area or one around it. That includes a release or a link made a moment earlier.
- A released total is the sum of its neighborhoods' figures, none of which is missing.
- A release is never changed or taken down, even to correct a mistake, and nor is a figure that it includes.
- A published answer's total, title, description and neighborhood names never change.
- A release shows the minimum that it was checked against, and its neighborhoods stay on the map.
- A neighborhood's id is never used again, and a count is never removed.
- Only an analyst releases a total, refuses a request, offers an area, or changes a figure, its mark or a breakdown.
- Only an admin changes the minimum or the map.

Releasing several at once:
- Only the ticked requests' totals are released, each with the number and the words that the analyst confirmed.
- Each is checked beside every release before it, including those of the same confirmation, and only goes out if it's still safe. One that's blocked or has a caution by then is left as it is.
- Only an analyst can release requests this way, or see why one was left.

Breakdowns:
- A count can be a **part** of another, its **whole**, in a named **breakdown**. A whole can have several breakdowns. A part is in just one, and has no parts of its own.
- A breakdown's parts share nobody. The whole's other people are its **rest**, and it has none if it's marked as one that **covers everyone**.
- In each neighborhood on the map, a breakdown's parts never add up to more than the whole. If it covers everyone, they equal it once all are entered. Blanks are skipped.
- A part that has a release is never moved or unlinked.

Entering figures:
- A figure is only saved for the neighborhood that it was typed or pasted for.
- The table never says that a figure was changed unless it was saved.
- What's typed or pasted shows at once, and the analyst never has to wait for a save before the next edit.

What's called safe:
- A reader can add and subtract any whole multiples of a count's totals. If such a sum counts no neighborhood negatively, one that it counts k times has at most the sum divided by k, rounded down. The lowest such number is that neighborhood's **ceiling**.
- A total is never called safe if, with any number of its count's releases, it lowers a neighborhood's ceiling to below the minimum.
- A **group** is one part's people, or the rest, in one neighborhood. Groups have ceilings too, from all the releases of the whole and of that breakdown's parts. A total is never called safe if it lowers a group's ceiling to below the minimum. A part's total is checked in its own breakdown, and a whole's in each of its breakdowns separately.
- Nor is it if it reveals a small group with just two of its count's releases, if it includes a neighborhood that was added after the first release of any count that's compared, or if its check couldn't be finished. Each of these is a caution, which doesn't block it.
- A total that includes a figure marked as wrong is never called safe. That's a caution too.
- The review, the queue, the suggested areas and an area being tried are judged the same way.
- Every sum and number in a caution is true, and only analysts ever see one.

What's kept from requesters and visitors:
- They never see a warning, why a total was blocked, a breakdown, a mark on a figure, or any figure other than a released total. Nothing that they can do depends on a figure, a mark or a link, so they can't find one by trying things.
- Nobody but the analysts sees someone else's request, or who asked for a release.

Requests:
- Nobody asks, withdraws or accepts an offer in someone else's name, and only an analyst changes another person's request.
- An offered area contains all of the area that was asked for, and more.
- A request is answered only with the release for its own count and area.
- Nobody has two requests open for the same total.
- A request that's answered, refused or withdrawn stays that way.

## Other rules that a user would notice
- There's one minimum for the whole office. It starts at 10, and can be from 2 to 1,000. A change applies to later releases, which are still compared with all the earlier ones, by the new minimum even if it's lower.
- Zero is too few, as a total and as a difference.
- Releasing a total answers everyone who is waiting for that count and area. Asking for one that's already public points to its release, and it's never released twice.
- An area can only be offered if it could be released at that moment, or already has been. Accepting sends the request back to the analysts, who check it again, unless that area is already public. It's refused while they have another request open for that area. Declining withdraws the request.
- While an offer is out, an analyst can still replace it, refuse the request or release the original area.
- "Releasing it will block…" counts the areas that others have asked for, of this count and of its whole or its parts, and not those that they've been offered.
- A refusal gives one of three standard reasons, and never the analyst's own words. The reason "privacy" doesn't say which check failed.
- Someone can have ten requests open, and can make 30 in any 24 hours that no analyst has replied to, including those that they withdraw. That limit is for each account, and no request is ever deleted.
- Tables of figures start in the order of their names, with Ward 2 before Ward 10. A count's rows keep their places, whoever enters figures, until a heading is pressed. A neighborhood that's added meanwhile comes last.
- A bare column is pasted in the order on the screen. Rows of a name and then a figure go to the neighborhoods that they name, whichever cell is chosen, and skip those that are locked. Nothing is saved if a name is unknown, ambiguous or repeated, or a row is anything else, such as a heading. The desk lists the first five problems.
- Clearing two or more figures at once asks first, whether by Delete or by pasting blanks.
- The line under the table is about the analyst's latest edit, though an earlier one's refusal is still shown. It's empty until the reply comes. Then it says how many figures a paste or a clearing changed, not counting any that already had their new value. A typed figure that's saved gets no report.
- If an edit of any kind is refused, or the server can't be reached, the line says that nothing was changed. It stays empty if the server can't say whether the edit was saved.
- An analyst can mark a locked figure as wrong, and take the mark off, with a button that comes under the count's table when its row is chosen. The table shows the mark.
- The caution for a marked figure names the neighborhood, in a review, the queue, a suggested or tried area and a batch's report. It's only for that count's totals, and not for a linked count's. An area that's already public has it too when it's suggested or tried, since it could be offered.
- A count that's closed takes no new requests, but those that are open can still be decided.
- An analyst is shown the cautions for the three smallest groups, and told how many more there are. Where a sum only puts a ceiling on a group, the caution says "at most". A neighborhood gets a caution of its own if its ceiling is lower than its group's.
- A caution's sum is one that gives the lowest ceiling, and may not be the shortest. A total that's blocked shows no cautions.
- On a full map, a third of it below the minimum, with up to 300 releases of small connected areas, a review or a page of the queue opens within three seconds, fully checked. A page's requests share one allowance of work, so on a long page of hard ones the last may say "Not fully checked", though their own reviews finish.
- The same goes for a whole with four parts, and 100 such releases among the five counts, on the sample's map or a full one. Where most of its groups are below the minimum, a review or a page may take five seconds, and is still fully checked.
- Every review names the counts that were compared, even those with no release yet, and says that others weren't. A closed request's review names those that would be compared today.
- A block between a part and its whole, and any caution for a linked count, says who and where, and its sum gives each count's title. A group that several checks find gets one caution.
- A change to a figure, a link or the mark that would break a breakdown's sums is refused, names the first such neighborhood, and saves nothing. So to correct figures in a breakdown that covers everyone, or to take a part out of it, an analyst may first have to take off the mark.
- The mark that a breakdown covers everyone can be set or taken off at any time, even after a release.
- The whole's page shows each breakdown's figures side by side, and says so when some columns are off the screen. The rest is blank until the whole's figure and every part's are entered.
- In the analysts' list of counts, a part's card names its whole and its breakdown.
- A part that's linked under the same name as one of its whole's breakdowns joins that one. A breakdown goes, with its mark, when its last part does.
- Linking a count that has a release can't be undone, so it asks for confirmation, and is stopped if the first release came after the analyst looked. The releases stand. The whole's page and the part's list each pair of them that today's minimum would block.
- A release is stopped if the request, the count's title or description, the neighborhoods' names, the total or the cautions have changed since the analyst looked.
- Under "To decide", each request that's safe to release shows its total and has a tick box, and one more box ticks all of those on the page. Changing the page, its size, the tab or the search clears the ticks, and so does releasing them. A request loses its tick if it stops being safe or leaves the page.
- One confirmation lists each ticked request's count, description, neighborhoods and total, and doesn't change while it's open. They're released in the queue's order, so of two that are only safe apart, the older goes out. One that's left doesn't hold up the others.
- Beside each total, the confirmation says how many other open requests it will block, as its review would, so that includes any that are ticked too. It says once that each total was compared only within its count and linked counts.
- The desk then says how many of the ticked requests were answered, which includes any that shared a release. It lists the others, each with its reason and a link to its review. One that a colleague answered first is among those. That stays until it's dismissed, another is confirmed or the page is reloaded.
- The page sends up to 25 confirmed requests at a time, and fewer go through if their checks are hard, so each gets as full a check as in its review. If the tab is closed partway, those that weren't reached are still waiting.
- An analyst may decide their own request, since they can see the figures anyway. That's how the office publishes a total that nobody has asked for.
- A count's description can be edited after a release, and only later answers get the new one. A count can be closed.
- No two counts have the same title, and no two neighborhoods the same name or tile. The map has 12 columns and 10 rows.
- When titles or names are compared, case, spaces at their ends and characters that show as nothing are ignored, and any run of spaces of any kind is one space. They're saved as they were typed.
- Twins that an earlier build saved stay apart, and can be edited, though a title or a name that's changed has to be free. A part joins the twin breakdown whose spaces are as typed, or else the first. A pasted row can't name a twin neighborhood, so its figure is typed, or pasted in a bare column.
- A neighborhood can always be renamed or moved. An answer's page then adds "now called …", and its map shows the old name on today's tile. It can't be removed once it's been asked about or offered. A new one has no figures until they're entered.
- A neighborhood that's been split keeps its locked figure, and the caution for a new neighborhood never ends.
- An answered request uses its answer's names, for its requester and on the desk. Any other request uses today's. An answer is listed as "The whole city" if it was that when it was released.
- In the published answers' search and the desk's, the words "the whole city" find what's for the whole city, on a map of any size, and combine with other words as a neighborhood's name does. An answer, and a request that it answered, go by the map when it was released. Any other request goes by today's map.
- Releases that were saved before answers kept their wording take the wording that they have at the next start. The neighborhoods that are on the map then count as there from the start.
- Raising someone's role asks first, with their name, their address and the role. Lowering one doesn't, and is refused if it would now raise them. "Enable" doesn't ask, since it only gives back a role that someone chose.
- An admin can load a sample city into an empty desk. Its releases are as permanent as any others.
- A requester is emailed a link when an analyst releases, refuses or offers. The mail doesn't say what was asked or decided.
