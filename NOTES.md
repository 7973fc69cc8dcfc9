# Notes

## Open questions about the spec
None.

## Rules that must always hold
Who may do and see what:
- A **visitor** sees the map, the list of counts, the minimum and every released total. A **requester** is anyone who has joined. They also ask for totals, follow and withdraw their own requests, and accept or decline a wider area, and nobody does those in another's name.
- Only an **analyst** sees other people's requests or who asked for a release, decides a request, or changes a count, a figure, its mark or a breakdown. Only an **admin**, who is an analyst too, changes the map or the minimum, or gives out roles.
- Requesters and visitors never see a warning, why a total was blocked or left, a breakdown, a mark, or any figure but a released total. Nothing that they can do depends on those, so they can't find one by trying things.

What's released:
- A released total is the sum of its neighborhoods' figures, none of which is missing.
- No total is released below the minimum, or within the minimum of a release of the same count whose area contains it or lies inside it. While two counts are linked, none is released that leaves fewer than the minimum when the part's is subtracted from the whole's for the same area or one around it. That includes a release or a link made a moment earlier.
- A release is never changed or taken down, even to correct a mistake. It keeps its total, its title, its description, its neighborhoods' names and the minimum that it was checked against. Its figures are **locked**, and its neighborhoods stay on the map.
- Only a total that the analyst confirmed goes out, with the number and the words that they saw. Of several ticked requests, each is checked beside every release before it, and one that's no longer safe is left as it is.
- A neighborhood's id is never used again, and no count or request is ever removed.

Requests:
- An offered area contains all of the area that was asked for, and more.
- A request is answered only with the release for its own count and area. One that's answered, refused or withdrawn stays that way.
- Nobody has two requests open for the same total.

Breakdowns and figures:
- A count can be a **part** of another, its **whole**, in a named **breakdown**. A whole can have several. A part is in just one, has no parts of its own, and is never moved or unlinked once it has a release.
- A breakdown's parts share nobody. The whole's other people are its **rest**, and it has none if it **covers everyone**. In each neighborhood on the map, the parts never add up to more than the whole, and if they cover everyone, they equal it once all are entered.
- A figure is only saved for the neighborhood that it was typed or pasted for. An edit shows at once and never holds up the next, but the table never says that a figure was changed unless it was saved.

What's called safe:
- A reader can add and subtract any whole multiples of a count's totals. If such a sum counts no neighborhood negatively, one that it counts k times has at most the sum divided by k, rounded down. The lowest such number is that neighborhood's **ceiling**.
- A **group** is one part's people, or the rest, in one neighborhood. Its ceiling comes from all the releases of the whole and of that breakdown's parts. A part's total is checked in its own breakdown, and a whole's in each of its breakdowns separately.
- A total is never called safe if it has a **caution**, though that doesn't block it. It has one if it lowers a neighborhood's or a group's ceiling to below the minimum, if a subtraction among it and two of its count's releases reveals a small group, if it includes a neighborhood added after the first release of any count that's compared, if it includes a figure that's **marked** as wrong, or if its check couldn't be finished.
- The review, the queue, the suggested areas and an area being tried are judged the same way, and every sum and number in a caution is true.

## Other rules that a user would notice
Asking and deciding:
- There's one minimum for the whole office. It starts at 10, and can be from 2 to 1,000. Zero is too few, as a total and as a difference.
- Someone can have ten requests open, and can make 30 in any 24 hours that no analyst has replied to, including those that they withdraw. A count that's closed takes no new requests, but its open ones can still be decided.
- A release answers everyone who is waiting for that count and area. Asking for a total that's already public points to its release.
- Accepting an offer sends the request back to the analysts, unless that area is already public, and declining withdraws it. Until then, an analyst can replace the offer, refuse the request or release the original area.
- A refusal gives one of three standard reasons, and "privacy" doesn't say which check failed. A requester is emailed a link for each release, refusal or offer, and the mail doesn't say what was asked or decided.
- An analyst may decide their own request, which is how the office publishes a total that nobody has asked for.

Reviews:
- A review names the counts that were compared, and says that others weren't. A closed request's names those that would be compared today.
- "Releasing it will block…" counts the areas that others have asked for, and not those that they've been offered, in this count and in its whole or its parts.
- A review shows the three smallest groups, each once, and says how many more there are. Each has a sum that gives its lowest ceiling, and says "at most" unless that's exact. A neighborhood is shown by itself if its ceiling is lower than its group's. Where counts are linked, a block or a caution says who and where, with each count's title.
- A blocked total has no cautions. A marked figure's caution names the neighborhood wherever the total is judged, even if a suggested or tried area is already public.
- A release is stopped if the request, its wording, its total or its cautions have changed since the analyst looked.
- A review or a page of the queue opens within three seconds, fully checked, on a full map that's a third below the minimum with 300 releases of small connected areas, or for a whole with four parts and 100 such releases. It may take five where most of their groups are below the minimum. On a long page of hard requests, the last may say "Not fully checked", though their own reviews finish.

Releasing several at once:
- Under "To decide", each safe request shows its total and a tick box, and one box ticks the whole page. Another page, page size, tab or search clears the ticks, and so does releasing them. A request loses its tick if it stops being safe or leaves the page.
- The confirmation lists each request's count, description, neighborhoods and total, and how many requests it will block, ticked or not. It says once that only linked counts were compared, and doesn't change while it's open.
- They go out in the queue's order, up to 25 in a call, each checked as fully as in its review. One that's left doesn't hold up the others, and if the tab is closed partway, the rest are still waiting.
- The desk then says how many were answered, including any that shared a release. It lists the others, such as one that a colleague answered first, each with its reason and a link. That stays until it's dismissed, another is confirmed or the page is reloaded.

Entering figures:
- Tables start in the order of their names, with Ward 2 before Ward 10. A count's rows keep their places until a heading is pressed, and a neighborhood that's added meanwhile comes last.
- A bare column is pasted in the order on the screen. Rows of a name and a figure go to the neighborhoods that they name, and skip those that are locked. If a name is unknown, ambiguous or repeated, or a row is anything else, nothing is saved and the first five problems are listed.
- Clearing two or more figures at once asks first, whether by Delete or by pasting blanks.
- The line under the table is about the latest edit, though an earlier one's refusal is still shown. After the reply, it says how many figures a paste or a clearing really changed, or that nothing was changed if the edit was refused or couldn't be sent. It's empty before that, for a typed figure that's saved, and if the server can't say what happened.
- Only a locked figure can be marked as wrong, or have its mark taken off, with a button that comes under the table when its row is chosen. The table shows the mark.

Linking counts:
- A part that's linked under the name of one of its whole's breakdowns joins that one, and a breakdown goes when its last part does. Its "Covers everyone" can be switched even after a release.
- A change that would break a breakdown's sums is refused, names the first such neighborhood, and saves nothing. So an analyst may have to switch off "Covers everyone" to correct a figure or take out a part.
- Linking a count that has a release asks first, and is stopped if that release came after the analyst looked. Both counts' pages then list the pairs of releases that today's minimum would block.
- A part's card names its whole and its breakdown. The whole's page shows each breakdown's figures side by side, with the rest once all are entered, and says when some columns are off the screen.

Names and the map:
- No two counts have the same title, and no two neighborhoods the same name or tile, on a map of 12 columns and 10 rows. Names are compared as README.md says, with any run of spaces as one, and are saved as typed.
- Twins that an earlier build saved can be edited, though a name that's changed has to be free. A part joins the twin breakdown whose spaces are as typed, or else the first. A pasted row can't name a twin.
- A neighborhood can always be renamed or moved, but can't be removed once it's been asked about or offered. A new one has no figures, and its caution never ends.
- An answer, and a request that it answered, keep the description and names of their release, and the answer's page adds "now called …" on today's map. Any other request uses today's. Releases from before answers kept their wording take it at the next start, and the neighborhoods on the map then count as there from the start.
- In both searches, "the whole city" finds what's for the whole city, and combines with other words. That goes by the map at the release, or by today's for a request that has no answer.

People:
- Analysts can invite and disable requesters. Only raising a role asks first, with the person's name, address and new role. Lowering one is refused if it would now raise them.
- The sample city can only be loaded by an admin, into an empty desk.
