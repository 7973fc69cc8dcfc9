import calls { Edit, Seen }
import tasks
import server/scenarios { TestClient, anonymous, checkpoint, wait }
import ./counts { CountDetails }
import ./decisions
import ./main { play }
import ./requests
import ./review
import ./helpers/accounts { invited, joined }
import ./helpers/areas { area_of }
import ./helpers/asking {
  accept_offer, ask_for, offer_area, previews, publish, published, standing_of,
}
import ./helpers/desks { open_busy_desk, open_linked_desk }
import ./helpers/entering { add_count, add_part, change, describe, enter, link_part }
import ./helpers/maps { alder, birch, cedar, dale, draw_city, rename_to }

// Returns "answered", or the reason, for each.
fn confirm(analyst: TestClient, ticked: List<Preview>) -> List<Text> {
  outcomes = analyst.send(Server.batch.release(ticked))
  ticked.map(it => match outcomes[it.id] {
    :answered => "answered"
    :left(reason) => reason
  })
}

const cautioned = "It now has a caution, so it can only be released from its review."
const reworded = "Its title, its description or its area's names have changed."

test "the ticked requests go out in the queue's order, whatever order they're sent in"
    with scenarios {
  play(() => {
    ((admin, grants, loans), ann) = (open_busy_desk(), joined("ann"))
    ids = [(grants, cedar), (loans, alder), (grants, alder)].map(it => ask_for(ann, it.0, [it.1]))
    safe = previews(admin)
    expect confirm(admin, [safe[2], safe[0], safe[2]]) == ["answered", "answered", "answered"]
    expect published().reversed() == [25, 41]
    expect ids.map(id => standing_of(ann, id).status) == [:answered(1), :waiting, :answered(2)]
  })
}

test "one release answers and mails everyone who is waiting for it, ticked or not" with scenarios {
  play(() => {
    ((admin, grants, _), ann, bo) = (open_busy_desk(), joined("ann"), joined("bo"))
    (anns, bos, since) = (ask_for(ann, grants, [dale]), ask_for(bo, grants, [dale]), checkpoint())
    expect confirm(admin, previews(admin)[each(0, 1)..]).all(it => it == "answered")
    expect published() == [60]
    expect [standing_of(ann, anns), standing_of(bo, bos)].all(it => it.status == :answered(1))
    wait(1m)
    expect ["ann", "bo"].all(name => since.outgoing_calls("MAIL {name}@example.com").size == 1)
  })
}

test "a request that has moved on is left with its reason, and the next still goes out"
    with scenarios {
  (what, reason) = each(
    ("withdrawn", "That request has been withdrawn."),
    ("refused", "That request has already been refused."),
    ("answered", "That request has already been answered."),
    ("offered", "A wider area has been offered for it."),
    ("widened", "It's now for a wider area."),
    ("corrected", "Its total has been corrected from 60 to 61."),
    ("cleared", "Blocked: a figure in this area hasn't been entered."),
    ("blocked", "Blocked: it differs from release 1 by 3 people."),
    ("retitled", reworded),
    ("described", reworded),
    ("renamed", reworded),
  )
  play(() => {
    ((admin, grants, loans), ann) = (open_busy_desk(), joined("ann"))
    (id, _) = (ask_for(ann, grants, [dale]), ask_for(ann, loans, [alder]))
    (ticked, seen) = (previews(admin), Seen.of(standing_of(ann, id)))
    match what {
      "withdrawn" => ann.send(Server.requests.withdraw(seen))
      "refused" => admin.send(Server.decisions.refuse(seen, :wrong_count))
      "answered" => publish(admin, grants, [dale], 60)
      "offered" | "widened" => offer_area(admin, ann, id, [cedar, dale])
      "corrected" => enter(admin, grants, [change(dale, 60, 61)])
      "cleared" => enter(admin, grants, [change(dale, 60, none)])
      "blocked" => publish(admin, grants, [birch, dale], 63)
      "retitled" => {
        retitling = Edit.of(CountDetails { title: "Grants" }, CountDetails { title: "Gifts" })
        _ = admin.send(Server.counts.update(grants, retitling))
      }
      "described" => describe(admin, grants, "Everyone who applied.")
      else => rename_to(admin, dale, "Dale East")
    }

    if what == "widened" { accept_offer(ann, id) }
    (standing, earlier) = (standing_of(ann, id), published())
    expect confirm(admin, ticked) == [reason, "answered"]
    expect standing_of(ann, id) == standing and published() == [12] + earlier
  })
}

test "a request that would be left is answered if another's release is for its total"
    with scenarios {
  play(() => {
    ((admin, grants, _), ann, bo) = (open_busy_desk(), joined("ann"), joined("bo"))
    (anns, _) = (ask_for(ann, grants, [dale]), ask_for(bo, grants, [dale]))
    ticked = previews(admin)
    offer_area(admin, ann, anns, [cedar, dale])
    expect confirm(admin, ticked) == ["answered", "answered"] and published() == [60]
  })
}

// ## Totals that are only safe apart

test "of two ticked totals that are too close, the older goes out" with scenarios {
  play(() => {
    (admin, grants, _) = open_busy_desk()
    for ids in [[alder, birch], [alder], [dale]] { _ = ask_for(admin, grants, ids) }
    expect confirm(admin, previews(admin))
      == ["answered", "Blocked: it differs from release 1 by 3 people.", "answered"]
    expect published() == [60, 44]
  })
}

test "a ticked total that an earlier one gives a caution is left" with scenarios {
  play(() => {
    (admin, grants, _) = open_busy_desk()
    for ids in [[alder], [cedar], [alder, birch, cedar], [dale]] { _ = ask_for(admin, grants, ids) }
    expect confirm(admin, previews(admin)) == ["answered", "answered", cautioned, "answered"]
    expect published() == [60, 25, 41]
  })
}

test "a ticked part is blocked by its ticked whole, even if they were linked a moment ago"
    with scenarios {
  play(() => {
    (admin, grants, loans) = open_busy_desk()
    young = add_count(admin, "Under 65", [40])
    for count_id in [grants, young, loans] { _ = ask_for(admin, count_id, [alder]) }
    ticked = previews(admin)
    link_part(admin, young, grants)
    expect confirm(admin, ticked)
      == ["answered", "Blocked: it differs from release 1, of Grants, by 1 person.", "answered"]
  })
}

test "ticked parts that would leave a small rest aren't all released" with scenarios {
  play(() => {
    (admin, grants, young) = open_linked_desk([41], [20])
    middle = add_part(admin, grants, "30 to 64", [19])
    for count_id in [grants, young, middle] { _ = ask_for(admin, count_id, [alder]) }
    expect confirm(admin, previews(admin)) == ["answered", "answered", cautioned]
  })
}

// Two counts with the same figures get the same requests. One's are released at once, and the
// other's from their reviews, if they're safe when their turn comes.
type Figure = Int where 0 <= it <= 24
type Mask = Int where 1 <= it <= 31  // An area, with a bit for each neighborhood.
type Masks = List<Mask> where 4 <= it.size <= 10

test "releasing at once comes to the same as reviewing each in turn" (
  figures: (Figure, Figure, Figure, Figure, Figure),
  masks: Masks,
) with scenarios {
  set_time_limit(2m)
  (a, b, c, d, e) = figures
  areas = Set.of(masks).keys().map(mask => area_of(mask).keys())
  play(() => {
    (admin, ann, bo) = (draw_city(), joined("ann"), joined("bo"))
    counts = ["At once", "In turn"].map(title => add_count(admin, title, [a, b, c, d, e]))
    anns = areas.map(ids => ask_for(ann, counts[0], ids))
    _ = confirm(admin, previews(admin).reversed())
    at_once = published()

    bos = areas.map(ids => ask_for(bo, counts[1], ids))
    for id in bos {
      shown = admin.send(Server.review.one(id))
      if shown.found.verdict is not :clear { continue }
      _ = admin.send(Server.decisions.release(Seen.of(shown.proposal)))
    }

    expect published() == at_once + at_once
    expect anns.map(id => standing_of(ann, id).status is :waiting)
      == bos.map(id => standing_of(bo, id).status is :waiting)
  })
}

// ## Who sends it, and when

test "a requester or a visitor is refused, and nothing is released" with scenarios {
  play(() => {
    ((admin, grants, _), ann) = (open_busy_desk(), joined("ann"))
    _ = ask_for(ann, grants, [alder])
    call = Server.batch.release(previews(admin))
    expect ann.send(call) fails e and e.kind is :forbidden
    expect anonymous().send(call) fails e and e.kind is :signed_out
    expect published() == []
  })
}

test "of two analysts' batches that clash and are sent at once, only safe totals get out"
    with scenarios {
  play(() => {
    ((admin, grants, _), (cy, _)) = (open_busy_desk(), invited("cy", :analyst))
    for ids in [[alder], [alder, birch], [dale]] { _ = ask_for(admin, grants, ids) }
    (safe, analysts) = (previews(admin), [admin, cy])
    simulate(only: [], () => {
      replies = tasks.map_index(2, i => confirm(analysts[i], [safe[i], safe[2]]))
      expect replies.sorted()[0] == [
        "Blocked: it differs from release 1 by 3 people.",
        "That request has already been answered.",
      ]
      expect published() == [60, 41] or published() == [60, 44]
    })
  })
}

test "a batch is released once, even if the server crashes or its disk fails" with scenarios {
  play(() => {
    ((admin, grants, _), ann) = (open_busy_desk(), joined("ann"))
    for id in [cedar, alder] { _ = ask_for(ann, grants, [id]) }
    (same_key, ticked) = (admin.with_header("idempotency-key", "k1"), previews(admin))
    _ = simulate(() => same_key.post_call(Server.batch.release(ticked)))
    expect confirm(same_key, ticked) == ["answered", "answered"] and published() == [41, 25]
  })
}
