import calls { Edit }
import tasks
import server/scenarios { TestClient, anonymous, kill, start }
import ./answers
import ./city
import ./counts { CountDetails }
import ./figures
import ./main { play }
import ./requests
import ./review
import ./helpers/accounts { invited, joined }
import ./helpers/asking {
  accept_offer, ask_for, offer_area, publish, published, releasing, standing_of,
}
import ./helpers/desks { open_desk, open_linked_desk }
import ./helpers/entering { add_count, change, describe, enter, link_part }
import ./helpers/maps { alder, birch, cedar, dale, draw_city, elm, rename_to }

test "a release is public, and answers everyone who asked for just that total" with scenarios {
  play(() => {
    ((admin, grants), ann, bo) = (open_desk(), joined("ann"), joined("bo"))
    tenants = add_count(admin, "Tenants", [50, 50])
    (anns, bos) = (ask_for(ann, grants, [alder, birch]), ask_for(bo, grants, [birch, alder]))
    others = [ask_for(bo, grants, [alder]), ask_for(bo, tenants, [alder, birch])]
    expect admin.send(releasing(ann, anns, 44)) == 1
    expect published() == [44]
    expect standing_of(ann, anns).status == :answered(1)
      and standing_of(bo, bos).status == :answered(1)
    expect others.all(id => standing_of(bo, id).status is :waiting)
    expect ask_for(bo, grants, [alder, birch]) fails e and e.message.contains("release 1")
  })
}

test "a total that's too small, or has a figure missing, is blocked" with scenarios {
  play(() => {
    (admin, grants) = open_desk()
    expect publish(admin, grants, [birch, dale], 3) fails e
      and e.message == "Blocked: the total is 3, and the minimum is 10."
    enter(admin, grants, [change(elm, 17, none)])
    expect publish(admin, grants, [alder, elm], 41) fails e
      and e.message.contains("hasn't been entered")
    expect published() == []
  })
}

test "a total too close to a release is blocked, either way round and after a restart"
    with scenarios {
  play(() => {
    (admin, grants) = open_desk()
    publish(admin, grants, [alder, birch], 44)
    kill()
    start([])
    expect publish(admin, grants, [alder], 41) fails e
      and e.message == "Blocked: it differs from release 1 by 3 people."
    expect publish(admin, grants, [alder, birch, dale], 44) fails e
      and e.message.contains("by 0 people")
    publish(admin, grants, [alder, birch, elm], 61)
    publish(admin, add_count(admin, "Tenants", [41, 3]), [alder], 41)
    expect published() == [41, 61, 44]
  })
}

test "of two totals that are safe alone and released at once, only one gets out" with scenarios {
  play(() => {
    ((admin, grants), ann, (cy, _)) = (open_desk(), joined("ann"), invited("cy", :analyst))
    calls = [
      releasing(ann, ask_for(ann, grants, [alder]), 41),
      releasing(ann, ask_for(ann, grants, [alder, birch]), 44),
    ]
    analysts = [admin, cy]
    simulate(only: [], () => {
      replies = tasks.map_index(2, i => analysts[i].post_call(calls[i]))
      expect replies.count(reply => reply.status() == 200) == 1
      expect replies.any(reply => reply.contains("differs from release 1 by 3 people"))
      expect published().size == 1
    })
  })
}

test "of two totals that reveal one person only together, and are released at once, one is stopped"
    with scenarios {
  play(() => {
    ((admin, _), (cy, _)) = (open_desk(), invited("cy", :analyst))
    tenants = add_count(admin, "Tenants", [30, 30, 30, 1])
    for id in [alder, birch] { publish(admin, tenants, [id], 30) }
    calls = [
      releasing(admin, ask_for(admin, tenants, [cedar]), 30),
      releasing(admin, ask_for(admin, tenants, [alder, birch, cedar, dale]), 91),
    ]
    analysts = [admin, cy]
    simulate(only: [], () => {
      replies = tasks.map_index(2, i => analysts[i].post_call(calls[i]))
      expect replies.any(reply => reply.contains("changed_elsewhere"))
      expect published().size == 3
    })
  })
}

test "a total is released once, even if the server crashes or its disk fails" with scenarios {
  play(() => {
    ((admin, grants), ann) = (open_desk(), joined("ann"))
    id = ask_for(ann, grants, [alder])
    (same_key, call) = (admin.with_header("idempotency-key", "k1"), releasing(ann, id, 41))
    _ = simulate(() => same_key.post_call(call))
    expect same_key.send(call) == 1
    expect published() == [41] and standing_of(ann, id).status == :answered(1)
  })
}

test "a screen that's out of date can't release a corrected total, or a withdrawn request"
    with scenarios {
  play(() => {
    ((admin, grants), ann) = (open_desk(), joined("ann"))
    id = ask_for(ann, grants, [alder])
    stale = releasing(ann, id, 41)
    enter(admin, grants, [change(alder, 41, 14)])
    expect admin.send(stale) fails e and e.code == "changed_elsewhere"
    ann.send(Server.requests.withdraw(Seen.of(standing_of(ann, id))))
    expect admin.send(stale) fails e and e.message == "That request has been withdrawn."
    expect published() == []
  })
}

test "a total isn't released over a caution that the analyst hasn't seen" with scenarios {
  play(() => {
    (admin, grants) = open_desk()
    publish(admin, grants, [alder], 41)
    publish(admin, grants, [cedar], 25)
    expect publish(admin, grants, [alder, birch, cedar], 69) fails e
      and e.code == "changed_elsewhere"
  })
}

// What others can do to a request for Alder between an analyst's look and their press.
type Meddling =
  | correct_figure
  | correct_other_figure
  | retitle
  | redescribe
  | rename
  | rename_other
  | close_count
  | raise_minimum
  | widen
  | release_nearby

type Meddlings = List<Meddling> where it.size <= 3

fn meddle(admin: TestClient, requester: TestClient, id: Str, how: Meddling) {
  shown = admin.send(Server.review.one(id))
  (count_id, figures) = (shown.count_id, shown.figures)
  details = admin.send(Server.figures.sheet(count_id)).details
  match how {
    :correct_figure | :correct_other_figure => {
      place = if how is :correct_figure { alder } else { elm }
      enter(admin, count_id, [change(place, figures[place - 1].people, 30)])
    }
    :retitle | :close_count => {
      edited = if how is :retitle {
        CountDetails { ..details, title: "Loans" }
      } else {
        CountDetails { ..details, is_open: false }
      }

      _ = admin.send(Server.counts.update(count_id, Edit.of(details, edited)))
    }
    :redescribe => describe(admin, count_id, "Everyone who applied.")
    :rename => rename_to(admin, alder, "Alder East")
    :rename_other => rename_to(admin, elm, "Elm East")
    :raise_minimum => { _ = admin.send(Server.city.set_minimum(Edit.of(10, 20))) }
    :widen => {
      offer_area(admin, requester, id, [alder, dale])
      accept_offer(requester, id)
    }
    :release_nearby => publish(admin, count_id, [cedar], 25)
  }
}

// The count's description and the name of the first neighborhood, as they are now.
fn words_now() -> (Text, Text) {
  description = anonymous().send(Server.counts.list())[0].details.description
  (description, anonymous().send(Server.city.overview()).neighborhoods[0].name)
}

test "whatever happens meanwhile, the answer that's published is the one that the analyst saw" (
  meddlings: Meddlings,
) with scenarios {
  set_time_limit(2m)
  play(() => {
    ((admin, grants), ann) = (open_desk(), joined("ann"))
    id = ask_for(ann, grants, [alder])
    (seen, words_seen) = (admin.send(Server.review.one(id)), words_now())
    for how in meddlings {
      meddle(admin, ann, id, how) catch e { expect e.kind is :invalid }  // as for a locked title
    }

    now = admin.send(Server.review.one(id))
    is_same_answer = (now.title, now.found.area, now.found.people)
        == (seen.title, seen.found.area, seen.found.people)
      and words_now() == words_seen
    number = admin.send(Server.decisions.release(Seen.of(seen.proposal))) catch e {
      expect e.code == "changed_elsewhere" and not is_same_answer
      return
    }

    answer = anonymous().send(Server.answers.one(number))
    expect (answer.title, answer.area, some(answer.people))
      == (seen.title, seen.found.area, seen.found.people)
    expect answer.description == words_seen.0
    expect anonymous().get("/answers.csv").body.replace("\"", "").contains(",{words_seen.1},41,")
  })
}

test "a higher minimum applies to later totals, beside the earlier releases" with scenarios {
  play(() => {
    (admin, grants) = open_desk()
    publish(admin, grants, [alder], 41)
    _ = admin.send(Server.city.set_minimum(Edit.of(10, 20)))
    expect publish(admin, grants, [alder, elm], 58) fails e and e.message.contains("by 17 people")
    publish(admin, grants, [alder, cedar], 66)
    expect anonymous().send(Server.answers.list()).map(answer => answer.minimum) == [20, 10]
  })
}

test "a release locks its figures and its title, but nothing else" with scenarios {
  play(() => {
    (admin, grants) = open_desk()
    publish(admin, grants, [alder], 41)
    expect enter(admin, grants, [change(alder, 41, each(some(42), none))]) fails e
      and e.message == "Alder is part of a published total, so its figure can't change."
    enter(admin, grants, [change(birch, 3, 4)])

    was = CountDetails { title: "Grants" }
    expect admin.send(Server.counts.update(grants, Edit.of(was, CountDetails {
      title: "Loans",
    }))) fails e and e.message.contains("published under this title")

    _ = admin.send(Server.counts.update(grants, Edit.of(was, CountDetails {
      ..was,
      is_open: false,
    })))
  })
}

test "a refusal is final, and a requester can't decide their own request" with scenarios {
  play(() => {
    ((admin, grants), ann) = (open_desk(), joined("ann"))
    id = ask_for(ann, grants, [alder])
    (release, refuse) =
      (releasing(ann, id, 41), Server.decisions.refuse(Seen.of(standing_of(ann, id)), :privacy))
    expect ann.send(release) fails e and e.kind is :forbidden
    expect ann.send(refuse) fails e and e.kind is :forbidden
    admin.send(refuse)
    expect standing_of(ann, id).status == :refused(:privacy)
    expect admin.send(release) fails e and e.message == "That request has already been refused."
  })
}

// ## Offers

test "an offer has to be wider and safe, and publishes nothing" with scenarios {
  play(() => {
    ((admin, grants), ann) = (open_desk(), joined("ann"))
    id = ask_for(ann, grants, [birch])
    expect accept_offer(ann, id) fails e and e.message == "There's no offer to accept."
    expect offer_area(admin, ann, id, [alder, cedar]) fails e
      and e.message.contains("has to have all")
    expect offer_area(admin, ann, id, [birch, dale]) fails e
      and e.message.contains("the total is 3")
    expect offer_area(ann, ann, id, [birch, cedar]) fails e and e.kind is :forbidden
    offer_area(admin, ann, id, [birch, cedar])
    expect admin.send(Server.requests.accept(Seen.of(standing_of(ann, id)))) fails e
      and e.kind is :not_found

    accept_offer(ann, id)
    expect published() == []
    expect admin.send(releasing(ann, id, 28)) == 1
  })
}

test "an accepted offer is blocked by a release that came after it was made" with scenarios {
  play(() => {
    ((admin, grants), ann) = (open_desk(), joined("ann"))
    id = ask_for(ann, grants, [birch])
    offer_area(admin, ann, id, [birch, cedar])
    publish(admin, grants, [cedar], 25)
    accept_offer(ann, id)
    expect admin.send(releasing(ann, id, 28)) fails e
      and e.message.contains("release 1 by 3 people")
  })
}

test "accepting an area that's already public answers the request at once" with scenarios {
  play(() => {
    ((admin, grants), ann) = (open_desk(), joined("ann"))
    publish(admin, grants, [birch, cedar], 28)
    id = ask_for(ann, grants, [birch])
    offer_area(admin, ann, id, [birch, cedar])
    accept_offer(ann, id)
    expect standing_of(ann, id).status == :answered(1) and published() == [28]
  })
}

test "nobody accepts an offer other than the one that they saw" with scenarios {
  play(() => {
    ((admin, grants), ann) = (open_desk(), joined("ann"))
    id = ask_for(ann, grants, [birch])
    offer_area(admin, ann, id, [birch, cedar])
    seen = Seen.of(standing_of(ann, id))
    offer_area(admin, ann, id, [alder, birch])
    expect ann.send(Server.requests.accept(seen)) fails e and e.code == "changed_elsewhere"
  })
}

// ## A part and its whole

test "a part's total is blocked within the minimum of its whole's, whichever came first"
    with scenarios {
  play(() => {
    young_people = each(30, 29, 21, 20)
    (admin, grants, young) = open_linked_desk([30, 50], [young_people, 31])
    counts = [(grants, 30, "Grants"), (young, young_people, "Under 65")]
    at = each(0, 1)
    first = counts[at]
    second = counts[1 - at]
    publish(admin, first.0, [alder], first.1)
    if young_people == 20 { return publish(admin, second.0, [alder], second.1) }

    gap = (30 - young_people).with_noun("person", "people")
    expect publish(admin, second.0, [alder], second.1) fails e
      and e.message == "Blocked: it differs from release 1, of {first.2}, by {gap}."
  })
}

test "a whole's total around its part's is blocked, and can't be offered" with scenarios {
  play(() => {
    ((admin, grants, young), ann) = (open_linked_desk([25, 4], [22, 2]), joined("ann"))
    publish(admin, young, [alder], 22)
    expect publish(admin, grants, [alder, birch], 29) fails e and e.message.contains("by 7 people")
    expect offer_area(admin, ann, ask_for(ann, grants, [birch]), [alder, birch]) fails e
      and e.message.contains("by 7 people")
  })
}

test "a part's total isn't blocked by its whole's for a smaller area" with scenarios {
  play(() => {
    (admin, grants, young) = open_linked_desk([25, 4], [22, 2])
    publish(admin, grants, [alder], 25)
    publish(admin, young, [alder, birch], 24)
    expect published() == [24, 25]
  })
}

test "of a part's total and its whole's that are released at once, only one gets out"
    with scenarios {
  play(() => {
    ((admin, grants, young), (cy, _)) = (open_linked_desk([30], [29]), invited("cy", :analyst))
    calls = [
      releasing(cy, ask_for(cy, grants, [alder]), 30),
      releasing(cy, ask_for(cy, young, [alder]), 29),
    ]
    analysts = [admin, cy]
    simulate(only: [], () => {
      replies = tasks.map_index(2, i => analysts[i].post_call(calls[i]))
      expect replies.any(reply => reply.contains("by 1 person"))
      expect published().size == 1
    })
  })
}

test "a link that a colleague made a moment earlier blocks a total that looked safe"
    with scenarios {
  play(() => {
    (admin, (cy, _)) = (draw_city(), invited("cy", :analyst))
    (grants, young) = (add_count(admin, "Grants", [30]), add_count(admin, "Under 65", [29]))
    publish(admin, grants, [alder], 30)
    seen = admin.send(Server.review.one(ask_for(admin, young, [alder])))
    expect seen.found.verdict is :clear
    link_part(cy, young, grants)
    expect admin.send(Server.decisions.release(Seen.of(seen.proposal))) fails e
      and e.message == "Blocked: it differs from release 1, of Grants, by 1 person."
  })
}
