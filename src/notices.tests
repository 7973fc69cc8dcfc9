import calls { Seen }
import server/scenarios { checkpoint, last_as_reply, wait }
import ./decisions
import ./main { play }
import ./helpers/accounts { joined }
import ./helpers/asking { accept_offer, ask_for, offer_area, publish, standing_of }
import ./helpers/desks { open_desk }
import ./helpers/maps { alder, birch, cedar }

test "a requester is mailed a link for each offer, release and refusal" with scenarios {
  play(() => {
    ((admin, grants), ann) = (open_desk(), joined("ann"))
    since = checkpoint()
    (widened, refused) = (ask_for(ann, grants, [birch]), ask_for(ann, grants, [cedar]))
    offer_area(admin, ann, widened, [alder, birch])
    accept_offer(ann, widened)
    publish(admin, grants, [alder, birch], 44)
    wait(1m)
    admin.send(Server.decisions.refuse(Seen.of(standing_of(ann, refused)), :wrong_count))
    wait(1m)

    mails = since.outgoing_calls("MAIL ann@example.com")
    expect mails.size == 3 and since.outgoing_calls("MAIL admin@example.com").is_empty()
    expect last_as_reply(mails).body.contains("https://app.example/requests/{refused}")
  })
}
