// Tells a requester by email that an analyst has replied. The mail is only a link, so it's still
// right if it arrives late, and it doesn't tell a mail provider what they asked.
import error
import smtp
import server/backend { Tx }
import server/jobs
import server/mail
import ./mail_settings
import ./saved_request { Request }
import ./state { database }

// Each job holds a request's id.
data Notices {}

Notices is jobs.Queue { name = "notices" }

// Call this in the change that makes the reply, so that a crash can't lose the mail.
pub fn add(edit tx: Tx, id: Str, request: Request) {
  if request.requester_id != tx.user_id { Notices {}.add(edit tx, request.requester_id, id) }
}

pub fn add_each(edit tx: Tx, requests: [(Text, Request)]) {
  for (id, request) in requests { add(edit tx, id, request) }
}

// Sends them until the server stops. account_mail logs what's wrong with the settings.
pub fn send_all() {
  (mailer, site_url) = (mail_settings.mailer(), mail_settings.site_url()) catch _ { return }
  Notices {}.run_calls(database, :one_peer, job => send(mailer, site_url, job.value))
}

fn send(mailer: mail_settings.Mailer, site_url: Href, id: Str) {
  request = database.state().requests.get(id) else return
  member = database.members().get(request.requester_id) else return
  if member.disabled { return }
  address =
    smtp.Address.parse_international(member.name) else fail jobs.give_up(error.other("bad address"))
  link: Href = "{site_url}/requests/{id}"
  message = smtp.Mail {
    sender: smtp.Mailbox { name: "", address: mailer.sender },
    to: [smtp.Mailbox { name: "", address }],
    subject: "The data desk has replied to your request",
    text: "An analyst has replied to your request. Read the reply here:\n\n{link}\n",
  }

  with mail.Transport = mailer.relay { jobs.require_sent(mail.try_send("", message)) }
}
