// Mail that tells a member that there's news of a request, since few will look every day. It has a
// link, and never the text of a message.
import error
import json { Json }
import smtp
import server/backend { User }
import server/jobs
import server/mail
import server/saved_state { Tx }
import ../share/status { Status }
import ./account
import ./mail_settings
import ./state { database, Request, State }

export query is_wanted(user: User, db: State) -> Bool { wants_mail(db, user.id) }

export mutation set_wanted(user: User, edit db: State, wanted: Bool) {
  db.wants_mail.put(user.id, wanted)
}

fn wants_mail(db: State, user_id: Str) -> Bool { db.wants_mail.get(user_id) else true }

// `moved_to` is none if the news is a message.
data Notice { reader_id: Text, author_id: Text, request_id: Text, moved_to: Status? }

Notice is Json { is_saved = true }

data Notices {}

Notices is jobs.Queue {
  name = "notices"
  Value = Notice
}

// Queues a mail to each of the request's people, other than whoever is making this change.
pub fn queue(edit tx: Tx, request_id: Str, request: Request, moved_to: Status?) {
  for reader_id in request.people_but(tx.user_id) {
    notice = Notice { reader_id, author_id: tx.user_id, request_id, moved_to }
    Notices {}.add(edit tx, reader_id, notice)
  }
}

// Sends the queued mail until the server stops.
pub fn send_queued() { Notices {}.run_calls(database, :one_peer, send) }

fn send(job: jobs.Job<Notice>) {
  notice = job.value
  reader = database.members().get(notice.reader_id) else return
  if reader.disabled or not wants_mail(database.state(), reader.id) { return }

  address =
    smtp.Address.parse_international(reader.name) else fail jobs.give_up(error.other("bad address"))
  mailer = mail_settings.mailer()
  link: Href = "{mail_settings.site_url()}/threads/{notice.request_id}"
  message = smtp.Mail {
    sender: smtp.Mailbox { name: "Fill the Bare Months", address: mailer.sender },
    to: [smtp.Mailbox { name: "", address }],
    subject: subject_of(database.state(), notice) else return,
    text: "{link}\n\nOpen that link to see more, or to reply. You can stop these emails in your account.\n",
  }

  jobs.require_sent(mail.try_send_smtp(mailer.relay, job.idempotency_key, message))
}

fn subject_of(db: State, notice: Notice) -> Text? {
  request = try db.requests.get(notice.request_id)
  (author, plant) =
    (account.name_of(db, notice.author_id), (try db.offers.get(request.offer_id)).plant.name)
  match notice.moved_to {
    none => "{author} wrote to you about {plant}"
    some(:waiting) => "{author} asked for your {plant}"
    some(:collected) => "{author} collected your {plant}"
    some(:closed) => "{plant} is no longer on offer"
    some(other) => "{author} {other.name} the request for {plant}"
  }
}
