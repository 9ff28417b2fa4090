// Mail that tells a member that there's news of a request, since few will look every day. It has a
// link, and never the text of a message.
import error
import json { Json }
import smtp
import time
import server/backend { User }
import server/jobs
import server/mail
import server/members { Members }
import server/private_rows
import server/saved_state { Tx }
import ../share/status { Status }
import ./account
import ./exchange
import ./mail_settings
import ./state { database, Request, State }

export query is_wanted(user: User, db: State) -> Bool { wants_mail(db, user.id) }

export mutation set_wanted(user: User, edit db: State, wanted: Bool) {
  db.wants_mail.put(user.id, wanted)
}

fn wants_mail(db: State, user_id: Str) -> Bool { db.wants_mail.get(user_id) else true }

// `moved_to` is none if the news is a message.
data Notice { reader_id: Text, author_id: Text, request_id: Text, moved_to: Status? }

Notice is Json { is_saved = true }

data Notices {}

Notices is jobs.Queue {
  name = "notices"
  Value = Notice
}

// From any one member to any other.
const max_mails_a_day = 20

// Mails each of the request's people, other than whoever moved it. A request that a job closes was
// moved by whoever withdrew its offer.
pub fn tell_of_move(edit db: State, edit tx: Tx, request_id: Str, request: Request) {
  author_id = if request.status == :closed {
    exchange.offer_of(db, request).withdrawn_by
  } else {
    tx.user_id
  }

  for reader_id in request.people_but(author_id) {
    notice = Notice { reader_id, author_id, request_id, moved_to: request.status }
    _ = queue(edit db, edit tx, notice)
  }
}

// One mail about a request's messages is enough, until its reader has opened the request.
pub fn tell_of_message(
  edit db: State,
  edit tx: Tx,
  request_id: Str,
  request: Request,
  position: Int,
) {
  for reader_id in request.people_but(tx.user_id) {
    notice = Notice { reader_id, author_id: tx.user_id, request_id, moved_to: none }
    if not db.mailed.has((reader_id, request_id)) and queue(edit db, edit tx, notice) {
      db.mailed.put((reader_id, request_id), position)
    }
  }
}

// Returns false if the mail is dropped.
fn queue(edit db: State, edit tx: Tx, notice: Notice) -> Bool {
  if address_of(db, tx.members, notice.reader_id) is none { return false }
  key = (notice.author_id, notice.reader_id, time.date(tx.now))
  count = db.mail_counts.get(key) else 0
  if count >= max_mails_a_day { return false }
  db.mail_counts.put(key, count + 1)
  Notices {}.add(edit tx, notice.reader_id, notice)
  true
}

// Returns none for someone who isn't to be mailed.
pub fn address_of(db: State, accounts: Members, user_id: Str) -> Text? {
  claim if db.wants_mail.row(user_id) == false { result is none }

  member = try accounts.get(user_id)
  if member.disabled or not wants_mail(db, user_id) { none } else { member.name }
}

// Sends the queued mail until the server stops.
pub fn send_queued() { Notices {}.run(database, :one_peer, send, forget_if_unsent) }

// Its reader may have turned mail off while a mail was waiting, and then hasn't been told.
fn forget_if_unsent(edit db: State, edit _tx: Tx, notice: Notice, was_sent: Bool) {
  if not was_sent and notice.moved_to is none {
    db.mailed.remove((notice.reader_id, notice.request_id))
  }
}

// Returns false if the mail is dropped.
fn send(job: jobs.Job<Notice>) -> Bool {
  // It can't read a message, and it asks whether the mail is still wanted as it sends it.
  claim never uses private_rows.read_as
  claim before mail.try_send_smtp(_, _, _) {
    last address_of(_, _, job.value.reader_id) returned some(_)
  }

  notice = job.value
  email = address_of(database.state(), database.members(), notice.reader_id) else return false
  subject = subject_of(database.state(), notice) else return false
  link: Href = "{mail_settings.site_url()}/threads/{notice.request_id}"
  deliver(email, subject, link, "to see more, or to reply", job.idempotency_key)
  true
}

// `purpose` says what the link is for. Call this in a job's handler.
pub fn deliver(email: Str, subject: Str, link: Href, purpose: Str, idempotency_key: Str) {
  address =
    smtp.Address.parse_international(email) else fail jobs.give_up(error.other("bad address"))
  mailer = mail_settings.mailer()
  message = smtp.Mail {
    sender: smtp.Mailbox { name: "Fill the Bare Months", address: mailer.sender },
    to: [smtp.Mailbox { name: "", address }],
    subject,
    text: "{link}\n\nOpen that link {purpose}. You can stop these emails in your account.\n",
  }

  jobs.require_sent(mail.try_send_smtp(mailer.relay, idempotency_key, message))
}

fn subject_of(db: State, notice: Notice) -> Text? {
  request = try db.requests.get(notice.request_id)
  (author, plant) =
    (account.name_of(db, notice.author_id), (try db.offers.get(request.offer_id)).plant.name)
  match notice.moved_to {
    none => "{author} wrote to you about {plant}"
    some(:waiting) => "{author} asked for your {plant}"
    some(:collected) => "{author} collected your {plant}"
    some(:closed) => "{plant} is no longer on offer"
    some(other) => "{author} {other.name} the request for {plant}"
  }
}
