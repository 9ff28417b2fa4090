// Mail that tells a member that there's news of a request, since few will look every day. It has a
// link, and never the text of a message.
import error
import json { Json }
import logging
import smtp
import time
import server/backend { User }
import server/jobs
import server/mail
import server/members { Members }
import server/private_rows
import server/rules
import server/saved_state { Tx }
import ../share/status { Status }
import ./account
import ./mail_settings
import ./state { database, Request, State }

export query is_wanted(user: User, db: State) -> Bool { wants_mail(db, user.id) }

export mutation set_wanted(user: User, edit db: State, wanted: Bool) {
  db.wants_mail.put(user.id, wanted)
}

fn wants_mail(db: State, user_id: Str) -> Bool { db.wants_mail.get(user_id) else true }

// `moved_to` is none if the news is a message.
data Notice {
  reader_id: Text,
  author_id: Text,
  request_id: Text,
  moved_to: Status?,
  position: Int? = none,  // the message's, unless an earlier release queued this
}

Notice is Json { is_saved = true }

data Notices {}

Notices is jobs.Queue {
  name = "notices"
  Value = Notice
}

// From any one member to any other.
const max_mails_a_day = 20

// Mails each of the request's people, other than `author_id`, who moved it.
pub fn tell_of_move(
  edit db: State,
  edit tx: Tx,
  request_id: Str,
  request: Request,
  author_id: Str,
) {
  for reader_id in request.people_but(author_id) {
    notice = Notice { reader_id, author_id, request_id, moved_to: request.status }
    _ = queue(edit db, edit tx, notice)
  }
}

// One mail about a request's messages is enough, until its reader has opened the request.
pub fn tell_of_message(
  edit db: State,
  edit tx: Tx,
  request_id: Str,
  request: Request,
  position: Int,
) {
  for reader_id in request.people_but(tx.user_id) {
    notice = Notice { reader_id, author_id: tx.user_id, request_id, moved_to: none, position }
    if not db.mailed.has((reader_id, request_id)) and queue(edit db, edit tx, notice) {
      db.mailed.put((reader_id, request_id), position)
    }
  }
}

// Returns false if the mail is dropped.
fn queue(edit db: State, edit tx: Tx, notice: Notice) -> Bool {
  if address_of(db, tx.members, notice.reader_id) is none { return false }
  key = (notice.author_id, notice.reader_id, time.date(tx.now))
  count = db.mail_counts.get(key) else 0
  if count >= max_mails_a_day { return false }
  db.mail_counts.put(key, count + 1)
  Notices {}.add(edit tx, notice.reader_id, notice)
  true
}

// Returns none for someone who isn't to be mailed.
pub fn address_of(db: State, accounts: Members, user_id: Str) -> Text? {
  claim if db.wants_mail.row(user_id) == false { result is none }

  member = try accounts.get(user_id)
  if member.disabled or not wants_mail(db, user_id) { none } else { member.name }
}

// Sends the queued mail until the server stops.
pub fn send_queued() {
  Notices {}.run(database, :one_peer, send, (edit db, edit _tx, notice, was_sent) => {
    if not was_sent { forget(edit db, notice) }
  })
}

pub fn drop_given_up() { drop_stuck(Notices {}, forget) }

// A dropped mail hasn't told its reader. But if they've opened the request meanwhile, they may have
// been mailed about a later message.
fn forget(edit db: State, notice: Notice) {
  key = (notice.reader_id, notice.request_id)
  if notice.moved_to is none
      and (notice.position is none or notice.position == db.mailed.get(key)) {
    db.mailed.remove(key)
  }
}

// Returns false if the mail is dropped.
fn send(job: jobs.Job<Notice>) -> Bool {
  // It can't read a message, and it asks whether the mail is still wanted as it sends it.
  claim never uses private_rows.read_as
  claim before mail.try_send_smtp(_, _, _) {
    last address_of(_, _, job.value.reader_id) returned some(_)
  }

  notice = job.value
  email = address_of(database.state(), database.members(), notice.reader_id) else return false
  subject = subject_of(database.state(), notice) else return false
  deliver(job, email, subject, "threads", notice.request_id, "to see more, or to reply")
}

fn subject_of(db: State, notice: Notice) -> Text? {
  request = try db.requests.get(notice.request_id)
  (author, plant) =
    (account.name_of(db, notice.author_id), (try db.offers.get(request.offer_id)).plant.name)
  match notice.moved_to {
    none => "{author} wrote to you about {plant}"
    some(:waiting) => "{author} asked for your {plant}"
    some(:collected) => "{author} collected your {plant}"
    some(:closed) => "{plant} is no longer on offer"
    some(other) => "{author} {other.name} the request for {plant}"
  }
}

// ## Sending, which matches.stet shares

// Mails a link to /`screen`/`id`, and `purpose` says what that's for. This fails if the mail is to
// be tried again, and returns false if it's given up on.
pub fn deliver<J>(
  job: jobs.Job<J>,
  email: Str,
  subject: Str,
  screen: Str,
  id: Str,
  purpose: Str,
) -> Bool {
  claim if job.is_last_try { succeeds }

  {
    link: Href = "{mail_settings.site_url()}/{screen}/{id}"
    text = "{link}\n\nOpen that link {purpose}. You can stop these emails in your account.\n"
    verdict = try_send(email, subject, text, job.idempotency_key)
    if verdict is :give_up(reason, _) { return give_up(reason) }
    jobs.require_sent(verdict)
    true
  } catch reason {
    if job.is_last_try { give_up(reason) } else { fail reason }
  }
}

fn give_up(reason: error.Error) -> Bool {
  logging.error("gave up on a mail: {reason}")
  false
}

fn try_send(email: Str, subject: Str, text: Str, idempotency_key: Str) -> error.Verdict<Text> {
  address =
    smtp.Address.parse_international(email) else return :give_up(error.other("bad address"), none)
  mailer = mail_settings.mailer()
  message = smtp.Mail {
    sender: smtp.Mailbox { name: "Fill the Bare Months", address: mailer.sender },
    to: [smtp.Mailbox { name: "", address }],
    subject,
    text,
  }

  mail.try_send_smtp(mailer.relay, idempotency_key, message)
}

// When a queue itself gives up, it keeps the job and tells nobody. `deliver` gives up first, but an
// earlier release didn't, so this drops those mails at each start.
pub fn drop_stuck<Q: jobs.Queue>(mails: Q, forget_mail: pure fn(edit State, Q.Value)) {
  queued = database.jobs()
  database.change(rules.no_caller(), (db, tx) => {
    for job in queued.stuck(mails, most: Int.max_value()) {
      if job.is_given_up and mails.cancel(edit tx, job) { forget_mail(edit db, job.value) }
    }
  })
}
