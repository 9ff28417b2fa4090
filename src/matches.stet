// Mail that tells a member that an offer has started to match one of their wanted notices.
import json { Json }
import time
import server/jobs
import server/mail
import server/private_rows
import server/saved_state { Tx }
import ../share/garden { Plant }
import ../share/wants { months_met }
import ./account
import ./notices { address_of }
import ./state { database, State, WantedNotice }

// An offer that someone has added, edited or given plants back to. `was` is its plant before that,
// if it was available.
data Arrival {
  offer_id: Text,
  giver_id: Text,
  author_id: Text,
  at: Moment,
  was: Plant?,
  plant: Plant,
  older_than: Text? = none,  // the id of the last notice that it was tried against
}

Arrival is Json { is_saved = true }

// This runs after every change, so no mutation can forget to tell of a match.
pub fn tell_posters(before: State, edit after: State, edit tx: Tx) {
  for arrival in arrivals(before, after, tx) { match_notices(edit after, edit tx, arrival) }
}

// Any number of members may have notices up, and the store limits the size of a change.
const max_matched_at_once = 1_000

// If there are too many notices for one change, this leaves the rest to a job. It goes from the
// newest back, so it never reaches one that was posted after the offer arrived.
fn match_notices(edit db: State, edit tx: Tx, arrival: Arrival) {
  batch = db.wanted
    .all_by(it => it.id)
    .before(arrival.older_than)
    .reversed()
    .limit(max_matched_at_once + 1)
    .values()
  for at, notice in batch {
    if at == max_matched_at_once {
      rest = Arrival { ..arrival, older_than: batch[at - 1].id }
      return Arrivals {}.add(edit tx, arrival.author_id, rest)
    }

    if starts_to_match(arrival, notice) { queue(edit db, edit tx, arrival, notice.poster_id) }
  }
}

data Arrivals {}

Arrivals is jobs.Queue {
  name = "arrivals"
  Value = Arrival
}

// Runs those jobs until the server stops. They call no other service, and only save.
pub fn match_queued() {
  Arrivals {}.run(
    database,
    :exact,
    _ => (),
    (edit db, edit tx, arrival, _) => { match_notices(edit db, edit tx, arrival) },
  )
}

fn arrivals(before: State, after: State, tx: Tx) -> List<Arrival> {
  var found = List<Arrival>()
  _ = after.offers.all_changes(before.offers, (offer_id, old_offer, new_offer) => {
    offer = new_offer else return true
    was = if old_offer?.is_available() == true { copy old_offer?.plant } else { none }
    if offer.is_available() and was != offer.plant {
      found.push(Arrival {
        offer_id,
        giver_id: offer.giver_id,
        author_id: tx.user_id,
        at: tx.now,
        was,
        plant: offer.plant,
      })
    }

    true
  })

  found
}

fn starts_to_match(arrival: Arrival, notice: WantedNotice) -> Bool {
  did_match = arrival.was is some(was) and not months_met(was, notice.want).is_empty()
  notice.poster_id != arrival.giver_id
    and not did_match
    and not months_met(arrival.plant, notice.want).is_empty()
}

// It has its own subject, since the plant may be renamed before it's sent.
data Match { reader_id: Text, offer_id: Text, subject: Text }

Match is Json { is_saved = true }

// These have their own queue, so that a plant that many want doesn't hold up news of a request.
data Matches {}

Matches is jobs.Queue {
  name = "matches"
  Value = Match
}

// From any one member to any other.
const max_mails_a_day = 5

// Drops the mail if it isn't to be sent.
fn queue(edit db: State, edit tx: Tx, arrival: Arrival, reader_id: Str) {
  spec counted = (arrival.author_id, Text(reader_id), time.date(arrival.at))
  spec sent_today = (old db).match_counts.row(counted) else 0
  claim before jobs.Queue.add(_, _, _, _) {
    reader_id != arrival.author_id
      and sent_today < 5
      and (old db).matches_mailed.row((reader_id, arrival.offer_id)) is none
  }

  if reader_id == arrival.author_id or db.matches_mailed.has((reader_id, arrival.offer_id)) {
    return
  }

  if address_of(db, tx.members, reader_id) is none { return }
  key = (arrival.author_id, Text(reader_id), time.date(arrival.at))
  count = db.match_counts.get(key) else 0
  if count >= max_mails_a_day { return }
  db.match_counts.put(key, count + 1)
  db.matches_mailed.insert((reader_id, arrival.offer_id), ())

  giver = account.name_of(db, arrival.giver_id)
  subject = "{giver} is offering {arrival.plant.name} for your wanted notice"
  Matches {}.add(edit tx, reader_id, Match { reader_id, offer_id: arrival.offer_id, subject })
}

// Sends the queued mail until the server stops.
pub fn send_queued() {
  Matches {}.run(database, :one_peer, send, (edit db, edit _tx, found, was_sent) => {
    if not was_sent { forget(edit db, found) }
  })
}

pub fn drop_given_up() { notices.drop_stuck(Matches {}, forget) }

// A dropped mail doesn't count as the once.
fn forget(edit db: State, found: Match) {
  db.matches_mailed.remove((found.reader_id, found.offer_id))
}

// Returns false if the mail is dropped.
fn send(job: jobs.Job<Match>) -> Bool {
  // It can't open a bed, and it asks whether the mail is still wanted as it sends it.
  claim never uses private_rows.read_as
  claim before mail.try_send_smtp(_, _, _) {
    last address_of(_, _, job.value.reader_id) returned some(_)
  }

  found = job.value
  email = address_of(database.state(), database.members(), found.reader_id) else return false
  purpose = "to see the plant, or to ask for it"
  notices.deliver(job, email, found.subject, "plants", found.offer_id, purpose)
}
