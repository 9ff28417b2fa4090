// Each request has a history of what its two people have said and done.
import server/private_rows { Private }
import server/saved_state { Tx }
import ./exchange
import ./notices
import ./state { Entry, Event, Request, State }

// Adds to a request's history, and marks it as unread for each of its people but `doer_id`. Returns
// the entry's position.
pub fn add(
  edit db: State,
  tx: Tx,
  id: Str,
  request: Request,
  event: Event,
  doer_id: Str,
) -> ignorable Int {
  claim db.history.has_same_origin(old db.history) and only_adds_entries(old db, db, tx.user_id)

  position = db.history.count_under(id)
  db.history.insert((id, position), Private(id, Entry { author_id: tx.user_id, at: tx.now, event }))
  for reader in request.people_but(doer_id) { db.unread.put((reader, id), position) }
  position
}

// This runs after every change, so no mutation can forget to record a move or to tell of it.
pub fn record_moves(before: State, edit after: State, edit tx: Tx) {
  claim tx.user_id == old tx.user_id and after.history.has_same_origin(old after.history)
  claim only_adds_entries(old after, after, tx.user_id)

  for (id, request) in moved_requests(before, after) {
    invariant tx.user_id == old tx.user_id and after.history.has_same_origin(old after.history)
    invariant only_adds_entries(old after, after, tx.user_id)

    // Only its asker may know that a plant was lost.
    if request.status == :lost { continue }

    // A request is closed by whoever withdrew its offer, even if a later change gets to it.
    mover_id = if request.status == :closed {
      exchange.offer_of(after, request).withdrawn_by
    } else {
      copy tx.user_id
    }

    notices.tell_of_move(edit after, edit tx, id, request, mover_id)
    if request.status != :waiting {
      add(edit after, tx, id, request, :moved(request.status), mover_id)
    }
  }
}

pub spec fn only_adds_entries(before: State, after: State, author_id: Str) -> Bool {
  every key: (Text, Int) {
    if before.history.row(key) is some(entry) {
      identical(after.history.row(key), some(entry))
    } else if after.history.row(key) is some(added) {
      added.read(private_rows.read_as(key.0))?.author_id == author_id
    }
  }
}

fn moved_requests(before: State, after: State) -> List<(Text, Request)> {
  var moved = List<(Text, Request)>()
  _ = after.requests.all_changes(before.requests, (id, old_request, new_request) => {
    if new_request is some(request) and old_request?.status != request.status {
      moved.push((id, request))
    }

    true
  })

  moved
}
