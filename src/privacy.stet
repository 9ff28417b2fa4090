// Proves that replies don't depend on what's private. Each proof makes one call on two copies of
// the data, which differ only in a secret. Nothing runs this code.
import calls { CallError, Seen }
import error
import server/backend { Tx, User }
import server/private_rows { Private }
import ../share/garden { Bed, Quantity }
import ../share/months { Month }
import ../share/status { Side, Status }
import ./beds
import ./brief
import ./messages
import ./offers
import ./request_lists
import ./requests
import ./state { Request, SavedBed, State }
import ./wanted

// The calls that are covered, with their arguments. access.tests tries the rest in two worlds.
pub type RequestCall = thread(Text) | accept(Text, Quantity) | move(Text, Seen<Status>, Status)
pub type Call = request(RequestCall) | requests(Side) | to_do | bed(Text) | offer(Text) | offers

// However someone else's bed is described, the user gets the same reply.
pub fn bed_is_hidden(
  db: State,
  user: User,
  tx: Tx,
  call: Call,
  bed_id: Text,
  description: Bed,
) -> ProofOnly<Bool> fails nothing {
  claim result

  stored = db.beds.get(bed_id) else return proof_only(true)
  if stored.owner == user.id { return proof_only(true) }
  var other = copy db

  // allow(lost-edit): This copy is only compared.
  other.beds.put(bed_id, Private(stored.owner, SavedBed { description }))
  match call {
    :request(about_one) => agree_on_request(db, other, user, tx, about_one)
    :requests(side) => agree(db, other, it => request_lists.mine(user, it, side))
    :to_do => agree(db, other, it => request_lists.to_do(user, it))
    :bed(id) => agree(db, other, it => beds.one(user, it, id))
    :offer(id) => agree(db, other, it => offers.one(user, it, id))
    :offers => agree(db, other, it => offers.available(user, it))
  }
}

// Whether or not someone else has lost a plant, the user gets the same reply. A proof can't compare
// two walks of the changed table, so `request_lists.mine` has a claim of its own instead.
pub fn loss_is_hidden(
  db: State,
  user: User,
  tx: Tx,
  call: RequestCall,
  request_id: Text,
) -> ProofOnly<Bool> fails nothing {
  claim result

  request = db.requests.get(request_id) else return proof_only(true)
  if request.status != :collected or request.asker_id == user.id { return proof_only(true) }
  var other = copy db

  // allow(lost-edit): This copy is only compared.
  other.requests.put(request_id, Request { ..request, status: :lost })

  // A thread's line depends on what's planted in the user's own bed, and this plant never was.
  prove every bed_id: Text {
    every bed: Bed {
      every month: Month {
        brief.is_bare(db, user, bed_id, bed, month)
          == brief.is_bare(other, user, bed_id, bed, month)
      }
    }
  }

  prove every id: Text {
    brief.would_now_fill(db, user, id) == brief.would_now_fill(other, user, id)
  }

  agree_on_request(db, other, user, tx, call)
}

// Given its notices, the board doesn't depend on any bed or on what has been planted in one.
pub fn board_hides_beds(db: State, user: User, another: State) -> ProofOnly<Bool> fails nothing {
  claim result

  var other = copy db

  // allow(lost-edit): This copy is only compared.
  other.beds = copy another.beds
  other.requests = copy another.requests
  agree(db, other, it => wanted.board(user, it))
}

fn agree_on_request(
  db: State,
  other: State,
  user: User,
  tx: Tx,
  call: RequestCall,
) -> ProofOnly<Bool> {
  match call {
    :thread(id) => agree(db, other, it => messages.thread(user, it, id))
    :accept(id, quantity) => agree(db, other, it => {
      var same_tx = copy tx

      // allow(lost-edit): Only the reply is compared.
      requests.accept(user, edit it, edit same_tx, id, quantity)
    })
    :move(id, seen, to) => agree(db, other, it => requests.move(user, edit it, id, seen, to))
  }
}

fn agree<T>(
  db: State,
  other: State,
  call: fn(edit State) -> T fails CallError | error.Error,
) -> ProofOnly<Bool> {
  (first, second) = (outcome(copy db, call), outcome(copy other, call))
  proof_only(identical(first, second))
}

// A refusal could give a secret away too, so it's compared like any other reply.
type Outcome<T> = replied(T) | refused(CallError) | failed(error.Error)

fn outcome<T>(
  take db: State,
  call: fn(edit State) -> T fails CallError | error.Error,
) -> Outcome<T> {
  // allow(lost-edit): Only the reply is compared.
  :replied(call(edit db) catch failure {
    match failure {
      CallError(refusal) => return :refused(refusal)
      error.Error(cause) => return :failed(cause)
    }
  })
}
