// Plays generated steps against the server, and compares it with a plain model after each one.
import server/scenarios { TestClient }
import ./account { joined }
import ./beds
import ./main { play }
import ./offers
import ./requests
import ./samples { asking, aster, border, moving, offered }

type Few = Int where 1 <= it <= 3
type Action = ask(Few) | accept(Few) | decline | cancel | collect | lose

// Each step is about the latest request for one of three beds.
data Step { bed: Few, action: Action }

data Modeled { id: Text, bed: Int, wanted: Int, status: Status = :waiting, given: Int = 0 }

const stock = 4

fn left_after(model: [Modeled]) -> Int { stock - model.sum(request => request.given) }

// Returns what the request becomes, or none if the server should refuse.
fn expected(request: Modeled, action: Action, left: Int) -> Modeled? {
  match (action, request.status) {
    (:accept(count), :waiting) if count <= min(left, request.wanted) => Modeled {
      ..request,
      status: :accepted,
      given: count,
    }
    (:decline, :waiting) => Modeled { ..request, status: :declined }
    (:cancel, :waiting | :accepted) => Modeled { ..request, status: :canceled, given: 0 }
    (:collect, :accepted) => Modeled { ..request, status: :collected }
    (:lose, :collected) => Modeled { ..request, status: :lost }
    else => none
  }
}

fn send_step(asker: TestClient, giver: TestClient, request: Modeled, action: Action) -> Int {
  reply = match action {
    :accept(count) => giver.post_call(Server.requests.accept(request.id, count))
    :decline => giver.post_call(moving(request.id, request.status, :declined))
    :cancel => asker.post_call(moving(request.id, request.status, :canceled))
    :collect => asker.post_call(moving(request.id, request.status, :collected))
    else => asker.post_call(moving(request.id, request.status, :lost))
  }

  reply.status()
}

fn expect_reply(status: Int, is_allowed: Bool) {
  expect if is_allowed { status == 200 } else { 400 <= status < 500 }
}

test "the plants left and the strips follow a plain model" (steps: [Step; 30]) with scenarios {
  set_time_limit(5m)
  play(() => {
    (ann, gil) = (joined("ann"), joined("gil"))
    (asters, bed_ids) =
      (offered(gil, aster, stock), List.filled_by(3, _ => ann.send(Server.beds.add(border))))
    var model = List<Modeled>()

    // Starting with more asked for than there is makes a shortage likely.
    for step in [1, 2, 3].map(bed => Step { bed, action: :ask(3) }) + steps {
      (latest, left) = (model.find_last_where(it => it.bed == step.bed), left_after(model))
      if step.action is :ask(wanted) {
        is_allowed =
          wanted <= left and not model.any(it => it.bed == step.bed and it.status == :waiting)
        reply = ann.post_call(asking(bed_ids[step.bed - 1], asters, aster, wanted))
        expect_reply(reply.status(), is_allowed)
        if is_allowed {
          model.push(Modeled { id: reply.text_at(""), bed: step.bed, wanted })
        }
      } else if latest is some(at) {
        next = expected(model[at], step.action, left)
        expect_reply(send_step(ann, gil, model[at], step.action), next is not none)
        if next is some(moved) { model[at] = moved }
      }

      expect gil.send(Server.offers.one(asters)).offer.remaining == left_after(model)
      for i, own in ann.send(Server.beds.mine()) {
        expect own.accepted.size
          == model.count(it => it.bed == i + 1 and it.status is :accepted | :collected)
      }
    }
  })
}
