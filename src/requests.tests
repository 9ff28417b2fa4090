// These call the server directly, as anyone could.
import calls { Edit }
import tasks
import server/scenarios { TestClient, anonymous, kill, start, wait }
import ../share/garden { Bed }
import ./account { joined, signed_in }
import ./main { play }
import ./messages
import ./offers { Details }
import ./people { invited }
import ./samples {
  asking, aster, border, cyclamen, heather, hellebore, moving, offered, primrose, requested,
  requested_over_days,
}
import ./request_lists

with scenarios

fn remaining(giver: TestClient, offer_id: Str) -> Int {
  giver.send(Server.offers.one_of_mine(offer_id)).remaining
}

fn scores(owner: TestClient, bed_id: Str) -> List<Text> {
  owner.send(Server.beds.one(bed_id)).ranked.map(row => "{row.offer.plant.name} {row.fills.size}")
}

test "a plant changes its own bed's ranking once it's accepted, and that outlasts a restart" {
  play(() => {
    (ann, gil) = (joined("ann"), joined("gil"))
    (bed, other_bed) = (ann.send(Server.beds.add(border)), ann.send(Server.beds.add(border)))
    for plant in [primrose, aster] { _ = offered(gil, plant) }
    id = ann.send(asking(bed, offered(gil, hellebore, 2), hellebore))
    expect scores(ann, bed) == ["Hellebore 4", "Primrose 3", "Aster 2"]

    gil.send(Server.requests.accept(id, 1))
    kill()
    start([])
    expect scores(ann, bed) == ["Aster 2", "Primrose 0", "Hellebore 0"]
    expect scores(ann, other_bed) == ["Hellebore 4", "Primrose 3", "Aster 2"]
  })
}

test "a request that can't be met is refused, with the reason" {
  play(() => {
    (ann, gil) = (joined("ann"), joined("gil"))
    (bed, asters) = (ann.send(Server.beds.add(border)), offered(gil, aster, 2))
    for plant in [cyclamen, heather] {
      expect ann.send(asking(bed, offered(gil, plant), plant)) fails e
        and e.message.contains("doesn't suit")
    }

    expect ann.send(asking(bed, offered(ann, aster), aster)) fails e
      and e.message.contains("your own plant")
    expect joined("bo").send(asking(bed, asters, aster)) fails e and e.kind is :not_found
    expect ann.send(asking(bed, asters, primrose)) fails e and e.code == "changed_elsewhere"
    expect ann.send(asking(bed, asters, aster, 3)) fails e and e.message == "Only 2 left."
    _ = ann.send(asking(bed, asters, aster, 2))
    expect ann.send(asking(bed, asters, aster)) fails e and e.message.contains("already asked")
  })
}

test "only the giver can accept a request, and only once" {
  play(() => {
    (ann, gil) = (joined("ann"), joined("gil"))
    accepting = Server.requests.accept(requested(ann, offered(gil, aster, 5), aster), 1)
    expect ann.send(accepting) fails e and e.message == "Only the giver can accept a request."
    expect signed_in("admin").send(accepting) fails e and e.kind is :not_found
    expect anonymous().send(accepting) fails e and e.kind is :signed_out
    gil.send(accepting)
    expect gil.send(accepting) fails e and e.message == "That request has already been accepted."
  })
}

test "a giver can accept for fewer than were asked for, but never for more than remain" {
  play(() => {
    (ann, gil) = (joined("ann"), joined("gil"))
    asters = offered(gil, aster, 3)
    ids = List.filled_by(3, _ => requested(ann, asters, aster, 2))
    expect gil.send(Server.requests.accept(ids[0], 3)) fails e
      and e.message == "They only asked for 2."
    gil.send(Server.requests.accept(ids[0], 2))
    expect gil.send(Server.requests.accept(ids[1], 2)) fails e and e.message == "Only 1 left."
    gil.send(Server.requests.accept(ids[1], 1))
    expect gil.send(Server.requests.accept(ids[2], 1)) fails e
      and e.message.contains("The last of these")
    expect remaining(gil, asters) == 0 and scores(ann, ann.send(Server.beds.add(border))).is_empty()
  })
}

test "of five requests that are accepted at once, only as many succeed as there are plants" {
  play(() => {
    (ann, gil) = (joined("ann"), joined("gil"))
    asters = offered(gil, aster, 3)
    ids = List.filled_by(5, _ => requested(ann, asters, aster))
    simulate(only: [], () => {
      replies = tasks.map_index(5, i => gil.post_call(Server.requests.accept(ids[i], 1)))
      expect replies.count(reply => reply.status() == 200) == 3 and remaining(gil, asters) == 0
    })
  })
}

test "of an acceptance and a smaller quantity that arrive together, just one succeeds" {
  play(() => {
    gil = joined("gil")
    (asters, saved) = (offered(gil, aster, 2), Details { plant: aster, quantity: 2 })
    racing = [
      gil.new_call(Server.requests.accept(requested(joined("ann"), asters, aster, 2), 2)),
      gil.new_call(Server.offers.update(asters, Edit.of(saved, Details { ..saved, quantity: 1 }))),
    ]

    simulate(only: [], () => {
      statuses = tasks.map_index(2, i => racing[i].send().status())
      left = remaining(gil, asters)
      expect (statuses == [200, 400] and left == 0) or (statuses == [400, 200] and left == 1)
    })
  })
}

test "an acceptance is counted once, even if the server crashes or its disk fails" {
  play(() => {
    gil = joined("gil")
    asters = offered(gil, aster, 5)
    accepting = Server.requests.accept(requested(joined("ann"), asters, aster, 2), 2)
    same_call = gil.with_header("idempotency-key", "first-try")
    _ = simulate(() => same_call.post_call(accepting))
    same_call.send(accepting)
    expect remaining(gil, asters) == 3
  })
}

test "a giver can't redescribe a plant that's been asked for, or offer fewer than they've promised" {
  play(() => {
    gil = joined("gil")
    (id, saved) = (offered(gil, aster, 3), Details { plant: aster, quantity: 3 })
    gil.send(Server.requests.accept(requested(joined("ann"), id, aster, 2), 2))
    expect gil.send(Server.offers.update(id, Edit.of(saved, Details {
      ..saved,
      plant: primrose,
    }))) fails e and e.message.contains("Someone has asked")

    expect gil.send(Server.offers.update(id, Edit.of(saved, Details {
      ..saved,
      quantity: 1,
    }))) fails e and e.message == "You've already promised 2."

    _ = gil.send(Server.offers.update(id, Edit.of(saved, Details { ..saved, quantity: 2 })))
    expect remaining(gil, id) == 0
  })
}

fn accepted_plants(owner: TestClient) -> List<Plant> {
  owner.send(Server.beds.mine()).flat_map(own => own.accepted)
}

test "when either person cancels an accepted request, the plants go back and leave the strip" {
  play(() => {
    (ann, gil) = (joined("ann"), joined("gil"))
    asters = offered(gil, aster, 3)
    for person in [copy ann, copy gil] {
      id = requested(ann, asters, aster, 3)
      gil.send(Server.requests.accept(id, 2))
      expect remaining(gil, asters) == 1 and accepted_plants(ann) == [aster]
      person.send(moving(id, :accepted, :canceled))
      expect remaining(gil, asters) == 3 and accepted_plants(ann).is_empty()
      expect gil.send(Server.requests.accept(id, 1)) fails e and e.message.contains("been canceled")
    }
  })
}

test "a collected plant stays on the strip until it's lost, and never goes back on offer" {
  play(() => {
    (ann, gil) = (joined("ann"), joined("gil"))
    asters = offered(gil, aster, 3)
    id = requested(ann, asters, aster)
    gil.send(Server.requests.accept(id, 1))
    ann.send(moving(id, :accepted, :collected))
    expect remaining(gil, asters) == 2 and accepted_plants(ann) == [aster]
    expect gil.send(moving(id, :collected, :canceled)) fails e and e.kind is :forbidden
    expect gil.send(moving(id, :collected, :lost)) fails e and e.kind is :forbidden
    ann.send(moving(id, :collected, :lost))
    expect gil.send(Server.request_lists.mine(:giver))[0].status == :collected
    expect gil.send(Server.requests.accept(id, 1)) fails e
      and e.message == "That request has already been collected."
    expect remaining(gil, asters) == 2 and accepted_plants(ann).is_empty()
  })
}

test "nobody makes the other person's move, or moves from a screen that's out of date" {
  play(() => {
    (ann, gil) = (joined("ann"), joined("gil"))
    id = requested(ann, offered(gil, aster), aster)
    expect joined("bo").send(moving(id, :waiting, :canceled)) fails e and e.kind is :not_found
    for to in Status.all {
      if to != :canceled {
        expect ann.send(moving(id, :waiting, to)) fails e and e.kind is :forbidden
      }

      if to != :declined {
        expect gil.send(moving(id, :waiting, to)) fails e and e.kind is :forbidden
      }
    }

    gil.send(Server.requests.accept(id, 1))
    expect ann.send(moving(id, :waiting, :canceled)) fails e
      and e.message == "That request is now accepted."
    expect gil.send(moving(id, :accepted, :collected)) fails e and e.kind is :forbidden
  })
}

test "withdrawing an offer closes its waiting requests, and the accepted ones stand" {
  play(() => {
    (ann, gil) = (joined("ann"), joined("gil"))
    asters = offered(gil, aster, 3)
    (first, second) = (requested(ann, asters, aster), requested(ann, asters, aster))
    gil.send(Server.requests.accept(first, 1))
    gil.send(Server.offers.withdraw(asters, Seen.of(aster)))
    expect accepted_plants(ann) == [aster]
    expect gil.send(Server.requests.accept(second, 1)) fails e and e.message.contains("been closed")
    expect requested(ann, asters, aster) fails e and e.message == "This offer has been withdrawn."
  })
}

test "more requests than one change can close are all closed, even across a restart" {
  set_time_limit(5m)
  is_disabling = each(false, true)
  play(() => {
    (ann, (gil, gil_id), admin) = (joined("ann"), invited("gil"), signed_in("admin"))
    (primroses, asters) = (offered(gil, primrose), offered(gil, aster))
    _ = requested(ann, primroses, primrose)
    ids = requested_over_days(ann, asters, aster, 1_001)
    if is_disabling {
      admin.send(Server.people.set_disabled(gil_id, true))
    } else {
      gil.send(Server.offers.withdraw(asters, Seen.of(aster)))
    }

    kill()
    start([])
    wait(1m)
    statuses = ann.send(Server.request_lists.mine(:asker)).map(it => it.status)
    expect statuses[0] == (if is_disabling { :closed } else { :waiting })
    expect statuses.size == 1_002 and statuses[1..].all(it => it == :closed)
    expect ann.send(Server.messages.thread(ids[1_000])).entries.map(it => it.content)
      == [:moved(:closed)]
  })
}

test "changing a bed cancels just the waiting requests that no longer suit it" {
  play(() => {
    (ann, gil) = (joined("ann"), joined("gil"))
    bed = ann.send(Server.beds.add(border))
    easygoing = Plant { ..primrose, soils: [:clay, :sand] }
    ids = [aster, hellebore, easygoing].map(
      plant => ann.send(asking(bed, offered(gil, plant), plant))
    )
    gil.send(Server.requests.accept(ids[0], 1))
    _ = ann.send(Server.beds.update(bed, Edit.of(border, Bed { ..border, soil: :sand })))
    plantings = ann.send(Server.beds.one(bed)).own.plantings
    expect plantings.map(it => "{it.plant.name} {it.status.name}")
      == ["Aster accepted", "Primrose waiting"]
  })
}

test "a bed can't be deleted until its requests are settled" {
  play(() => {
    (ann, gil) = (joined("ann"), joined("gil"))
    bed = ann.send(Server.beds.add(border))
    id = ann.send(asking(bed, offered(gil, aster), aster))
    deleting = Server.beds.delete(bed, Seen.of(border))
    expect ann.send(deleting) fails e and e.message.contains("has open requests")
    gil.send(Server.requests.accept(id, 1))
    expect ann.send(deleting) fails e and e.message.contains("has open requests")
    ann.send(moving(id, :accepted, :collected))
    ann.send(deleting)
  })
}
