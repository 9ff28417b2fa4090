// Whom a request is marked unread for.
import calls { Seen }
import server/scenarios { TestClient, wait }
import ../share/status { Side }
import ./account { joined, signed_in }
import ./main { play }
import ./messages
import ./offers
import ./people { id_of }
import ./request_lists
import ./samples { aster, offered, requested, requested_over_days }

with scenarios

fn unread(member: TestClient, side: Side) -> List<Text> {
  member.send(Server.request_lists.mine(side)).filter(it => it.is_unread).map(it => it.id)
}

test "withdrawing an offer with 510 requests waiting is news to their askers, and not to its giver" {
  set_time_limit(5m)
  play(() => {
    (gil, askers) = (joined("gil"), List.filled_by(6, at => joined("member{at}")))
    asters = offered(gil, aster)
    ids = askers.map(asker => List.filled_by(85, _ => requested(asker, asters, aster)))
    gil.send(Server.offers.withdraw(asters, Seen.of(aster)))
    wait(1m)
    expect gil.send(Server.request_lists.mine(:giver)).count(it => it.status == :closed) == 510
    expect gil.send(Server.request_lists.to_do()).as_giver == 0
    expect askers.map(asker => unread(asker, :asker)) == ids
  })
}

type Withdrawal = by_giver | by_staff | by_disabling

// The admin has asked too, first and last, so one of their requests is left to the job. Each of
// those two has a message each way that hasn't been read.
test "a closing is news to all but whoever withdrew the offer, and what was unread stays so" {
  set_time_limit(5m)
  withdrawal = each(Withdrawal.all)
  play(() => {
    (ann, gil, admin) = (joined("ann"), joined("gil"), signed_in("admin"))
    asters = offered(gil, aster)
    first = requested(admin, asters, aster)
    anns = requested_over_days(ann, asters, aster, 500)
    (quiet, last) = (requested(admin, asters, aster), requested(admin, asters, aster))
    for id in [first, last] {
      for author in [gil, admin] { author.send(Server.messages.send(id, "Well?")) }
    }

    (actor, side) = if withdrawal == :by_giver { (gil, Side.giver) } else { (admin, Side.asker) }
    if withdrawal == :by_disabling {
      for is_disabled in [true, false] {
        admin.send(Server.people.set_disabled(id_of(admin, "gil"), is_disabled))
      }
    } else {
      actor.send(Server.offers.withdraw(asters, Seen.of(aster)))
    }

    wait(1m)
    expect unread(ann, :asker) == anns and unread(actor, side) == [first, last]
    if withdrawal == :by_giver {
      expect unread(admin, :asker) == [first, quiet, last]
    } else {
      expect unread(signed_in("gil"), :giver).size == 503
    }

    // A screen that showed the two messages, and not the closing, leaves them nothing to read.
    for id in [first, last] { actor.send(Server.messages.mark_read(id, 2)) }
    expect unread(actor, side).is_empty()
  })
}
