// Whom a request is marked unread for.
import calls { Seen }
import server/scenarios { TestClient, wait }
import ../share/status { Side }
import ./account { joined }
import ./main { play }
import ./offers
import ./request_lists
import ./samples { aster, offered, requested }

with scenarios

fn unread(member: TestClient, side: Side) -> List<Text> {
  member.send(Server.request_lists.mine(side)).filter(it => it.is_unread).map(it => it.id)
}

test "withdrawing an offer with 510 requests waiting is news to their askers, and not to its giver" {
  set_time_limit(5m)
  play(() => {
    (gil, askers) = (joined("gil"), List.filled_by(6, at => joined("member{at}")))
    asters = offered(gil, aster)
    ids = askers.map(asker => List.filled_by(85, _ => requested(asker, asters, aster)))
    gil.send(Server.offers.withdraw(asters, Seen.of(aster)))
    wait(1m)
    expect gil.send(Server.request_lists.mine(:giver)).count(it => it.status == :closed) == 510
    expect gil.send(Server.request_lists.to_do()).as_giver == 0
    expect askers.map(asker => unread(asker, :asker)) == ids
  })
}
