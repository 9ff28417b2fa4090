import calls { Edit, Seen }
import tasks
import test_tabs
import server/scenarios { TestClient, checkpoint, kill, move_clock, start, wait }
import ./account { joined, signed_in }
import ./beds
import ./main { play }
import ./messages
import ./notices { subjects }
import ./offers { Details }
import ./request_lists
import ./requests
import ./samples { asking, aster, border, cyclamen, moving, offered, requested }

with scenarios

fn refusal(limit: Str) -> Text {
  "You've reached today's limit of {limit}. Try again tomorrow."
}

fn until_midnight() -> Duration { Duration.from_ms(86_400_000 - checkpoint().at % 86_400_000) }

fn asked_with_message(asker: TestClient, offer_id: Str) -> Text {
  bed_id = asker.send(Server.beds.add(border))
  asker.send(Server.requests.ask(bed_id, offer_id, Seen.of(aster), 1, "Please"))
}

test "a member can send 200 messages in a day, besides those that go with asking" with test_tabs {
  set_time_limit(2m)
  play(() => {
    (mal, gil) = (joined("mal"), joined("gil"))
    asters = offered(gil, aster)
    ids = List.filled_by(2, _ => asked_with_message(mal, asters))
    for i in 0..200 {
      mal.send(Server.messages.send(ids[if i < 120 { 0 } else { 1 }], "Well?"))
    }

    for id in ids {
      tab = mal.open_tab("/threads/{id}")
      tab.type("Write to gil", "One more")
      tab.click("Send")
      expect tab.is_visible(refusal("200 messages")) and tab.value("Write to gil") == "One more"
      tab.close()
    }

    expect ids.map(id => gil.send(Server.messages.thread(id)).entries.size) == [121, 81]
    expect mal.send(Server.messages.send("another's", "Well?")) fails e and e.kind is :not_found
    gil.send(Server.messages.send(ids[0], "Patience"))
    mal.send(moving(asked_with_message(mal, asters), :waiting, :canceled))

    kill()
    start([])
    writing = Server.messages.send(ids[0], "Good morning")
    move_clock(until_midnight() - 1s)
    expect mal.send(writing) fails e and e.message == refusal("200 messages")
    wait(1s)
    mal.send(writing)
  })
}

// Returns the ids of the bed and the offer.
fn asked_and_canceled(asker: TestClient, giver: TestClient, count: Int) -> (Text, Text) {
  (bed_id, asters) = (asker.send(Server.beds.add(border)), offered(giver, aster))
  for _ in 0..count {
    asker.send(moving(asker.send(asking(bed_id, asters, aster)), :waiting, :canceled))
  }

  (bed_id, asters)
}

test "a member can make 100 requests in a day, and canceling gives none back" {
  play(() => {
    (ann, cy, gil, mal) = (joined("ann"), joined("cy"), joined("gil"), joined("mal"))
    (bed_id, asters) = asked_and_canceled(mal, gil, 100)
    wait(1m)
    since = checkpoint()

    // Gil has had all the mail that Mal can send him today, and Cy has had none.
    for offer_id in [copy asters, offered(cy, aster)] {
      expect mal.send(asking(bed_id, offer_id, aster)) fails e
        and e.message == refusal("100 requests")
    }

    expect mal.send(asking(bed_id, offered(cy, cyclamen), cyclamen)) fails e
      and e.message.contains("doesn't suit")
    expect mal.send(asking(bed_id, asters, aster, 2)) fails e and e.message == "Only 1 left."
    expect gil.send(Server.request_lists.mine(:giver)).size == 100
    _ = requested(ann, asters, aster)
    expect subjects(since, "gil") == ["ann asked for your Aster"]
    expect subjects(since, "cy").is_empty()
  })
}

test "of 16 good requests at once from a member who has made 99, just one succeeds" {
  set_time_limit(2m)
  play(() => {
    (gil, mal) = (joined("gil"), joined("mal"))
    (bed_id, _) = asked_and_canceled(mal, gil, 99)
    racing = List.filled_by(16, _ => mal.new_call(asking(bed_id, offered(gil, aster), aster)))
    simulate(only: [], () => {
      replies = tasks.map_index(16, i => racing[i].send())
      expect replies.count(it => it.status() == 200) == 1
      expect replies.count(it => it.contains(refusal("100 requests"))) == 15
      expect gil.send(Server.request_lists.mine(:giver)).size == 100
    })
  })
}

test "a member can add 100 beds in a day, and deleting them gives none back" with test_tabs {
  play(() => {
    mal = joined("mal")
    for id in List.filled_by(100, _ => mal.send(Server.beds.add(border))) {
      mal.send(Server.beds.delete(id, Seen.of(border)))
    }

    tab = mal.open_tab("/")
    tab.click("Add a bed")
    tab.type("Name", "Verge")
    tab.click("Add this bed")
    expect tab.is_visible(refusal("100 beds")) and mal.send(Server.beds.mine()).is_empty()
  })
}

test "a member can add 1,000 offers in a day, and the limit of 500 standing comes first" {
  set_time_limit(2m)
  play(() => {
    (ann, mal) = (joined("ann"), joined("mal"))
    for id in List.filled_by(500, _ => offered(mal, aster)) {
      mal.send(Server.offers.withdraw(id, Seen.of(aster)))
    }

    ids = List.filled_by(500, _ => offered(mal, aster))
    expect offered(mal, aster) fails e
      and e.message == "You have 500 offers. Withdraw one to make room."
    mal.send(Server.offers.withdraw(ids[0], Seen.of(aster)))
    expect offered(mal, aster) fails e and e.message == refusal("1,000 offers")

    was = Details { plant: aster }
    _ = mal.send(Server.offers.update(ids[1], Edit.of(was, Details { ..was, quantity: 2 })))
    mal.send(Server.requests.accept(requested(ann, ids[1], aster, 2), 2))
  })
}

type Step = write | ask | add_bed | let_hours_pass | restart

// Each step is tried so many times that two or three in a day reach its limit. Both members write
// in the one request, and the second is an admin.
test "each member can add just their own allowance of each kind, each day" (
  steps: [(Step, Bool); 10],
) {
  set_time_limit(5m)
  play(() => {
    members = [joined("ann"), signed_in("admin")]
    bed_ids = members.map(member => member.send(Server.beds.add(border)))
    offer_ids = members.map(member => offered(member, aster))
    thread_id =
      members[0].send(asking(members[0].send(Server.beds.add(border)), offer_ids[1], aster))
    move_clock(24h)

    var saved = List<(Int, Step, Int)>()
    for (step, is_admin) in steps {
      who = if is_admin { 1 } else { 0 }
      (member, limit) = (members[who], if step == :write { 200 } else { 100 })
      if step == :let_hours_pass { move_clock(8h) }
      if step == :restart {
        kill()
        start([])
      }

      if step is :let_hours_pass | :restart { continue }
      for _ in 0..limit * 6 / 10 {
        reply = match step {
          :write => member.post_call(Server.messages.send(thread_id, "Well?"))
          :ask => member.post_call(asking(bed_ids[who], offer_ids[1 - who], aster))
          else => member.post_call(Server.beds.add(border))
        }

        done = (who, step, checkpoint().at / 86_400_000)
        if saved.count(it => it == done) == limit {
          expect reply.status() == 400 and reply.contains("today's limit of {limit} ")
          break
        }

        expect reply.status() == 200
        saved.push(done)
        if step == :ask { member.send(moving(reply.text_at(""), :waiting, :canceled)) }
      }
    }
  })
}
