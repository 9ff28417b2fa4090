import calls { Edit }
import error
import tasks
import test_tabs
import server/scenarios {
  TestClient, checkpoint, kill, last_as_reply, move_clock, set_peer, start, wait,
}
import ../share/garden { Bed }
import ../share/wants { Wish }
import ./account { joined }
import ./beds
import ./main { play }
import ./notices { subjects }
import ./offers { Details }
import ./requests
import ./samples {
  asking, autumn_aster, back_door, lenten_rose, mahonia, midwinter, moving, offered, posted,
  snowdrop, winter_heath,
}
import ./wanted

with scenarios

const bos_mahonia: Text = "bo is offering Mahonia for your wanted notice"

fn change_offer(giver: TestClient, id: Str, details: Details) {
  was = giver.send(Server.offers.one_of_mine(id)).details
  _ = giver.send(Server.offers.update(id, Edit.of(was, details)))
}

// The offer stops matching the back door, and starts again.
fn flip(giver: TestClient, id: Str) {
  for plant in [Plant { ..mahonia, soils: [:sand] }, mahonia] {
    change_offer(giver, id, Details { plant })
  }
}

// Returns the id of a request that has been accepted, for a bed with no notice.
fn promised(giver: TestClient, asker: TestClient, offer_id: Str, plant: Plant) -> Text {
  id = asker.send(asking(asker.send(Server.beds.add(back_door)), offer_id, plant))
  giver.send(Server.requests.accept(id, 1))
  id
}

fn restart() {
  kill()
  start([])
}

pub fn give_up_on_all() {
  Matches {}.run_calls(database, :exact, _ => { fail jobs.give_up(error.other("refused")) })
}

test "a poster is mailed about someone else's offer that matches, with a link to the plant" {
  play(() => {
    (ann, bo, since) = (joined("ann"), joined("bo"), checkpoint())
    (bed_id, _) = posted(ann)
    for plant in [lenten_rose, winter_heath] { _ = offered(bo, plant) }
    _ = offered(ann, mahonia)
    expect subjects(since, "ann").is_empty()

    id = offered(bo, mahonia)
    expect subjects(since, "ann") == [bos_mahonia] and since.outgoing_calls("MAIL").size == 1
    expect last_as_reply(since.outgoing_calls("MAIL")).contains("https://app.example/plants/{id}")
    expect ann.send(Server.beds.one(bed_id)).ranked.map(it => (it.offer.plant.name, it.fills.size))
      == [("Mahonia", 4), ("Lenten rose", 1)]
  })
}

test "posting or changing a notice sends no mail, and nor does editing an offer that matched it" {
  play(() => {
    (ann, bo, since) = (joined("ann"), joined("bo"), checkpoint())
    (mahonias, _) = (offered(bo, mahonia), offered(bo, autumn_aster))
    ann.send(Server.wanted.change(posted(ann).1, Wish { months: [:october, :december] }))
    change_offer(bo, mahonias, Details { plant: mahonia, quantity: 2, note: "Potted" })
    change_offer(bo, mahonias, Details {
      plant: Plant { ..mahonia, months: [:october, :december] },
    })

    expect subjects(since, "ann").is_empty() and since.outgoing_calls("MAIL").is_empty()

    flip(bo, mahonias)
    expect subjects(since, "ann") == [bos_mahonia]
  })
}

test "a member is mailed about an offer once, however many notices it matches" {
  play(() => {
    (ann, bo, since) = (joined("ann"), joined("bo"), checkpoint())
    _ = posted(ann)
    _ = posted(ann, Wish { months: [:december] }, Bed { name: "Dell", light: :shade, soil: :loam })
    id = offered(bo, mahonia)
    expect subjects(since, "ann") == [bos_mahonia]
    change_offer(bo, id, Details { plant: Plant { ..mahonia, soils: [:sand] } })
    restart()
    change_offer(bo, id, Details { plant: mahonia })
    expect subjects(since, "ann") == [bos_mahonia]
  })
}

test "an offer that gets plants back is mailed, but not to whoever gave them back" {
  play(() => {
    (ann, cy, gil) = (joined("ann"), joined("cy"), joined("gil"))
    (snowdrops, mahonias) = (offered(gil, snowdrop), offered(gil, mahonia))
    (id, _) = (promised(gil, cy, snowdrops, snowdrop), promised(gil, cy, mahonias, mahonia))
    _ = (posted(ann), posted(cy), posted(gil), subjects(checkpoint(), "cy"))
    since = checkpoint()
    cy.send(moving(id, :accepted, :canceled))
    expect subjects(since, "ann") == ["gil is offering Snowdrop for your wanted notice"]
    expect subjects(since, "cy").is_empty()
    expect subjects(since, "gil") == ["cy canceled the request for Snowdrop"]

    change_offer(gil, mahonias, Details { plant: mahonia, quantity: 2 })
    expect subjects(since, "ann")[1..] == ["gil is offering Mahonia for your wanted notice"]
  })
}

test "one member sends another at most 5 of these in a day, and the rest are dropped"
    with test_tabs {
  play(() => {
    (ann, bo, gil, since) = (joined("ann"), joined("bo"), joined("gil"), checkpoint())
    (bed_id, _) = posted(ann)
    ids = List.filled_by(7, _ => offered(bo, mahonia))
    expect bo.send(Server.offers.mine()).size == 7
    expect subjects(since, "ann") == List.filled(5, bos_mahonia)
    restart()
    _ = offered(bo, mahonia)
    expect subjects(since, "ann").size == 5

    // She gets all 20 about requests too.
    for _ in 0..21 {
      bo.send(moving(ann.send(asking(bed_id, ids[0], mahonia)), :waiting, :declined))
    }

    expect subjects(since, "ann")[5..] == List.filled(20, "bo declined the request for Mahonia")
    _ = offered(gil, mahonia)
    expect subjects(since, "ann")[25..] == ["gil is offering Mahonia for your wanted notice"]

    // This is half a minute before midnight, and then just after it.
    move_clock(Duration.from_ms(86_400_000 - checkpoint().at % 86_400_000) - 30s)
    flip(bo, ids[6])
    expect subjects(since, "ann").size == 26 and subjects(since, "ann").size == 26
    _ = offered(bo, mahonia)
    expect subjects(since, "ann")[26..] == [bos_mahonia]

    // The second was mailed yesterday, and the seventh wasn't.
    for at in [1, 6] { flip(bo, ids[at]) }
    expect subjects(since, "ann")[27..] == [bos_mahonia]
    expect last_as_reply(since.outgoing_calls("MAIL")).contains("/plants/{ids[6]}")

    ann.open_tab("/account")
      .click("Email me when there's news of a request, or a plant for my wanted notice")
    _ = offered(bo, mahonia)
    expect subjects(since, "ann").size == 28
  })
}

test "mail about plants that came back counts against whoever canceled, and not their giver" {
  play(() => {
    (ann, bo, cy) = (joined("ann"), joined("bo"), joined("cy"))
    ids = List.filled_by(6, _ => promised(bo, cy, offered(bo, mahonia), mahonia))
    (_, since) = (posted(ann), checkpoint())
    for id in ids { cy.send(moving(id, :accepted, :canceled)) }
    _ = offered(cy, mahonia)
    expect subjects(since, "ann") == List.filled(5, bos_mahonia)
    _ = offered(bo, mahonia)
    expect subjects(since, "ann") == List.filled(6, bos_mahonia)
  })
}

test "a mail that was dropped because mail was off doesn't count as the once" {
  was_queued = each(false, true)
  play(() => {
    (ann, bo, since) = (joined("ann"), joined("bo"), checkpoint())
    _ = posted(ann)
    ann.send(Server.notices.set_wanted(was_queued))
    if was_queued { set_peer("smtp", :down) }
    id = offered(bo, mahonia)
    ann.send(Server.notices.set_wanted(false))
    set_peer("smtp", :ok)
    expect subjects(since, "ann").is_empty()
    ann.send(Server.notices.set_wanted(true))
    expect subjects(since, "ann").is_empty()
    flip(bo, id)
    expect subjects(since, "ann") == [bos_mahonia]
  })
}

test "a mail that the relay refused doesn't count as the once" {
  play(() => {
    (ann, gil) = (joined("ann"), joined("gil"))
    _ = posted(ann, Wish { months: [:june] }, Bed { ..back_door, blooming: [] })
    rose = Plant { ..mahonia, name: "Rose", months: [:june] }
    set_peer("smtp", :status(550))
    id = offered(gil, rose)
    wait(1m)
    set_peer("smtp", :ok)
    since = checkpoint()
    for _ in 0..2 {
      for plant in [Plant { ..rose, months: [:july] }, copy rose] {
        change_offer(gil, id, Details { plant })
      }

      expect subjects(since, "ann") == ["gil is offering Rose for your wanted notice"]
    }
  })
}

test "a mail outlasts an outage and a restart, and names the plant that matched" {
  play(() => {
    (ann, bo) = (joined("ann"), joined("bo"))
    _ = posted(ann)
    set_peer("smtp", :down)
    change_offer(bo, offered(bo, mahonia), Details { plant: autumn_aster })
    kill()
    set_peer("smtp", :ok)
    since = checkpoint()
    start([])
    expect subjects(since, "ann") == [bos_mahonia]
  })
}

test "offers that arrive together keep to the limit" {
  play(() => {
    (ann, bo, since) = (joined("ann"), joined("bo"), checkpoint())
    _ = posted(ann)
    racing = List.filled_by(7, _ => bo.new_call(Server.offers.add(Details { plant: mahonia })))
    simulate(only: [], () => {
      expect tasks.map_index(7, i => racing[i].send().status()) == List.filled(7, 200)
      expect subjects(since, "ann") == List.filled(5, bos_mahonia)
    })
  })
}

test "with too many notices for one change, each poster is still mailed once, even after a crash" {
  set_time_limit(5m)
  play(() => {
    (ann, bo, cy, gil) = (joined("ann"), joined("bo"), joined("cy"), joined("gil"))

    // From the newest back, Gil's are the 1st and the 1,002nd, Cy's is the 1,000th, and Ann's is
    // next.
    _ = (posted(gil), posted(ann), posted(cy))
    for member in 0..50 {
      poster = joined("member{member}")
      for _ in 0..(if member == 0 { 18 } else { 20 }) {
        _ = posted(poster, Wish { months: [:october] })
      }
    }

    _ = posted(gil)
    set_peer("smtp", :down, optional: true)
    for _ in 0..6 { _ = offered(bo, mahonia) }
    kill()
    set_peer("smtp", :ok)
    since = checkpoint()
    start([])
    for name in ["ann", "cy", "gil"] { expect subjects(since, name) == List.filled(5, bos_mahonia) }
    _ = offered(ann, snowdrop)
    expect subjects(since, "gil")[5..] == ["ann is offering Snowdrop for your wanted notice"]
    expect since.outgoing_calls("MAIL").size == 17
  })
}
