// Mail that's given up on, of both kinds and for every reason.
import calls { Edit }
import server/scenarios {
  TestClient, checkpoint, kill, listen_at, set_peer, start, stored_rows, wait,
}
import ../share/garden { Plant }
import ./account { joined }
import ./main { main_after_earlier_release, play, scene_settings }
import ./messages
import ./notices { subjects }
import ./offers { Details }
import ./samples { aster, mahonia, offered, posted, requested }

with scenarios

// Ann has asked for Gil's Aster, and his Mahonia matches her notice. She hasn't been mailed.
data Scene { ann: TestClient, gil: TestClient, request_id: Text, mahonias: Text }

fn Scene.new() -> Scene {
  (ann, gil) = (joined("ann"), joined("gil"))
  (request_id, mahonias) = (requested(ann, offered(gil, aster), aster), offered(gil, mahonia))
  _ = posted(ann)
  wait(20s)
  Scene { ann, gil, request_id, mahonias }
}

// Gil writes, and his Mahonia stops matching and starts again.
fn Scene.make_news(self) {
  @gil.send(Server.messages.send(@request_id, "Saturday?"))
  (matching, other) =
    (Details { plant: mahonia }, Details { plant: Plant { ..mahonia, soils: [:sand] } })
  _ = @gil.send(Server.offers.update(@mahonias, Edit.of(matching, other)))
  _ = @gil.send(Server.offers.update(@mahonias, Edit.of(other, matching)))
}

// Nothing comes by itself, and then news of each kind is mailed once.
fn Scene.expect_nothing_held_back(self) {
  since = checkpoint()
  wait(1h)
  expect subjects(since, "ann").is_empty()
  for _ in 0..2 {
    @make_news()
    expect subjects(since, "ann").sorted()
      == ["gil is offering Mahonia for your wanted notice", "gil wrote to you about Aster"]
  }
}

type Trouble =
  | refuses
  | defers
  | is_over_quota
  | is_down
  | hangs_up
  | never_confirms
  | never_greets
  | has_bad_setting

fn cause(trouble: Trouble) {
  match trouble {
    :refuses => set_peer("smtp", :status(550))
    :defers => set_peer("smtp", :status(451))
    :is_over_quota => set_peer("smtp", :status(554))
    :is_down => set_peer("smtp", :down)
    :hangs_up => set_peer("smtp", :drop)
    :never_confirms => set_peer("smtp", :stall)
    :never_greets => {
      listen_at("silent", 2525)
      start(["SMTP=127.0.0.1:2525"])
    }
    :has_bad_setting => start(["MAIL_FROM=nobody"])
  }
}

test "whatever made the server give up on a mail, it holds back no later one" {
  set_time_limit(5m)
  trouble = each(Trouble.all)
  play(() => {
    scene = Scene()
    cause(trouble)
    scene.make_news()
    wait(96h)
    expect stored_rows("mailed").is_empty() and stored_rows("matches_mailed").is_empty()
    set_peer("smtp", :ok)
    start(scene_settings())
    scene.expect_nothing_held_back()
  })
}

test "nor does mail that an earlier release gave up on" {
  scenarios.run(main_after_earlier_release, settings: scene_settings(), () => {
    scene = Scene()
    set_peer("smtp", :down)
    scene.make_news()
    kill()
    set_peer("smtp", :ok)
    start(["GIVE_UP=1"])
    scene.expect_nothing_held_back()
  })
}

test "giving up on an old mail doesn't undo a later one that arrived" {
  play(() => {
    scene = Scene()
    writing = Server.messages.send(scene.request_id, "Saturday?")
    set_peer("smtp", :status(451))
    scene.gil.send(writing)
    wait(20s)

    // The first is put off for five minutes. She opens the request, and is mailed about a second.
    scene.ann.send(Server.messages.mark_read(scene.request_id, 1))
    set_peer("smtp", :ok)
    since = checkpoint()
    scene.gil.send(writing)
    expect subjects(since, "ann").size == 1

    set_peer("smtp", :status(550))
    wait(20m)
    set_peer("smtp", :ok)
    scene.gil.send(writing)
    expect subjects(since, "ann").size == 1
  })
}

test "mail that was given up on still counts toward its day's limits" {
  play(() => {
    scene = Scene()
    set_peer("smtp", :status(550))
    for _ in 0..20 {
      scene.make_news()
      wait(20s)
    }

    set_peer("smtp", :ok)
    scene.make_news()
    expect subjects(checkpoint(), "ann").is_empty()
    wait(24h)
    scene.expect_nothing_held_back()
  })
}
