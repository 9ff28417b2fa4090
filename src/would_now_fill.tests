// What an asker is told when a waiting request's credit has changed since they asked.
import test_tabs { BrowserTab, css }
import server/scenarios { TestClient, checkpoint, kill, start, wait }
import ../share/garden { Bed, Plant }
import ../share/months { Month }
import ./account { joined }
import ./beds
import ./main { play }
import ./notices { subjects }
import ./request_lists { ToDo }
import ./requests
import ./samples {
  asking, autumn_aster, back_door, christmas_rose, foxglove, mahonia, moving, offered, snowdrop,
}

with scenarios, test_tabs

// One of Ann's requests, whose own screen she keeps open.
data Asked { plant: Text, offer_id: Text, id: Text, screen: BrowserTab }

// Ann has My requests and her bed's screen open too. Nothing reloads them unless a test says so.
data Scene {
  ann: TestClient,
  bo: TestClient,
  gil: TestClient,
  bed_id: Text,
  list: BrowserTab,
  strip: BrowserTab,
  asked: List<Asked> = [],
}

fn four_waiting() -> Scene {
  (ann, bo, gil) = (joined("ann"), joined("bo"), joined("gil"))
  bed_id = ann.send(Server.beds.add(back_door))
  (list, strip) = (ann.open_tab("/requests"), ann.open_tab("/beds/{bed_id}"))
  var scene = Scene { ann, bo: copy bo, gil: copy gil, bed_id, list, strip }
  for (giver, plant) in [
    (gil, snowdrop),
    (bo, mahonia),
    (gil, christmas_rose),
    (bo, autumn_aster),
  ] {
    scene.ask(giver, plant)
  }

  scene
}

fn Scene.ask(edit self, giver: TestClient, plant: Plant) {
  offer_id = offered(giver, plant)
  id = @ann.send(asking(@bed_id, offer_id, plant))
  @asked.push(Asked { plant: plant.name, offer_id, id, screen: @ann.open_tab("/threads/{id}") })
}

fn Scene.request(self, plant: Str) -> Asked {
  @asked.first_where(it => it.plant == plant) else panic("she didn't ask for {plant}")
}

fn Scene.gil_accepts(self, plant: Str) { @gil.send(Server.requests.accept(@request(plant).id, 1)) }

// Ticks or unticks a month as blooming.
fn Scene.tick(self, month: Month) {
  for label in ["Edit bed", month.title, "Save"] { @strip.click(label) }
}

// Each request in a list with its line, such as "Mahonia: Would now fill 1 bare month."
fn rows(tab: BrowserTab, list: Str) -> List<Text> {
  var found = List<Text>()
  for i, name in tab.texts(css("{list} h3")) {
    lines = tab.texts(css("{list} > li:nth-child({i + 1}) .would-now-fill"))
    found.push(([name] + lines).join(": "))
  }

  found
}

// Both lists have just these waiting, after those on the strip. Each request's own screen has the
// same line, and no other request has one.
fn Scene.expect_rows(self, on_strip: List<Text>, waiting: List<Text>) {
  wait(15s)
  expect rows(@strip, ".plantings") == on_strip + waiting
  section = @list.texts(css("main h2")).find("Waiting for an answer") else panic("none is waiting")
  expect rows(@list, "section:nth-of-type({section + 1}) .requests") == waiting
  expect @list.count(css(".would-now-fill")) == waiting.count(row => row.has(':'))
  for request in @asked {
    expect ([request.plant] + request.screen.texts(css(".would-now-fill"))).join(": ")
      == (waiting.first_where(row => row.starts_with(request.plant)) else request.plant)
  }
}

const beside_rose: List<Text> = [
  "Mahonia: Would now fill 1 bare month.",
  "Aster",
  "Snowdrop: Would now fill no bare months.",
]

test "open screens say what the others would fill once one request is accepted, and after a restart" {
  set_time_limit(2m)
  play(() => {
    scene = four_waiting()
    scene.expect_rows([], ["Snowdrop", "Mahonia", "Christmas rose", "Aster"])
    since = checkpoint()
    scene.gil_accepts("Christmas rose")
    for is_restarted in [false, true] {
      if is_restarted {
        kill()
        start([])
        for tab in [scene.list, scene.strip] + scene.asked.map(it => it.screen) { tab.reload() }
      }

      scene.expect_rows(["Christmas rose"], beside_rose)
      expect scene.request("Mahonia").screen.is_visible("You asked for 1, to fill 4 bare months.")
      expect scene.ann.send(Server.request_lists.mine(:asker)).map(it => it.would_fill)
        == [2, 4, 3, 2]
      expect subjects(since, "ann") == ["gil accepted the request for Christmas rose"]

      // She has read of the acceptance, since its screen is open.
      expect [scene.ann, scene.bo, scene.gil].map(it => it.send(Server.request_lists.to_do()))
        == [0, 2, 1].map(as_giver => ToDo { as_giver, as_asker: 0 })
    }
  })
}

test "the lines stay when the accepted plant is collected, and go if it's canceled or lost" {
  set_time_limit(2m)
  is_canceled = each(true, false)
  play(() => {
    scene = four_waiting()
    scene.gil_accepts("Christmas rose")
    rose_id = scene.request("Christmas rose").id
    scene.ann.send(moving(rose_id, :accepted, if is_canceled { :canceled } else { :collected }))
    if not is_canceled {
      scene.expect_rows(["Christmas rose"], beside_rose)
      scene.ann.send(moving(rose_id, :collected, :lost))
    }

    scene.expect_rows([], ["Snowdrop", "Mahonia", "Aster"])
  })
}

test "the number falls and rises as the bed is edited, and as many other months make no line" {
  set_time_limit(2m)
  play(() => {
    scene = four_waiting()
    others: List<Text> = ["Snowdrop", "Mahonia", "Christmas rose"]
    scene.tick(:september)
    scene.expect_rows([], others + ["Aster: Would now fill 1 bare month."])
    scene.tick(:august)
    scene.expect_rows([], others + ["Aster"])
    scene.tick(:september)
    scene.expect_rows([], others + ["Aster: Would now fill 3 bare months."])
  })
}

test "a request that filled nothing from the start has no line, and keeps its place" {
  set_time_limit(2m)
  play(() => {
    var scene = four_waiting()
    scene.ask(copy scene.gil, foxglove)
    scene.expect_rows([], ["Snowdrop", "Mahonia", "Christmas rose", "Aster", "Foxglove"])
    scene.gil_accepts("Christmas rose")
    var waiting = copy beside_rose
    waiting.insert(2, "Foxglove")
    scene.expect_rows(["Christmas rose"], waiting)
    scene.tick(:june)
    waiting[2] = "Foxglove: Would now fill 1 bare month."
    scene.expect_rows(["Christmas rose"], waiting)
  })
}

test "each request goes by its own bed, and keeps its line when the last plant goes" {
  set_time_limit(2m)
  play(() => {
    scene = four_waiting()
    gate_id = scene.ann.send(Server.beds.add(Bed { ..back_door, name: "Gate" }))
    id = scene.ann.send(asking(gate_id, scene.request("Snowdrop").offer_id, snowdrop))
    scene.gil_accepts("Christmas rose")
    (gate, thread) = (scene.ann.open_tab("/beds/{gate_id}"), scene.ann.open_tab("/threads/{id}"))
    wait(15s)
    expect rows(scene.list, "section:nth-of-type(2) .requests")
      == [beside_rose[0], "Aster", "Snowdrop", beside_rose[2]]
    expect scene.list.texts(css("section:nth-of-type(2) p a"))
      == ["Back door", "Back door", "Gate", "Back door"]
    expect rows(scene.strip, ".plantings")[1..] == beside_rose
    expect rows(gate, ".plantings") == ["Snowdrop"] and thread.count(css(".would-now-fill")) == 0

    scene.gil.send(Server.requests.accept(id, 1))
    scene.expect_rows(["Christmas rose"], beside_rose)
    for label in ["Cancel request: Snowdrop for Back door", "Yes"] { scene.list.click(label) }
    scene.expect_rows(["Christmas rose"], beside_rose[..2].list())
  })
}

test "a request that would fill nothing can still be accepted or declined, and then has no line" {
  set_time_limit(2m)
  is_accepted = each(true, false)
  play(() => {
    scene = four_waiting()
    scene.gil_accepts("Christmas rose")
    if is_accepted {
      scene.gil_accepts("Snowdrop")
      scene.expect_rows(["Snowdrop", "Christmas rose"], beside_rose[..2].list())
    } else {
      scene.gil.send(moving(scene.request("Snowdrop").id, :waiting, :declined))
      scene.expect_rows(["Christmas rose"], beside_rose[..2].list())
    }
  })
}

test "a giver gets no line, and their list stays in the order of asking" {
  set_time_limit(2m)
  play(() => {
    var scene = four_waiting()
    scene.ask(copy scene.gil, foxglove)
    scene.gil_accepts("Christmas rose")
    scene.tick(:june)
    wait(15s)
    tab = scene.gil.open_tab("/offers")
    expect rows(tab, ".waiting .requests") == ["Snowdrop", "Foxglove"]
    for plant in ["Snowdrop", "Foxglove"] {
      expect scene.request(plant).screen.has_text(css("main"), "Would now fill")
      tab.visit("/threads/{scene.request(plant).id}")
      expect tab.is_visible("{plant} for ann") and not tab.has_text(css("main"), "Would now fill")
    }
  })
}

test "the line fits a phone, beside the longest names" {
  set_time_limit(2m)
  play(() => {
    (ann, gil) = (joined("ann"), joined("gil"))
    bed_id = ann.send(Server.beds.add(Bed { ..back_door, name: "W".repeat(60) }))
    ids = [Plant { ..snowdrop, name: "W".repeat(60) }, christmas_rose].map(
      plant => ann.send(asking(bed_id, offered(gil, plant), plant))
    )
    gil.send(Server.requests.accept(ids[1], 1))
    for address in [Text("/requests"), "/beds/{bed_id}", "/threads/{ids[0]}"] {
      tab = ann.open_tab(address)
      tab.resize(320, 800)
      expect tab.is_visible("Would now fill no bare months.")
      line = tab.bounding_box(css(".would-now-fill"))
      expect line.x >= 0.0 and line.x + line.width <= 320.0
      expect not tab.overflows_horizontally(css("main"))
    }
  })
}
