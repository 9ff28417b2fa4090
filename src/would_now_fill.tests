// What an asker is told when a waiting request's credit has changed since they asked.
import test_tabs { BrowserTab, css }
import server/scenarios { TestClient, becomes_true }
import ./account { joined }
import ./beds
import ./main { play }
import ./requests
import ./samples { asking, autumn_aster, back_door, christmas_rose, mahonia, offered, snowdrop }

with scenarios, test_tabs

// Each plant in a list of requests with its line, such as "Mahonia: Would now fill 1 bare month."
fn rows(tab: BrowserTab, list: Str) -> List<Text> {
  var found = List<Text>()
  for i, name in tab.texts(css("{list} h3")) {
    lines = tab.texts(css("{list} > li:nth-child({i + 1}) .would-now-fill"))
    found.push(([name] + lines).join(": "))
  }

  found
}

test "under a strip, a request says what it would fill now, and goes last if that's nothing" {
  play(() => {
    (ann, bo, gil) = (joined("ann"), joined("bo"), joined("gil"))
    bed_id = ann.send(Server.beds.add(back_door))
    ids = [(gil, snowdrop), (bo, mahonia), (gil, christmas_rose), (bo, autumn_aster)].map(
      ((giver, plant)) => ann.send(asking(bed_id, offered(giver, plant), plant))
    )
    tab = ann.open_tab("/beds/{bed_id}")
    expect rows(tab, ".plantings") == ["Snowdrop", "Mahonia", "Christmas rose", "Aster"]

    gil.send(Server.requests.accept(ids[2], 1))
    expect becomes_true(15s, () => tab.is_visible("To collect"))
    expect rows(tab, ".plantings") == [
      "Christmas rose",
      "Mahonia: Would now fill 1 bare month.",
      "Aster",
      "Snowdrop: Would now fill no bare months.",
    ]
  })
}
