import test_tabs { css }
import server/scenarios
import ../share/garden { Bed }
import ./account { joined, signed_in }
import ./main { play }
import ./people { invited }
import ./samples {
  aster, border, cyclamen, daylily, heather, hellebore, moving, offered, primrose, requested,
}
import ./requests
import ./beds
import ./request_lists

with scenarios

test "only its giver can edit or withdraw an offer, and a withdrawal is final" {
  play(() => {
    (ann, bo) = (joined("ann"), joined("bo"))
    id = offered(ann, aster)
    editing = Server.offers.update(
      id,
      Edit.of(Details { plant: aster }, Details { plant: aster, quantity: 2 }),
    )
    withdrawing = Server.offers.withdraw(id, Seen.of(aster))
    expect bo.send(editing) fails e and e.message == "Only its giver can change an offer."
    expect bo.send(withdrawing) fails e and e.kind is :forbidden

    ann.send(withdrawing)
    expect ann.send(editing) fails e and e.message == "This offer has been withdrawn."
  })
}

test "the server refuses a plant that never flowers, or an offer of no plants" {
  play(() => {
    ann = joined("ann")
    valid = """
      \{"details": \{"quantity": 1, "note": "", "plant": \{"name": "Aster", "color": "pink",
      "shape": "daisy", "lights": ["sun"], "soils": ["clay"], "months": ["may"]}}}
      """
    expect ann.post("/_calls/offers/add", valid).status() == 200
    expect ann.post("/_calls/offers/add", valid.replace(`"may"`, "")).contains("Choose the months")
    expect ann.post("/_calls/offers/add", valid.replace("1", "0")).contains("from 1 to 999")
  })
}

test "a member can have 500 offers standing, and withdrawing one makes room for another" {
  set_time_limit(2m)
  play(() => {
    (ann, bo) = (joined("ann"), joined("bo"))
    ids = List.filled_by(500, _ => offered(ann, aster))
    refusal = "You have 500 offers. Withdraw one to make room."
    expect offered(ann, aster) fails e and e.message == refusal
    _ = offered(bo, aster)

    ann.send(Server.offers.withdraw(ids[0], Seen.of(aster)))
    _ = offered(ann, aster)
    expect offered(ann, aster) fails e and e.message == refusal
  })
}

test "a member offers a plant, edits the offer and withdraws it" with test_tabs {
  play(() => {
    tab = joined("ann").open_tab("/offers")
    tab.click("Offer a plant")
    tab.type("Plant", "Winter iris")
    for choice in ["Full sun", "Chalk", "Sand", "blue", "Offer it"] { tab.click(choice) }
    expect tab.is_visible("Choose the months when it flowers.")

    tab.type("How many can you spare?", "4")
    for choice in ["December", "January", "Offer it"] { tab.click(choice) }
    expect tab.is_visible("Winter iris") and tab.is_visible("4 of 4 left")
    expect tab.texts(css(".tolerances li")) == ["Full sun", "Sand, Chalk"]
    expect tab.texts(css(".month-bar.petal-blue .bright")) == ["Jan", "Dec"]

    tab.click("Edit Winter iris")
    for choice in ["Part shade", "Shade", "Save"] { tab.click(choice) }
    expect tab.texts(css(".tolerances li")) == ["Any light", "Sand, Chalk"]

    tab.click("Withdraw Winter iris")
    tab.click("Withdraw it")
    expect tab.is_visible("Withdrawn") and not tab.is_visible("Edit Winter iris")
  })
}

test "the list of all plants has what's still available, and can be narrowed" with test_tabs {
  play(() => {
    (ann, gil) = (joined("ann"), joined("gil"))
    tab = ann.open_tab("/")
    tab.click("All plants")
    expect tab.is_visible("Nothing is on offer just now")
    for plant in [primrose, heather, cyclamen] { _ = offered(gil, plant) }
    gil.send(Server.offers.withdraw(offered(gil, hellebore), Seen.of(hellebore)))
    gil.send(Server.requests.accept(requested(ann, offered(gil, daylily), daylily), 1))
    gil.send(Server.requests.accept(requested(ann, offered(gil, aster, 8), aster), 1))

    tab.reload()
    expect tab.texts(css("tbody h3")) == ["Aster", "Cyclamen", "Heather", "Primrose"]
    tab.type("Light", "Full sun")
    expect tab.texts(css("tbody h3")) == ["Aster", "Heather", "Primrose"]
    tab.type("Soil", "Clay")
    tab.type("Month", "October")
    expect tab.texts(css("tbody h3")) == ["Aster"]
      and tab.texts(css("tbody td:last-child")) == ["7"]
  })
}

test "a plant's screen says what it would do for each bed" with test_tabs {
  play(() => {
    (ann, gil) = (joined("ann"), joined("gil"))
    for bed in [border, Bed { name: "New" }, Bed { name: "Dell", light: :shade, soil: :chalk }] {
      _ = ann.send(Server.beds.add(bed))
    }

    address = "/plants/{offered(gil, aster)}"
    tab = ann.open_tab(address)
    expect tab.texts(css(".year-rows p"))
      == ["+2 months", "+5 months", "Doesn't tolerate shade or chalk"]
    expect tab.count(css(".year-rows button")) == 2 and not tab.is_visible("Withdraw Aster")
    expect not gil.open_tab(address).is_visible("In your beds")
  })
}

test "picking a common plant fills in its description, which the giver can correct" with test_tabs {
  play(() => {
    tab = joined("ann").open_tab("/offers/new")
    tab.type("Plant", "christ")
    for label in ["Christmas rose", "March", "Offer it"] { tab.click(label) }
    expect tab.texts(css(".cards h3")) == ["Christmas rose"]
    expect tab.texts(css(".tolerances li")) == ["Part shade, Shade", "Clay, Loam, Chalk"]
    expect tab.texts(css(".bright")) == ["Jan", "Feb", "Mar", "Dec"]
  })
}

test "staff can withdraw an offer, and disabling a member withdraws all of theirs" with test_tabs {
  play(() => {
    (ann, (gil, gil_id), (clerk, _)) = (joined("ann"), invited("gil"), invited("clerk", :staff))
    tab = clerk.open_tab("/plants/{offered(gil, heather)}")
    for label in ["Withdraw Heather", "Withdraw it"] { tab.click(label) }
    expect tab.is_visible("From gil · withdrawn")

    for plant in [aster, primrose] { _ = requested(ann, offered(gil, plant), plant) }
    kept = offered(ann, daylily)
    clerk.send(Server.people.set_disabled(gil_id, true))
    expect ann.send(Server.offers.available()).map(it => it.id) == [kept]
    expect ann.send(Server.request_lists.mine(:asker)).map(it => it.status) == [:closed, :closed]
  })
}

test "a disabled member's other requests stand until the other person ends them" {
  play(() => {
    (ann, (gil, gil_id)) = (joined("ann"), invited("gil"))
    given = requested(ann, offered(gil, aster), aster)
    gil.send(Server.requests.accept(given, 1))
    asked = requested(gil, offered(ann, primrose), primrose)
    signed_in("admin").send(Server.people.set_disabled(gil_id, true))
    ann.send(moving(given, :accepted, :canceled))
    ann.send(moving(asked, :waiting, :declined))
  })
}
