import test_tabs { css }
import server/scenarios
import ./account { joined }
import ./main { play }
import ./samples { aster, offered }

with scenarios

test "only its giver can edit or withdraw an offer, and a withdrawal is final" {
  play(() => {
    (ann, bo) = (joined("ann"), joined("bo"))
    id = offered(ann, aster)
    editing = Server.offers.update(
      id,
      Edit.of(Details { plant: aster }, Details { plant: aster, quantity: 2 }),
    )
    withdrawing = Server.offers.withdraw(id, Seen.of(aster))
    expect bo.send(editing) fails e and e.message == "Only its giver can change an offer."
    expect bo.send(withdrawing) fails e and e.kind is :forbidden

    ann.send(withdrawing)
    expect ann.send(editing) fails e and e.message == "This offer has been withdrawn."
  })
}

test "the server refuses a plant that never flowers, or an offer of no plants" {
  play(() => {
    ann = joined("ann")
    valid = """
      \{"details": \{"quantity": 1, "note": "", "plant": \{"name": "Aster", "color": "pink",
      "shape": "daisy", "lights": ["sun"], "soils": ["clay"], "months": ["may"]}}}
      """
    expect ann.post("/_calls/offers/add", valid).status() == 200
    expect ann.post("/_calls/offers/add", valid.replace(`"may"`, "")).contains("Choose the months")
    expect ann.post("/_calls/offers/add", valid.replace("1", "0")).contains("from 1 to 999")
  })
}

test "a member offers a plant, edits the offer and withdraws it" with test_tabs {
  play(() => {
    tab = joined("ann").open_tab("/offers")
    tab.click("Offer a plant")
    tab.type("Plant", "Winter iris")
    for choice in ["Full sun", "Chalk", "Sand", "blue", "Offer it"] { tab.click(choice) }
    expect tab.is_visible("Choose the months when it flowers.")

    tab.type("How many can you spare?", "4")
    for choice in ["December", "January", "Offer it"] { tab.click(choice) }
    expect tab.is_visible("Winter iris") and tab.is_visible("4 of 4 left")
    expect tab.texts(css(".tolerances li")) == ["Full sun", "Sand, Chalk"]
    expect tab.texts(css(".month-bar.petal-blue .bright")) == ["Jan", "Dec"]

    tab.click("Edit Winter iris")
    for choice in ["Part shade", "Shade", "Save"] { tab.click(choice) }
    expect tab.texts(css(".tolerances li")) == ["Any light", "Sand, Chalk"]

    tab.click("Withdraw Winter iris")
    tab.click("Withdraw it")
    expect tab.is_visible("Withdrawn") and not tab.is_visible("Edit Winter iris")
  })
}
