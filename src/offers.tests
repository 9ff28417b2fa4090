import server/scenarios
import ./account { joined }
import ./main { play }
import ./samples { aster, offer }

with scenarios

test "only its giver can edit or withdraw an offer, and a withdrawal is final" {
  play(() => {
    (ann, bo) = (joined("ann"), joined("bo"))
    id = offer(ann, aster)
    editing = Server.offers.update(
      id,
      Edit.of(Details { plant: aster }, Details { plant: aster, quantity: 2 }),
    )
    withdrawing = Server.offers.withdraw(id, Seen.of(aster))
    expect bo.send(editing) fails e and e.message == "Only its giver can change an offer."
    expect bo.send(withdrawing) fails e and e.kind is :forbidden

    ann.send(withdrawing)
    expect ann.send(editing) fails e and e.message == "This offer has been withdrawn."
  })
}

test "the server refuses a plant that never flowers, or an offer of no plants" {
  play(() => {
    ann = joined("ann")
    valid = """
      \{"details": \{"quantity": 1, "note": "", "plant": \{"name": "Aster", "color": "pink",
      "shape": "daisy", "lights": ["sun"], "soils": ["clay"], "months": ["may"]}}}
      """
    expect ann.post("/_calls/offers/add", valid).status() == 200
    expect ann.post("/_calls/offers/add", valid.replace(`"may"`, "")).contains("Choose the months")
    expect ann.post("/_calls/offers/add", valid.replace("1", "0")).contains("from 1 to 999")
  })
}
