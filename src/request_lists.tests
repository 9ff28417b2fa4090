// Asking and answering, through the page.
import calls { Edit }
import test_tabs { css }
import server/scenarios { TestClient, becomes_true, wait }
import ../share/garden { Quantity }
import ./account { joined }
import ./beds { drawn_bare }
import ./main { play }
import ./messages
import ./offers { Details }
import ./ranking { shown_ranking }
import ./samples { asking, aster, border, hellebore, moving, offered, primrose, requested }
import ./requests

with scenarios

test "when the giver accepts, the plant's months join the strip and the ranking changes"
    with test_tabs {
  play(() => {
    (ann, gil) = (joined("ann"), joined("gil"))
    for plant in [aster, hellebore, primrose] { _ = offered(gil, plant, 2) }
    tab = ann.open_tab("/beds/{ann.send(Server.beds.add(border))}")
    tab.click("Ask for Primrose for Border")
    expect tab.is_visible("If gil accepts, it fills Feb–Apr in “Border”.")
    tab.type("How many? (2 left)", "3")
    tab.click("Send request")
    expect tab.is_visible("Only 2 left.")
    tab.type("How many? (2 left)", "2")
    tab.click("Send request")

    // A request that's waiting fills nothing.
    expect tab.texts(css(".plantings .badge")) == ["Waiting"] and tab.is_visible("Asked")
    expect drawn_bare(tab) == "Jan Feb Mar Apr Sep Oct Nov Dec"
    expect shown_ranking(tab) == ["Hellebore +4", "Primrose +3", "Aster +2"]

    gil.send(Server.requests.accept(gil.send(Server.request_lists.mine(:giver))[0].id, 2))
    expect becomes_true(15s, () => drawn_bare(tab) == "Jan Sep Oct Nov Dec")
    expect shown_ranking(tab) == ["Aster +2", "Hellebore +1"]
    expect tab.name_of(css(".year-strip li:nth-child(5)")) == "May: already in bloom, Primrose"
    expect tab.count(css(".year-strip .plant-label")) == 4
    summary: List<Text> = ["7 of 12 months in flower", "Bare in Sep–Jan"]
    expect tab.texts(css(".year-summary p")) == summary

    tab.click("My beds")
    expect tab.texts(css(".year-summary p")) == summary and drawn_bare(tab) == "Jan Sep Oct Nov Dec"
  })
}

test "an asker follows their requests, collects one and cancels another" with test_tabs {
  play(() => {
    (ann, gil) = (joined("ann"), joined("gil"))
    _ = requested(ann, offered(gil, primrose), primrose)
    gil.send(Server.requests.accept(requested(ann, offered(gil, aster, 3), aster, 3), 2))
    tab = ann.open_tab("/requests")
    expect tab.texts(css("main h2, main h3"))
      == ["Ready to collect", "Aster", "Waiting for an answer", "Primrose"]
    expect tab.has_text(css("main"), "2 of 3 plants from gil for Border")

    for label in [
      "Mark collected: Aster for Border",
      "Yes",
      "Cancel request: Primrose for Border",
      "Yes",
    ] {
      tab.click(label)
    }

    expect tab.texts(css("main h2, main .badge")) == ["Settled", "Collected", "Canceled"]
    expect gil.open_tab("/requests").is_visible("You haven't asked for anything yet")
  })
}

test "an accepted plant that no longer suits its bed still counts, with a warning" with test_tabs {
  play(() => {
    (ann, gil) = (joined("ann"), joined("gil"))
    bed = ann.send(Server.beds.add(border))
    gil.send(Server.requests.accept(ann.send(asking(bed, offered(gil, aster), aster)), 1))
    _ = ann.send(asking(bed, offered(gil, primrose), primrose))
    tab = ann.open_tab("/beds/{bed}")
    expect not tab.is_visible("No longer suits")
    for label in ["Edit bed", "Sand"] { tab.click(label) }
    expect tab.texts(css(".alert"))
      == ["Primrose wouldn't suit it, so saving cancels that request."]
    tab.click("Save")
    expect tab.is_visible("No longer suits") and drawn_bare(tab) == "Jan Feb Mar Apr Nov Dec"
  })
}

test "a giver shares out three plants among members who want more" with test_tabs {
  play(() => {
    gil = joined("gil")
    (asters, _) = (offered(gil, aster, 3), offered(gil, primrose))
    for name in ["ann", "bo", "cy"] { _ = requested(joined(name), asters, aster, 2) }
    tab = gil.open_tab("/offers")
    expect tab.has_text(
      css(".waiting"),
      "ann would like 2 plants, which would have filled 2 bare months when they asked",
    )

    for label in ["Accept: Aster for ann", "Accept request", "Accept: Aster for bo"] {
      tab.click(label)
    }

    expect tab.is_visible("They asked for 2, and you have 1 left.")
    tab.click("Accept request")
    expect tab.texts(css(".cards .plant-title p")) == ["1 of 1 left", "0 of 3 left"]
    expect tab.is_disabled("Accept: Aster for cy")

    for label in ["Decline: Aster for cy", "Yes"] { tab.click(label) }
    expect tab.texts(css(".answered div"))
      == ["ann · 2 plants", "bo · 1 of 2 plants", "cy · 2 plants"]
    expect tab.texts(css(".answered .badge")) == ["To collect", "To collect", "Declined"]
    expect not tab.is_visible("Waiting for your answer")
  })
}

test "a giver sees the credit from the time of asking, in words that say so, even if it was none"
    with test_tabs {
  play(() => {
    (ann, bo, gil) = (joined("ann"), joined("bo"), joined("gil"))
    bed_id = ann.send(Server.beds.add(border))
    earlier = ann.send(asking(bed_id, offered(gil, aster), aster))
    bo.send(Server.requests.accept(ann.send(asking(bed_id, offered(bo, aster), aster)), 1))
    later = ann.send(asking(bed_id, offered(gil, aster), aster))

    tab = gil.open_tab("/offers")
    for (id, credit) in [(earlier, "2 bare months"), (later, "no bare months")] {
      words = "which would have filled {credit} when they asked"
      tab.visit("/offers")
      expect tab.has_text(css(".waiting"), "ann would like 1 plant, {words}")
      tab.visit("/threads/{id}")
      expect tab.texts(css(".entries p")) == ["ann asked for 1, {words}."]
    }
  })
}

test "Accept asks first, even for one plant, and backing out changes nothing" with test_tabs {
  play(() => {
    gil = joined("gil")
    asters = offered(gil, aster)
    for name in ["ann", "bo"] { _ = requested(joined(name), asters, aster) }
    tab = gil.open_tab("/offers")
    tab.click("Accept: Aster for ann")
    expect statuses(gil) == [:waiting, :waiting]
    expect tab.texts(css("dialog h2")) == ["Give Aster to ann"]
    expect not tab.is_visible("How many will you give?") and tab.is_focused("Cancel")
    if each(false, true) { tab.press("escape") } else { tab.click("Cancel") }
    expect tab.count(css("dialog")) == 0 and statuses(gil) == [:waiting, :waiting]
  })
}

fn statuses(giver: TestClient) -> List<Status> {
  giver.send(Server.request_lists.mine(:giver)).map(it => it.status)
}

test "a press that lands on the next person's Accept asks about them" with test_tabs {
  play(() => {
    (ann, gil) = (joined("ann"), joined("gil"))
    asters = offered(gil, aster)
    (id, _) = (requested(ann, asters, aster), requested(joined("bo"), asters, aster))
    tab = gil.open_tab("/offers")
    ann.send(moving(id, :waiting, :canceled))
    expect becomes_true(15s, () => not tab.is_visible("Accept: Aster for ann"))
    tab.click(css(".waiting li:first-child .primary"))
    expect statuses(gil) == [:canceled, :waiting]
    expect tab.texts(css("dialog h2")) == ["Give Aster to bo"]
  })
}

// Ann, Bo and Cy are waiting. Gil presses a button in Bo's row, and then one of them cancels.
test "no single press answers a request, and a question only answers the one that it names"
    with test_tabs {
  set_time_limit(5m)
  (button, yes, answer) =
    each(("Accept", "Accept request", Status.accepted), ("Decline", "Yes", Status.declined))
  (wanted, leaver) = (each<Quantity>(1, 2), each(0..3))
  play(() => {
    (gil, askers) = (joined("gil"), ["ann", "bo", "cy"].map(name => joined(name)))
    asters = offered(gil, aster, 2)
    ids = askers.map(asker => requested(asker, asters, aster, wanted))
    tab = gil.open_tab("/offers")
    expect tab.texts(css(".waiting li:nth-child(2) button")) == ["Accept", "Decline"]
    tab.click("{button}: Aster for bo")
    var expected = List.filled(3, Status.waiting)
    expect statuses(gil) == expected

    question = tab.texts(css("dialog h2"))
    expect question == ["Give Aster to bo"] or question == ["Decline: Aster for bo?"]
    askers[leaver].send(moving(ids[leaver], :waiting, :canceled))
    expected[leaver] = :canceled
    expect becomes_true(15s, () => tab.count(css(".waiting li")) == 2)
    if leaver == 1 {
      expect tab.count(css("dialog")) == 0
    } else {
      expect tab.texts(css("dialog h2")) == question
      tab.click(yes)
      expected[1] = answer
    }

    expect statuses(gil) == expected
  })
}

test "Accept gives one plant, whatever the network does" with test_tabs {
  play(() => {
    gil = joined("gil")
    _ = requested(joined("ann"), offered(gil, aster, 3), aster)
    tab = gil.open_tab("/offers")
    tab.click("Accept: Aster for ann")
    tab.set_network(each(:lost_request(1), :lost_reply(1), :repeat(5s)))
    tab.click("Accept request")
    wait(45s)
    expect tab.is_visible("2 of 3 left") and not tab.has_text(css("body"), "already")
  })
}

test "a giver is told if the asker's cancellation overtakes their Accept" with test_tabs {
  play(() => {
    (ann, gil) = (joined("ann"), joined("gil"))
    id = requested(ann, offered(gil, aster, 3), aster)
    tab = gil.open_tab("/offers")
    tab.click("Accept: Aster for ann")
    tab.set_network(:late_request(2s))
    tab.click("Accept request")
    ann.send(moving(id, :waiting, :canceled))
    expect becomes_true(10s, () => tab.is_visible("That request has already been canceled."))
    expect tab.is_visible("3 of 3 left")
  })
}

test "a request that arrives during an edit fixes the description, and the rest can be saved"
    with test_tabs {
  play(() => {
    gil = joined("gil")
    asters = offered(gil, aster, 3)
    tab = gil.open_tab("/offers/{asters}/edit")
    tab.type("Plant", "Bindweed")
    tab.type("How many in all, with those you've promised?", "5")
    _ = requested(joined("ann"), asters, aster)
    expect becomes_true(15s, () => tab.has_text(css("main"), "Someone has asked for Aster"))
    tab.click("Save")
    expect tab.texts(css(".cards h3")) == ["Aster"] and tab.is_visible("5 of 5 left")
  })
}

test "a cancellation doesn't raise the number that a giver is about to give" with test_tabs {
  play(() => {
    (ann, bo, gil) = (joined("ann"), joined("bo"), joined("gil"))
    asters = offered(gil, aster, 5)
    (bos, _) = (requested(bo, asters, aster, 3), requested(ann, asters, aster, 5))
    gil.send(Server.requests.accept(bos, 3))
    tab = gil.open_tab("/offers")
    tab.click("Accept: Aster for ann")
    expect tab.value("How many will you give?") == "2"

    bo.send(moving(bos, :accepted, :canceled))
    expect becomes_true(15s, () => tab.is_visible("They asked for 5, and you have 5 left."))
    tab.click("Accept request")
    expect tab.texts(css(".cards .plant-title p")) == ["3 of 5 left"]
  })
}

fn restock(giver: TestClient, asters: Str, from: Quantity, to: Quantity) {
  was = Details { plant: aster, quantity: from }
  _ = giver.send(Server.offers.update(asters, Edit.of(was, Details { ..was, quantity: to })))
}

test "however the stock changes, a giver gives the number that they saw or typed, or is refused"
    with test_tabs {
  (stock, is_typed, is_in_thread) = (each(1, 2, 4, 9), each(false, true), each(false, true))
  play(() => {
    gil = joined("gil")
    asters = offered(gil, aster, 5)
    id = requested(joined("ann"), asters, aster, 5)
    restock(gil, asters, 5, 3)
    tab = gil.open_tab(if is_in_thread { "/threads/{id}" } else { "/offers" })
    tab.click("Accept: Aster for ann")
    if is_typed { tab.type("How many will you give?", "2") }
    meant = if is_typed { 2 } else { 3 }

    restock(gil, asters, 3, stock)
    expect becomes_true(15s, () => tab.is_visible("They asked for 5, and you have {stock} left."))
    tab.click("Accept request")
    granted = gil.send(Server.messages.thread(id)).request.granted
    if meant <= stock {
      expect granted == meant
    } else {
      expect granted == 0 and tab.is_visible("Only {stock} left.")
    }
  })
}
