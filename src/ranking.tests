import calls { Edit, Seen }
import test_tabs { BrowserTab, css }
import server/scenarios { becomes_true, wait }
import ../share/months { Months }
import ./account { joined }
import ./beds { drawn_bare }
import ./main { play }
import ./samples {
  asking, aster, border, cyclamen, daylily, heather, hellebore, moving, offered, primrose,
  requested,
}
import ./messages
import ./request_lists
import ./requests

// The ranking on a bed's screen, with rows such as "Aster +2".
pub fn shown_ranking(tab: BrowserTab) -> List<Text> {
  (names, scores) = (tab.texts(css(".ranking h3")), tab.texts(css(".ranking .score strong")))
  List.filled_by(names.size, i => "{names[i]} {scores[i]}")
}

test "a bed's screen ranks the offers that suit it by the bare months that they fill"
    with scenarios, test_tabs {
  play(() => {
    (ann, gil) = (joined("ann"), joined("gil"))
    for plant in [daylily, aster, cyclamen, hellebore, heather, primrose] {
      _ = offered(gil, plant)
    }

    _ = offered(gil, Plant { ..aster, name: "Anemone" })  // This ties with the aster.

    tab = ann.open_tab("/beds/{ann.send(Server.beds.add(border))}")
    expect shown_ranking(tab) == ["Hellebore +4", "Primrose +3", "Aster +2", "Anemone +2"]
    expect tab.texts(css(".ranking li:nth-child(3) .bright")) == ["Sep", "Oct"]
    expect tab.texts(css(".ranking li:nth-child(3) .faded")) == ["Jun", "Jul", "Aug"]
    expect tab.count(css(".ranking li:nth-child(3) .gap")) == 8
    expect tab.is_visible("Together, these 2 would fill all but Nov–Dec:")
    expect tab.texts(css(".shortlist a")) == ["Hellebore", "Aster"]

    tab.click("Suited to this bed, but filling no bare month (1)")
    expect tab.texts(css(".no-credit h3")) == ["Daylily"]
    tab.click("Not suited to this bed (2)")
    expect tab.texts(css(".unsuited h3")) == ["Cyclamen", "Heather"]
    expect tab.texts(css(".unsuited p")) == ["Doesn't tolerate full sun", "Doesn't tolerate clay"]
  })
}

test "pointing at an offer tries it out in the months that it would fill"
    with scenarios, test_tabs {
  play(() => {
    (ann, _) = (joined("ann"), offered(joined("gil"), aster))
    tab = ann.open_tab("/beds/{ann.send(Server.beds.add(border))}")
    tab.hover(css(".ranking li"))
    expect tab.texts(css(".year-strip .preview")) == ["Sep", "Oct"]
    expect drawn_bare(tab) == "Jan Feb Mar Apr Sep Oct Nov Dec"
    tab.hover("Edit bed")
    expect tab.count(css(".year-strip .preview")) == 0
  })
}

test "a member's own offers aren't ranked, and nor are withdrawn ones" with scenarios, test_tabs {
  play(() => {
    (ann, gil) = (joined("ann"), joined("gil"))
    _ = offered(ann, aster)
    gil.send(Server.offers.withdraw(offered(gil, primrose), Seen.of(primrose)))
    tab = ann.open_tab("/beds/{ann.send(Server.beds.add(border))}")
    expect shown_ranking(tab).is_empty()
    expect tab.has_text(css(".empty"), "Nothing on offer fills this bed's bare months yet.")
  })
}

test "a long ranking is shown a dozen at a time, and a long name fits a phone"
    with scenarios, test_tabs {
  play(() => {
    (ann, gil) = (joined("ann"), joined("gil"))
    for _ in 0..13 { _ = offered(gil, Plant { ..aster, name: "W".repeat(60) }) }
    _ = offered(gil, hellebore, 7)
    tab = ann.open_tab("/beds/{ann.send(Server.beds.add(border))}")
    expect shown_ranking(tab).size == 12 and shown_ranking(tab)[0] == "Hellebore +4"
    expect tab.has_text(css(".ranking li:first-child"), "gil · 7 left")
    tab.click("Show more")
    expect shown_ranking(tab).size == 14 and not tab.is_visible("Show more")
    tab.resize(360, 800)
    expect not tab.overflows_horizontally(css("main"))
  })
}

test "every screen leaves out the months that an accepted plant has filled"
    with scenarios, test_tabs {
  play(() => {
    (ann, gil) = (joined("ann"), joined("gil"))
    (bed, _, _) = (ann.send(Server.beds.add(border)), offered(gil, hellebore), offered(gil, aster))
    gil.send(Server.requests.accept(ann.send(asking(bed, offered(gil, primrose), primrose)), 1))
    tab = ann.open_tab("/beds/{bed}")
    expect tab.texts(css(".ranking .bright")) == ["Sep", "Oct", "Jan"]
    expect tab.is_visible("Together, these 2 would fill all but Nov–Dec:")

    tab.click(css(".ranking a", text: "Hellebore"))
    expect tab.texts(css(".score")) == ["+1 month"]
    tab.click("Ask for Hellebore for Border")
    expect tab.is_visible("If gil accepts, it fills Jan in “Border”.")
    tab.click("Send request")
    expect gil.open_tab("/offers")
      .has_text(css(".waiting"), "filled 1 bare month when they asked · 1 left")
  })
}

test "someone else's new offer doesn't close the form that a member is asking in"
    with scenarios, test_tabs {
  play(() => {
    (ann, gil) = (joined("ann"), joined("gil"))
    for _ in 0..11 { _ = offered(gil, primrose) }
    _ = offered(gil, aster)
    tab = ann.open_tab("/beds/{ann.send(Server.beds.add(border))}")
    tab.click("Ask for Aster for Border")
    tab.type("A message, if you like", "Is it tall?")

    // This pushes the aster out of the first dozen.
    _ = offered(gil, hellebore)
    expect becomes_true(15s, () => shown_ranking(tab)[0] == "Hellebore +4")
    expect tab.count(css("dialog")) == 1 and tab.value("A message, if you like") == "Is it tall?"
  })
}

test "wherever an offer moves in the ranking, the form that's open still asks for it"
    with scenarios, test_tabs {
  set_time_limit(5m)

  // The aster fills two months, none, five, and none of a bed that has no bare month.
  blooms: List<Months> = [border.blooming, aster.months, [], Month.all]
  (was, now) =
    (Bed { ..border, blooming: blooms[each(0..4)] }, Bed { ..border, blooming: blooms[each(0..4)] })
  play(() => {
    (ann, gil) = (joined("ann"), joined("gil"))
    (bed, _, _) = (ann.send(Server.beds.add(was)), offered(gil, hellebore), offered(gil, aster, 3))
    tab = ann.open_tab("/beds/{bed}")
    if tab.count(css("summary")) > 0 { tab.click(css("summary")) }
    tab.click("Ask for Aster for Border")
    tab.type("How many? (3 left)", "2")
    tab.type("A message, if you like", "Is it tall?")

    _ = ann.send(Server.beds.update(bed, Edit.of(was, now)))
    wait(15s)
    tab.click("Send request")
    [request] = gil.send(Server.request_lists.mine(:giver)) else panic("one request was sent")
    expect request.offer.plant == aster and request.wanted == 2
    expect gil.send(Server.messages.thread(request.id)).entries[0].content == :said("Is it tall?")
    expect tab.count(css("dialog")) == 0
  })
}

test "the form closes if its last plant goes, and doesn't come back with the plant"
    with scenarios, test_tabs {
  play(() => {
    (ann, gil) = (joined("ann"), joined("gil"))
    bos = requested(joined("bo"), offered(gil, aster), aster)
    tab = ann.open_tab("/beds/{ann.send(Server.beds.add(border))}")
    tab.click("Ask for Aster for Border")
    gil.send(Server.requests.accept(bos, 1))
    expect becomes_true(15s, () => tab.count(css("dialog")) == 0)

    gil.send(moving(bos, :accepted, :canceled))
    expect becomes_true(15s, () => shown_ranking(tab) == ["Aster +2"])
    expect tab.count(css("dialog")) == 0
  })
}
