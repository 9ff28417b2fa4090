import calls { Seen }
import test_tabs { BrowserTab, css, open_tab }
import server/scenarios
import ../share/months { Month }
import ../share/garden { Bed, Plant }
import ../share/wants { Wish }
import ./account { joined, signed_in }
import ./offers
import ./beds
import ./main { play }
import ./requests
import ./samples {
  asking, autumn_aster, back_door, christmas_rose, lenten_rose, mahonia, midwinter, snowdrop,
  offered, posted, winter_heath,
}
import ./wanted { board_of }

with scenarios, test_tabs

fn ticked(tab: BrowserTab) -> Text {
  months.describe(Month.all.filter(month => tab.is_checked(month.title)))
}

fn drawn_on_notice(tab: BrowserTab) -> Text { tab.texts(css(".bed-notice .bright")).join(" ") }

test "a notice starts with the months that no offer fills, and its poster changes it and takes it down" {
  play(() => {
    (ann, gil) = (joined("ann"), joined("gil"))

    // Only the aster is in her ranking.
    _ = (offered(gil, autumn_aster), offered(gil, winter_heath), offered(ann, mahonia))
    tab = ann.open_tab("/beds/{ann.send(Server.beds.add(back_door))}")
    tab.click("Post a wanted notice")
    expect ticked(tab) == "Nov–Feb"
    expect tab.has_text(
      css("dialog"),
      "Every member will see your name, this bed's light and soil (Part shade · Clay)",
    )
    tab.click("February")
    tab.type("A note, if you like", "Can collect on Sundays")
    tab.click("Post it")
    expect drawn_on_notice(tab) == "Jan Nov Dec" and tab.is_visible("Can collect on Sundays")
    expect not tab.is_visible("Post a wanted notice")

    for label in ["Change your notice", "September", "Cancel", "Change your notice"] {
      tab.click(label)
    }

    expect ticked(tab) == "Nov–Jan" and tab.value("A note, if you like") == "Can collect on Sundays"
    tab.type("A note, if you like", "x".repeat(201))
    for label in ["October", "Save"] { tab.click(label) }
    expect tab.is_visible("Keep it to 200 characters.")
    tab.type("A note, if you like", "Or Mondays")
    tab.click("Save")
    expect drawn_on_notice(tab) == "Jan Oct Nov Dec" and tab.is_visible("Or Mondays")

    for label in ["Take down your notice for Oct–Jan", "Take it down"] { tab.click(label) }
    expect tab.is_visible("Post a wanted notice") and board_of(gil).is_empty()
  })
}

test "a form starts with nothing ticked if offers fill every month, and needs one" {
  play(() => {
    (ann, gil) = (joined("ann"), joined("gil"))
    _ = (offered(gil, autumn_aster), offered(gil, mahonia))
    tab = ann.open_tab("/beds/{ann.send(Server.beds.add(back_door))}")
    tab.click("Post a wanted notice")
    expect ticked(tab) == ""
    tab.click("Post it")
    expect tab.is_visible("Choose at least one month.")
    for label in ["October", "Post it"] { tab.click(label) }
    expect board_of(gil) == ["ann: Oct"]
  })
}

test "a form that was open when a plant was accepted can't put its months back" {
  is_ticked_first = each(true, false)
  play(() => {
    (ann, gil) = (joined("ann"), joined("gil"))
    (bed_id, _) = posted(ann)
    id = ann.send(asking(bed_id, offered(gil, christmas_rose), christmas_rose))
    tab = ann.open_tab("/beds/{bed_id}")
    tab.click("Change your notice")
    if is_ticked_first { tab.click("February") }
    gil.send(Server.requests.accept(id, 1))
    expect scenarios.becomes_true(10s, () => drawn_on_notice(tab) == "Nov")
    if not is_ticked_first { tab.click("February") }
    expect ticked(tab) == "Nov–Feb"
    tab.click("Save")
    expect tab.is_visible("December isn't bare in this bed.") and board_of(gil) == ["ann: Nov"]

    for label in ["December", "January", "February", "October", "Save"] { tab.click(label) }
    expect board_of(gil) == ["ann: Oct–Nov"]
  })
}

fn warnings_after(tab: BrowserTab, labels: [Str]) -> List<Text> {
  for label in labels { tab.click(label) }
  tab.texts(css(".alert.warning"))
}

test "a bed's form warns of what saving would do to its notice" {
  play(() => {
    ann = joined("ann")
    tab = ann.open_tab("/beds/{posted(ann).0}")
    tab.click("Edit bed")
    expect tab.has_text(
      css("dialog"),
      "Your wanted notice comes down if you change the light or the soil",
    )
    expect warnings_after(tab, ["October"]).is_empty()
    expect warnings_after(tab, ["November"]) == ["Saving takes Nov off your wanted notice."]
    expect warnings_after(tab, ["December", "January"])
      == ["Your wanted notice would have no months left, so saving takes it down."]

    moved = "Saving a new light or soil takes your wanted notice down."
    expect warnings_after(tab, ["January", "Shade"]) == [moved]
    expect warnings_after(tab, ["Part shade", "Loam"]) == [moved]
    tab.click("Save")
    expect tab.is_visible("Post a wanted notice")
    tab.click("Edit bed")
    tab.click("Sand")
    expect not tab.has_text(css("dialog"), "wanted notice")
  })
}

test "the board shows a notice, and a plant that it suggests fills in an offer" {
  play(() => {
    (ann, bo) = (joined("ann"), joined("bo"))
    tab = bo.open_tab("/")
    tab.click("Wanted")
    expect tab.is_visible("Nothing is wanted just now")

    _ = posted(ann, Wish { ..midwinter, note: "Can collect on Sundays" })
    tab.reload()
    expect tab.texts(css(".notice hgroup > *")) == ["ann", "Part shade · Clay"]
    expect tab.texts(css(".notice .bright")) == ["Jan", "Nov", "Dec"]
    expect tab.attribute(css(".month-bar"), "aria-label") == "Wanted for Nov–Jan"
    expect tab.is_visible("Can collect on Sundays") and not tab.screen().contains("Back door")
    expect tab.count(css(".gap")) == 0 and tab.count(css(".notice button")) == 0
    expect tab.texts(css(".from-guide a")) == ["Mahonia", "Christmas rose", "Winter jasmine"]

    // What was typed in an earlier form doesn't come back over the choice.
    tab.click("Offer Winter jasmine")
    expect tab.value("Plant") == "Winter jasmine"
    tab.type("Plant", "Jasminum")
    for label in ["May", "Wanted", "Offer Mahonia"] { tab.click(label) }
    expect tab.value("Plant") == "Mahonia" and ticked(tab) == "Nov–Feb"
    tab.click("Offer it")
    expect ann.send(Server.offers.available()).map(it => it.plant)
      == [Plant { ..mahonia, color: :yellow, shape: :spike }]

    tab.click("Offer a plant")
    expect tab.value("Plant") == "" and ticked(tab) == ""
  })
}

test "a notice may suggest nothing, and a visitor is refused the board" {
  play(() => {
    ann = joined("ann")
    _ = posted(ann, Wish { months: [:october] }, Bed { ..back_door, light: :shade })
    tab = ann.open_tab("/wanted")
    expect tab.count(css(".notice")) == 1 and tab.count(css(".from-guide")) == 0

    visitor = open_tab("/wanted", browser: "another")
    expect visitor.is_visible("Sign in") and visitor.count(css(".notice")) == 0
  })
}

test "a notice shows each viewer which of their own offers match, and for how many months" {
  play(() => {
    (ann, bo, gil) = (joined("ann"), joined("bo"), joined("gil"))
    _ = posted(ann)
    for plant in [lenten_rose, winter_heath, snowdrop, mahonia] { _ = offered(bo, plant) }
    _ = offered(ann, mahonia)
    gil.send(Server.offers.withdraw(offered(gil, mahonia), Seen.of(mahonia)))
    roses = offered(gil, christmas_rose)
    gil.send(
      Server.requests.accept(
        bo.send(asking(bo.send(Server.beds.add(back_door)), roses, christmas_rose)),
        1,
      )
    )

    expect bo.open_tab("/wanted").texts(css(".own-matches li"))
      == ["Your Mahonia matches for 3 months", "Your Snowdrop matches for 1 month"]
    for viewer in [ann, gil] {
      tab = viewer.open_tab("/wanted")
      expect tab.count(css(".notice")) == 1 and tab.count(css(".own-matches li")) == 0
    }
  })
}

test "a notice shows the best five of many matches, and then the rest" {
  play(() => {
    (ann, bo) = (joined("ann"), joined("bo"))
    _ = (posted(ann), offered(bo, snowdrop), List.filled_by(5, _ => offered(bo, mahonia)))
    (tab, best) = (bo.open_tab("/wanted"), List<Text>.filled(5, "Mahonia"))
    expect tab.texts(css(".own-matches a")) == best
    tab.click("Show all 6")
    expect tab.texts(css(".own-matches a")) == best + ["Snowdrop"]
  })
}

test "the board has the newest first, 50 at a time, and staff can take one down" {
  play(() => {
    for (name, count) in [("ann", 20), ("bo", 20), ("gil", 11)] {
      poster = joined(name)
      for _ in 0..count { _ = posted(poster) }
    }

    _ = posted(joined("cy"))
    tab = signed_in("admin").open_tab("/wanted")
    expect tab.texts(css(".notice h2"))[..2] == ["cy", "gil"] and tab.count(css(".notice")) == 50
    tab.click("Show more")
    expect tab.count(css(".notice")) == 52 and not tab.is_visible("Show more")

    for label in ["Take down cy's notice for Nov–Jan", "Take it down"] { tab.click(label) }
    expect tab.count(css(".notice")) == 51 and tab.texts(css(".notice h2"))[0] == "gil"
  })
}
