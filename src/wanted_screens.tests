import test_tabs { BrowserTab, css }
import server/scenarios
import ../share/months { Month }
import ./account { joined }
import ./beds
import ./main { play }
import ./requests
import ./samples {
  asking, autumn_aster, back_door, christmas_rose, mahonia, offered, posted, winter_heath,
}
import ./wanted { board_of }

with scenarios, test_tabs

fn ticked(tab: BrowserTab) -> Text {
  months.describe(Month.all.filter(month => tab.is_checked(month.title)))
}

fn drawn_on_notice(tab: BrowserTab) -> Text { tab.texts(css(".bed-notice .bright")).join(" ") }

test "a notice starts with the months that no offer fills, and its poster changes it and takes it down" {
  play(() => {
    (ann, gil) = (joined("ann"), joined("gil"))

    // Only the aster is in her ranking.
    _ = (offered(gil, autumn_aster), offered(gil, winter_heath), offered(ann, mahonia))
    tab = ann.open_tab("/beds/{ann.send(Server.beds.add(back_door))}")
    tab.click("Post a wanted notice")
    expect ticked(tab) == "Nov–Feb"
    expect tab.has_text(
      css("dialog"),
      "Every member will see your name, this bed's light and soil (Part shade · Clay)",
    )
    tab.click("February")
    tab.type("A note, if you like", "Can collect on Sundays")
    tab.click("Post it")
    expect drawn_on_notice(tab) == "Jan Nov Dec" and tab.is_visible("Can collect on Sundays")
    expect not tab.is_visible("Post a wanted notice")

    tab.click("Change your notice")
    expect ticked(tab) == "Nov–Jan" and tab.value("A note, if you like") == "Can collect on Sundays"
    tab.type("A note, if you like", "x".repeat(201))
    for label in ["October", "Save"] { tab.click(label) }
    expect tab.is_visible("Keep it to 200 characters.")
    tab.type("A note, if you like", "Or Mondays")
    tab.click("Save")
    expect drawn_on_notice(tab) == "Jan Oct Nov Dec" and tab.is_visible("Or Mondays")

    for label in ["Take down your notice for Oct–Jan", "Take it down"] { tab.click(label) }
    expect tab.is_visible("Post a wanted notice") and board_of(gil).is_empty()
  })
}

test "a form starts with nothing ticked if offers fill every month, and needs one" {
  play(() => {
    (ann, gil) = (joined("ann"), joined("gil"))
    _ = (offered(gil, autumn_aster), offered(gil, mahonia))
    tab = ann.open_tab("/beds/{ann.send(Server.beds.add(back_door))}")
    tab.click("Post a wanted notice")
    expect ticked(tab) == ""
    tab.click("Post it")
    expect tab.is_visible("Choose at least one month.")
    for label in ["October", "Post it"] { tab.click(label) }
    expect board_of(gil) == ["ann: Oct"]
  })
}

test "a form that was open when a plant was accepted can't put its months back" {
  is_ticked_first = each(true, false)
  play(() => {
    (ann, gil) = (joined("ann"), joined("gil"))
    (bed_id, _) = posted(ann)
    id = ann.send(asking(bed_id, offered(gil, christmas_rose), christmas_rose))
    tab = ann.open_tab("/beds/{bed_id}")
    tab.click("Change your notice")
    if is_ticked_first { tab.click("February") }
    gil.send(Server.requests.accept(id, 1))
    expect scenarios.becomes_true(10s, () => drawn_on_notice(tab) == "Nov")
    if not is_ticked_first { tab.click("February") }
    expect ticked(tab) == "Nov–Feb"
    tab.click("Save")
    expect tab.is_visible("December isn't bare in this bed.") and board_of(gil) == ["ann: Nov"]

    for label in ["December", "January", "February", "October", "Save"] { tab.click(label) }
    expect board_of(gil) == ["ann: Oct–Nov"]
  })
}

fn warnings_after(tab: BrowserTab, labels: [Str]) -> List<Text> {
  for label in labels { tab.click(label) }
  tab.texts(css(".alert.warning"))
}

test "a bed's form warns of what saving would do to its notice" {
  play(() => {
    ann = joined("ann")
    tab = ann.open_tab("/beds/{posted(ann).0}")
    tab.click("Edit bed")
    expect tab.has_text(
      css("dialog"),
      "Your wanted notice comes down if you change the light or the soil",
    )
    expect warnings_after(tab, ["October"]).is_empty()
    expect warnings_after(tab, ["November"]) == ["Saving takes Nov off your wanted notice."]
    expect warnings_after(tab, ["December", "January"])
      == ["Your wanted notice would have no months left, so saving takes it down."]

    moved = "Saving a new light or soil takes your wanted notice down."
    expect warnings_after(tab, ["January", "Shade"]) == [moved]
    expect warnings_after(tab, ["Part shade", "Loam"]) == [moved]
    tab.click("Save")
    expect tab.is_visible("Post a wanted notice")
    tab.click("Edit bed")
    tab.click("Sand")
    expect not tab.has_text(css("dialog"), "wanted notice")
  })
}
