import test_tabs { BrowserTab, css, open_tab }
import server/scenarios
import ./account { join_by_form, joined, signed_in }
import ./main { play }
import ./samples { border }

with scenarios

// The months that the strip draws as bare, such as "Jan Feb".
pub fn drawn_bare(tab: BrowserTab) -> Text { tab.texts(css(".year-strip .bare")).join(" ") }

test "a new member describes a bed, which nobody else sees" with test_tabs {
  play(() => {
    tab = open_tab("/")
    join_by_form(tab, "ann")
    expect tab.is_visible("Start with one bed")
    tab.click("Add a bed")
    tab.type("Name", " ")
    for choice in ["Part shade", "Clay", "June", "May", "October"] { tab.click(choice) }
    tab.click("Add this bed")
    expect tab.is_visible("Enter a name of up to 60 characters.")

    tab.type("Name", "Front border")
    tab.click("Add this bed")
    expect tab.is_visible("Part shade · Clay")
    expect drawn_bare(tab) == "Jan Feb Mar Apr Jul Aug Sep Nov Dec"
    expect tab.count(css(".in-flower .flower")) == 9 and tab.count(css(".bare .flower")) == 0
    expect tab.texts(css(".year-strip [aria-current]")) == ["Mar"]

    tab.click("My beds")
    expect tab.texts(css(".year-summary p"))
      == ["3 of 12 months in flower", "Bare in Jul–Sep, Nov–Apr"]
    expect joined("bo").send(Server.beds.mine()).is_empty()
  })
}

test "the summary reads well, however many months are bare" with test_tabs {
  play(() => {
    ann = joined("ann")
    for count in [0, 1, 11, 12] {
      _ = ann.send(Server.beds.add(Bed { ..border, blooming: Month.all[..count] }))
    }

    expect ann.open_tab("/").texts(css(".year-summary .muted"))
      == ["Bare all year", "Bare in Feb–Dec", "Bare in Dec", "No bare months!"]
  })
}

test "editing a bed redraws its strip, and it can be deleted" with test_tabs {
  play(() => {
    ann = joined("ann")
    tab = ann.open_tab("/beds/{ann.send(Server.beds.add(border))}")
    tab.click("Edit bed")
    for choice in ["May", "December", "Save"] { tab.click(choice) }
    expect drawn_bare(tab) == "Jan Feb Mar Apr May Sep Oct Nov"

    tab.click("Delete")
    tab.click("Delete it")
    expect tab.is_visible("Start with one bed")
  })
}

test "a screen that's out of date can't overwrite or delete a bed" {
  play(() => {
    ann = joined("ann")
    id = ann.send(Server.beds.add(border))
    _ = ann.send(Server.beds.update(id, Edit.of(border, Bed { ..border, soil: :sand })))
    renaming = Server.beds.update(id, Edit.of(border, Bed { ..border, name: "Verge" }))
    expect ann.send(renaming) fails e and e.code == "changed_elsewhere"
    expect ann.send(Server.beds.delete(id, Seen.of(border))) fails e
      and e.code == "changed_elsewhere"
  })
}

test "not even an admin can open, edit or delete a member's bed" {
  play(() => {
    (id, admin) = (joined("ann").send(Server.beds.add(border)), signed_in("admin"))
    expect admin.send(Server.beds.one(id)) fails e and e.kind is :not_found
    expect admin.send(Server.beds.update(id, Edit.of(border, border))) fails e
      and e.kind is :not_found
    expect admin.send(Server.beds.delete(id, Seen.of(border))) fails e and e.kind is :not_found
  })
}
