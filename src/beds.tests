import test_tabs { css, open_tab }
import server/scenarios
import ./account { join_by_form, joined }
import ./main { play }

with scenarios

test "a new member describes a bed, which nobody else sees" with test_tabs {
  play(() => {
    tab = open_tab("/")
    join_by_form(tab, "ann")
    expect tab.is_visible("Start with one bed")
    tab.click("Add a bed")
    tab.type("Name", " ")
    for choice in ["Part shade", "Clay", "June", "May", "October"] { tab.click(choice) }
    tab.click("Add this bed")
    expect tab.is_visible("Enter a name of up to 60 characters.")

    tab.type("Name", "Front border")
    tab.click("Add this bed")
    expect tab.texts(css(".bed-cards p")) == ["Part shade · Clay", "May–Jun, Oct"]
    expect joined("bo").send(Server.beds.mine()).is_empty()
  })
}
