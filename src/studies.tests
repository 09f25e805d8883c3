import test_tabs { css }
import server/scenarios
import ./account { joined }
import ./main { play }

pub fn leaves() -> Details {
  Details { title: "Oak leaves", quantity: "Blade length", unit: "mm", method: "Tip to stalk." }
}

test "a new study is listed first, and only for its helper" with scenarios, test_tabs {
  play(() => {
    hal = joined("hal")
    _ = hal.send(Server.studies.create(leaves()))
    tab = hal.open_tab("/")
    tab.click("Start a study")
    tab.type("Title", "Snails")
    tab.type("What's measured", "Shell width")
    tab.type("Unit", " ")
    tab.click("Create study")
    expect tab.is_visible("Enter a unit of up to 12 characters.")
    tab.type("Unit", "cm")
    tab.click("Create study")

    tab.visit("/")
    expect tab.texts(css(".study h2")) == ["Snails", "Oak leaves"]
    expect tab.is_visible("Shell width, in cm")
    expect joined("mal").open_tab("/").has_text(css(".empty"), "You aren't in a study yet.")
  })
}
