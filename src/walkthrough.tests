// Follows README.md's study from start to end, pressing only what it says to.
import test_tabs { BrowserTab, css, open_tab }
import server/scenarios { wait }
import ./account { join_by_form }
import ./main { play }
import ./report/page { advice, headline, range }

fn signed_up(name: Str) -> BrowserTab {
  tab = open_tab("/", browser: name)
  join_by_form(tab, name)
  tab
}

// Hal reads the key, and opens the session. Each measurer then types a reading for each leaf.
fn run_session(hal: BrowserTab, number: Int, rounds: [(BrowserTab, List<Text>)]) {
  hal.click("Show the key")
  key = hal.texts(css("td .code"))
  hal.click("Open session {number}")
  for (measurer, readings) in rounds {
    for _ in readings {
      wait(2s)
      leaf = key.find(measurer.texts(css("#current-code"))[0]) else panic("it isn't in the key")
      measurer.type("Blade length (mm)", readings[leaf])
      measurer.click("Seal this reading")
    }
  }

  wait(2s)
}

test "README.md's study runs as it's shown, and gives the report that it quotes"
    with scenarios, test_tabs {
  play(() => {
    (hal, ann, bo) = (signed_up("hal"), signed_up("ann"), signed_up("bo"))
    hal.click("Start a study")
    hal.type("Title", "Oak leaves")
    hal.type("What's measured", "Blade length")
    hal.type("Unit", "mm")
    hal.click("Create study")
    hal.type("Names, one on each line", "Torn\nSpotted\nCurled")
    hal.click("Add specimens")
    for measurer in [ann, bo] {
      measurer.type("Invitation", hal.texts(css(".spelled"))[0])
      measurer.click("Join a study")
    }

    wait(2s)
    hal.click("Draw codes for session 1")
    run_session(hal, 1, [(ann, ["61.4", "54.8", "58.2"]), (bo, ["62.7", "55.8", "60.0"])])
    hal.click("Next session")
    hal.click("End it and draw codes")
    run_session(hal, 2, [(ann, ["56.9", "51.4", "53.6"]), (bo, ["58.6", "51.9", "56.2"])])
    hal.click("Close the study")
    hal.click("Close and decode")

    wait(2s)
    for tab in [hal, ann, bo] {
      expect headline(tab) == "11.5%" and tab.has_text(css(".verdict"), "Good: ")
      expect range(tab).starts_with("90% range: 0.7% to 53.1%.")
      expect tab.has_text(css(".drift"), "highest and lowest session is 4.05 mm")
      expect advice(tab) == ["1.55 mm", "3.19 mm", "Average 2 people's readings."]
    }
  })
}
