import random
import test_tabs { css }
import server/scenarios
import ./account { joined }
import ./lab { desk_of, leaves }
import ./main { play }
import ./names { disguised }
import ./studies

test "the helper lists specimens by name or as a series, and removes one"
    with scenarios, test_tabs {
  play(() => {
    hal = joined("hal")
    tab = hal.open_tab("/studies/{hal.send(Server.studies.create(leaves()))}")
    tab.type("Names, one on each line", " Torn \n\nSpotted\n")
    tab.click("Add specimens")
    tab.type("Or number them as", "Leaf")
    tab.type("From 1 to", "3")
    tab.click("Add series")
    tab.click("Remove Leaf 2")
    expect tab.texts(css(".specimens li > span")) == ["Torn", "Spotted", "Leaf 1", "Leaf 3"]
    expect tab.texts(css("h2 .badge"))[0] == "4"

    tab.type("Names, one on each line", "Curled\ntorn")
    tab.click("Add specimens")
    expect tab.is_visible("“torn” would be listed twice. Give each specimen its own name.")
    expect tab.count(css(".specimens li")) == 4
  })
}

test "a long name is refused, and so is a specimen over the limit" with scenarios {
  play(() => {
    hal = joined("hal")
    id = hal.send(Server.studies.create(leaves()))
    expect hal.send(Server.specimens.add(id, "x".repeat(41))) fails e
      and e.message.contains("40 characters")
    hal.send(Server.specimens.add(id, List.filled_by(100, i => "Leaf {i}").join("\n")))
    expect hal.send(Server.specimens.add(id, "One more")) fails e
      and e.message.contains("up to 100")
    expect desk_of(hal, id).standing.specimens.size == 100
  })
}

test "a name that differs from another only in its spacing is refused" with scenarios {
  play(() => {
    hal = joined("hal")
    id = hal.send(Server.studies.create(leaves()))
    expect hal.send(Server.specimens.add(id, "Leaf 1\nLeaf  1")) fails e
      and e.message.contains("listed twice")
  })
}

test "a specimen is refused just if its name reads the same as a listed one" (seed: u32) {
  var rng = random.new(seed)
  listed = [new_name(disguised(["Rosé", "1", "1"], edit rng), [])]
  expect new_name(disguised(["Rosé", "1", "1"], edit rng), listed) fails _
  expect new_name(disguised(["Rosé", "11"], edit rng), listed) succeeds
  expect new_name(disguised(["Rose", "1", "1"], edit rng), listed) succeeds
}
