import tasks
import test_tabs { css }
import server/scenarios
import ./account { joined }
import ./lab {
  close, desk_of, draw_next, leaves, new_lab, next_turn, open_labeled, open_next_session,
}
import ./main { play }
import ./readings
import ./team

test "a new study is listed first, and only for its helper" with scenarios, test_tabs {
  play(() => {
    hal = joined("hal")
    _ = hal.send(Server.studies.create(leaves()))
    tab = hal.open_tab("/")
    tab.click("Start a study")
    tab.type("Title", "Snails")
    tab.type("What's measured", "Shell width")
    tab.type("Unit", " ")
    tab.click("Create study")
    expect tab.is_visible("Enter a unit of up to 12 characters.")
    tab.type("Unit", "cm")
    tab.click("Create study")

    tab.visit("/")
    expect tab.texts(css(".study h2")) == ["Snails", "Oak leaves"]
    expect tab.is_visible("Shell width, in cm")
    expect joined("mal").open_tab("/").has_text(css(".empty"), "You aren't in a study yet.")
  })
}

test "once measuring has begun, the title can change but the unit can't" with scenarios, test_tabs {
  play(() => {
    lab = new_lab()
    open_next_session(lab)
    tab = lab.hal.open_tab("/studies/{lab.id}")
    tab.click("Edit details")
    expect not tab.is_visible("Delete the study")
    expect lab.hal.send(Server.studies.delete(lab.id)) fails e and e.message.contains("not deleted")

    tab.type("Title", "Elm leaves")
    tab.type("Unit", "cm")
    tab.click("Save")
    expect tab.is_visible("The unit can't change once measuring has begun.")
    tab.type("Unit", "mm")
    tab.click("Save")
    expect tab.texts(css("h1")) == ["Elm leaves"]
  })
}

test "what's measured can be reworded until the first session opens, and the form says so"
    with scenarios, test_tabs {
  play(() => {
    lab = new_lab()
    draw_next(lab)
    wider = Details { ..leaves(), quantity: "Blade width" }
    expect lab.hal.send(Server.studies.update(lab.id, Edit.of(leaves(), wider))) == wider
    expect lab.hal.send(Server.studies.update(lab.id, Edit.of(wider, leaves()))) == leaves()

    tab = lab.hal.open_tab("/studies/{lab.id}/edit")
    open_labeled(lab)
    tab.type("Title", "Elm leaves")
    tab.type("What's measured", "Blade width")
    tab.type("Method (optional)", "Lay it flat.")
    tab.click("Save")
    expect lab.hal.send(Server.studies.settings(lab.id)).details == leaves()
    expect tab.is_visible("What's measured can't change once measuring has begun.")
    tab.type("What's measured", "Blade length")
    tab.click("Save")
    expect lab.hal.send(Server.studies.settings(lab.id)).details
      == Details { ..leaves(), title: "Elm leaves", method: "Lay it flat." }

    for address in ["/new", "/studies/{lab.id}/edit"] {
      tab.visit(address)
      expect tab.is_visible("What's measured and its unit are fixed once the first session opens.")
    }
  })
}

test "only the helper edits or deletes a study" with scenarios, test_tabs {
  play(() => {
    lab = new_lab()
    change = Edit.of(leaves(), Details { ..leaves(), title: "Mine" })
    expect lab.ann.send(Server.studies.update(lab.id, change)) fails e and e.kind is :forbidden
    expect lab.ann.send(Server.studies.delete(lab.id)) fails e and e.kind is :forbidden

    tab = lab.hal.open_tab("/studies/{lab.id}/edit")
    tab.click("Delete the study")
    tab.click("Delete")
    expect tab.address() == "/" and lab.ann.send(Server.studies.mine()).is_empty()
  })
}

test "the home screen says where each study stands, and whose turn it is"
    with scenarios, test_tabs {
  play(() => {
    lab = new_lab()
    expect lab.ann.open_tab("/").texts(css(".standing")) == ["Getting ready"]
    open_next_session(lab)
    lab.ann.send(Server.readings.record(lab.id, next_turn(lab.ann, lab.id), 5))
    expect lab.ann.open_tab("/").texts(css(".standing")) == ["Your turn: 2 to measure"]
    expect lab.hal.open_tab("/").texts(css(".standing")) == ["Session 1 is open"]
    close(lab)
    expect lab.ann.open_tab("/").texts(css(".standing")) == ["Results are in"]
  })
}

test "an account is the helper of 200 studies at most, whatever it measures in"
    with scenarios, test_tabs {
  set_time_limit(2m)
  play(() => {
    lab = new_lab()
    (hal, ann) = (lab.hal, lab.ann)
    open_next_session(lab)
    close(lab)
    starting = Server.studies.create(leaves())
    unbegun = List.filled_by(199, _ => hal.send(starting))
    expect hal.send(starting) fails e and e.kind is :invalid

    tab = hal.open_tab("/new")
    tab.type("Title", "Snails")
    tab.type("What's measured", "Shell width")
    tab.type("Unit", "cm")
    tab.click("Create study")
    expect tab.screen().contains("You can be the helper of up to 200 studies, open or closed.")
    tab.close()

    _ = hal.send(Server.team.accept(desk_of(ann, ann.send(starting)).invitation))
    hal.send(Server.studies.delete(unbegun[0]))
    replies = tasks.map_index(3, _ => hal.post_call(starting))
    expect replies.count(reply => reply.status() == 200) == 1
    expect replies.count(reply => reply.contains("up to 200 studies")) == 2
    expect hal.send(Server.studies.mine()).size == 201
  })
}
