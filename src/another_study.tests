// Starting another study like one that's there.
import calls { Edit }
import tasks
import test_tabs { BrowserTab, css }
import server/scenarios { TestClient, becomes_true, kill, start, wait }
import ./account { joined, signed_in }
import ./lab {
  Lab, ask_to_join, close, desk_of, draw_next, lab_with, leaves, measure, new_lab, next_turn,
  open_next_session, results_of, sheet_of,
}
import ./main { play }
import ./readings
import ./report/page { leave_out_only, report_of }
import ./specimens
import ./studies
import ./study { Details }
import ./study_page
import ./team

const three: List<Text> = ["Torn", "Spotted", "Curled"]

fn another(person: TestClient, id: Str) -> Text {
  person.send(Server.studies.create_like(id, leaves()))
}

fn specimens_of(helper: TestClient, id: Str) -> List<Text> {
  desk_of(helper, id).standing.specimens
}

fn study_ids(person: TestClient) -> List<Text> {
  person.send(Server.studies.mine()).map(study => study.id)
}

type Reached = listing | labeling | measuring | relabeling | closed

// Once measuring has begun, Ann has readings and Cy has asked to join.
fn lab_at(reached: Reached) -> Lab {
  lab = new_lab()
  if reached is :measuring | :relabeling | :closed {
    open_next_session(lab)
    measure(lab, lab.ann, [1, 2, 3])
    _ = ask_to_join(lab, joined("cy"))
  }

  if reached is :labeling | :relabeling { draw_next(lab) }
  if reached is :closed { close(lab) }
  lab
}

test "only the specimens are carried over, and for a measurer only once the study is closed"
    with scenarios {
  play(() => {
    reached = each(Reached.listing, :labeling, :measuring, :relabeling, :closed)
    lab = lab_at(reached)
    as_it_was = lab.hal.send(Server.study_page.open(lab.id))
    (hals, anns) = (another(lab.hal, lab.id), another(lab.ann, lab.id))
    kill()
    start([])

    expect specimens_of(lab.hal, hals) == three
    expect specimens_of(lab.ann, anns) == if reached is :closed { three } else { [] }
    for desk in [desk_of(lab.hal, hals), desk_of(lab.ann, anns)] {
      expect desk.standing.stage is :listing and desk.session_number == 0
      expect desk.measurers.is_empty() and desk.waiting.is_empty() and desk.key_rows.is_empty()
    }

    expect lab.hal.send(Server.study_page.open(lab.id)) == as_it_was
    expect study_ids(lab.hal) == [hals, lab.id] and study_ids(lab.ann) == [anns, lab.id]
    expect study_ids(lab.bo) == [lab.id]
  })
}

test "a stranger, an admin or someone who only asked to join can't start another" with scenarios {
  play(() => {
    (lab, cy) = (new_lab(), joined("cy"))
    open_next_session(lab)
    _ = ask_to_join(lab, cy)
    if each(false, true) { close(lab) }
    for outsider in [cy, joined("mal"), signed_in("admin")] {
      expect another(outsider, lab.id) fails e and e.kind is :not_found
      expect outsider.send(Server.studies.template(lab.id)) is none
      expect study_ids(outsider).is_empty()
    }
  })
}

test "measuring and closing the new study changes nothing in the old one" with scenarios {
  play(() => {
    lab = lab_at(:measuring)
    as_it_was = desk_of(lab.hal, lab.id)
    second = Lab { ..lab, id: another(lab.hal, lab.id) }
    _ = lab.ann.send(Server.team.accept(desk_of(lab.hal, second.id).invitation))
    open_next_session(second)
    measure(second, lab.ann, [7, none, 9])
    close(second)
    expect desk_of(lab.hal, lab.id) == as_it_was

    close(lab)
    expect results_of(lab.ann, second.id).slots.map(slot => slot.reading) == [7, none, 9]
    expect results_of(lab.ann, lab.id).slots.filter_map(slot => slot.reading) == [1, 2, 3]
  })
}

test "if the old study changes or goes at the same time, the new one is whole or isn't started"
    with scenarios {
  play(() => {
    lab = new_lab()
    replies = simulate(only: [], () => tasks.map_index(3, i => match i {
      0 => lab.hal.post_call(Server.studies.create_like(lab.id, leaves()))
      1 => lab.hal.post_call(Server.specimens.add(lab.id, "Pale\nLarge"))
      else => lab.hal.post_call(Server.studies.delete(lab.id))
    }))

    lists = study_ids(lab.hal).map(id => specimens_of(lab.hal, id))
    if replies[0].status() == 200 {
      expect lists == [three] or lists == [three + ["Pale", "Large"]]
    } else {
      expect replies[0].status() == 404 and lists.is_empty()
    }
  })
}

// ## Through the page

const button = "Start another like this"

fn open_form(person: TestClient, id: Str) -> BrowserTab {
  tab = person.open_tab("/studies/{id}")
  tab.click(button)
  tab
}

fn fields(tab: BrowserTab) -> List<Text> {
  ["Title", "What's measured", "Unit", "Method (optional)"].map(label => tab.value(label))
}

const oak_fields: List<Text> = ["Oak leaves", "Blade length", "mm", "Tip to stalk."]

// Returns the new study's id.
fn create(tab: BrowserTab) -> Text {
  tab.click("Create study")
  expect tab.is_visible("Edit details")
  tab.address().strip_prefix("/studies/") else panic("that isn't a study's address")
}

fn listed(tab: BrowserTab) -> List<Text> { tab.texts(css(".specimens span")) }

test "a measurer tightens a closed study's method, and its helper measures this time"
    with scenarios, test_tabs {
  play(() => {
    lab = new_lab()
    open_next_session(lab)
    old_invitation = desk_of(lab.hal, lab.id).invitation
    close(lab)

    tab = open_form(lab.ann, lab.id)
    expect fields(tab) == oak_fields and tab.is_visible("3 specimens will be carried over.")
    tab.type("Method (optional)", "Tip to stalk, pressed flat.")
    expect study_ids(lab.ann) == [lab.id]
    id = create(tab)
    expect listed(tab) == three and tab.is_visible("Blade length, in mm · Helper: ann")
    expect tab.texts(css(".method")) == ["Tip to stalk, pressed flat."]
    desk = desk_of(lab.ann, id)
    expect desk.measurers.is_empty() and desk.key_rows.is_empty()
    expect desk.invitation != old_invitation
    for other in [lab.hal, lab.bo] { expect other.open_tab("/").count(css(".study")) == 1 }

    expect lab.hal.send(Server.team.accept(desk.invitation)) == id
    expect desk_of(lab.ann, id).measurers.map(it => it.name) == ["hal"]
    tab.visit("/studies/{lab.id}")
    expect tab.texts(css(".method")) == ["Tip to stalk."]
  })
}

test "the helper starts on the leaves' width, while their length is still being measured"
    with scenarios, test_tabs {
  play(() => {
    lab = new_lab()
    open_next_session(lab)
    bench = lab.ann.open_tab("/studies/{lab.id}")
    for _ in 0..2 {
      lab.ann.send(Server.readings.record(lab.id, next_turn(lab.ann, lab.id), 5))
    }

    (as_it_was, third) = (desk_of(lab.hal, lab.id), sheet_of(lab.ann, lab.id).turns[2].code)

    tab = open_form(lab.hal, lab.id)
    tab.type("What's measured", "Blade width")
    _ = create(tab)
    tab.click("Remove Curled")
    tab.type("Names, one on each line", "Pale")
    tab.click("Add specimens")
    expect listed(tab) == ["Torn", "Spotted", "Pale"]
    expect tab.is_visible("Blade width, in mm · Helper: hal")

    expect desk_of(lab.hal, lab.id) == as_it_was
    expect becomes_true(2s, () => bench.texts(css("#current-code")) == [third])
    bench.type("Blade length (mm)", "6")
    bench.click("Seal this reading")
    expect bench.is_visible("3 of 3 measured")
  })
}

test "a measurer is told why an open study's specimens won't be carried over, until it closes"
    with scenarios, test_tabs {
  play(() => {
    lab = new_lab()
    open_next_session(lab)
    (tab, patient) = (open_form(lab.ann, lab.id), open_form(lab.bo, lab.id))
    expect fields(tab) == oak_fields
    expect tab.has_text(css("form"), "No specimens will be carried over, since only the helper")
    _ = create(tab)
    expect listed(tab).is_empty() and tab.is_visible("Blade length, in mm · Helper: ann")

    close(lab)
    expect becomes_true(2s, () => patient.is_visible("3 specimens will be carried over."))
    wait(1s)
    _ = create(patient)
    expect listed(patient) == three
  })
}

test "the specimens are carried over as they stand at the end, and outlast the old study"
    with scenarios, test_tabs {
  play(() => {
    lab = new_lab()
    tab = open_form(lab.hal, lab.id)
    lab.hal.send(Server.specimens.add(lab.id, "Pale"))
    _ = lab.hal.send(Server.studies.update(lab.id, Edit.of(leaves(), Details {
      ..leaves(),
      unit: "cm",
    })))

    expect becomes_true(2s, () => tab.is_visible("4 specimens will be carried over."))
    expect fields(tab) == oak_fields
    id = create(tab)
    expect listed(tab) == three + ["Pale"]

    as_it_was = lab.hal.send(Server.study_page.open(id))
    lab.hal.send(Server.specimens.remove(lab.id, "Torn"))
    lab.hal.send(Server.studies.delete(lab.id))
    expect lab.hal.send(Server.study_page.open(id)) == as_it_was
  })
}

test "if the old study goes, or the person is removed from it, the form stays and is refused"
    with scenarios, test_tabs {
  play(() => {
    lab = new_lab()
    (is_deleted, has_typed) = (each(true, false), each(true, false))
    person = if is_deleted { lab.hal } else { lab.ann }
    tab = open_form(person, lab.id)
    if has_typed { tab.type("Title", "Elm leaves") }
    typed = fields(tab)
    if is_deleted {
      lab.hal.send(Server.studies.delete(lab.id))
    } else {
      lab.hal.send(Server.team.remove(lab.id, desk_of(lab.hal, lab.id).measurers[0].id))
    }

    expect becomes_true(2s, () => not tab.has_text(css("form"), "will be carried over"))
    wait(1s)
    tab.click("Create study")
    expect tab.has_text(css("form"), "That study doesn't exist, or you aren't in it.")
    expect fields(tab) == typed and study_ids(person).is_empty()
  })
}

test "canceling or blanking the title starts nothing, and leaves the home screen's form blank"
    with scenarios, test_tabs {
  play(() => {
    lab = new_lab()
    tab = open_form(lab.hal, lab.id)
    tab.type("Title", "Elm leaves")
    tab.click("Cancel")
    expect tab.address() == "/studies/{lab.id}" and listed(tab) == three

    tab.click(button)
    expect fields(tab) == oak_fields and not tab.screen().contains("Elm")
    for blank in ["", " "] {
      tab.type("Title", blank)
      tab.click("Create study")
      expect study_ids(lab.hal) == [lab.id]
    }

    expect tab.is_visible("Enter a title of up to 80 characters.")
    tab.click("Blind Repeat")
    tab.click("Start a study")
    expect fields(tab) == ["", "", "", ""] and not tab.screen().contains("carried over")
    tab.type("Title", "Snails")
    tab.type("What's measured", "Shell width")
    tab.type("Unit", "cm")
    expect specimens_of(lab.hal, create(tab)).is_empty()

    // This form wasn't reached from its study.
    tab.visit("/studies/{lab.id}/another")
    tab.click("Cancel")
    expect tab.address() == "/studies/{lab.id}"
  })
}

test "no specimens, one or a hundred are carried over in their order" with scenarios, test_tabs {
  play(() => {
    hal = joined("hal")
    (count, said) = each((0, "0 specimens"), (1, "1 specimen"), (100, "100 specimens"))
    names = List.filled_by(count, i => "Leaf {i * 37 % 100}")
    id = hal.send(Server.studies.create(leaves()))
    hal.send(Server.specimens.add(id, names.join("\n")))
    tab = open_form(hal, id)
    expect tab.is_visible("{said} will be carried over.")
    expect create(tab) != id and listed(tab) == names
  })
}

test "another study counts toward the 200, and the form gives the usual refusal"
    with scenarios, test_tabs {
  set_time_limit(2m)
  play(() => {
    lab = new_lab()
    for _ in 0..198 { _ = another(lab.hal, lab.id) }
    starting = Server.studies.create_like(lab.id, leaves())
    replies = tasks.map_index(3, _ => lab.hal.post_call(starting))
    expect replies.count(reply => reply.status() == 200) == 1

    tab = open_form(lab.hal, lab.id)
    tab.click("Create study")
    expect tab.has_text(css("form"), "You can be the helper of up to 200 studies, open or closed.")
    expect study_ids(lab.hal).size == 200
    _ = another(lab.ann, lab.id)  // The limit is her own, and not the old helper's.
  })
}

test "canceling keeps the old report's choices, and starting another leaves its readings as they were"
    with scenarios, test_tabs {
  play(() => {
    lab = lab_with([
      ([61.4, 54.8, 58.2], [62.7, 55.8, 60.0]),
      ([56.9, 51.4, 53.6], [586, 51.9, 56.2]),
    ])
    tab = report_of(lab)
    leave_out_only(tab, "bo's 586.0 mm")
    (report, rows) = (tab.address(), tab.texts(css("#records tbody tr")))
    tab.click("Download CSV")
    file = tab.downloads()[0]

    tab.click(button)
    tab.click("Cancel")
    expect tab.address() == report
    tab.click(button)
    _ = create(tab)

    tab.visit(report)
    expect tab.texts(css("#records tbody tr")) == rows
    tab.click("Download CSV")
    expect tab.downloads().last() == file and file.text().contains("Left out")
  })
}

test "a lost reply starts only one study" with scenarios, test_tabs {
  play(() => {
    lab = new_lab()
    tab = open_form(lab.hal, lab.id)
    tab.set_network(:lost_reply(1))
    tab.click("Create study")
    expect becomes_true(1m, () => listed(tab) == three)
    expect study_ids(lab.hal).size == 2
  })
}

test "there's no button or form for someone who is waiting, and no button on the example"
    with scenarios, test_tabs {
  play(() => {
    (lab, cy) = (new_lab(), joined("cy"))
    open_next_session(lab)
    _ = ask_to_join(lab, cy)
    tab = cy.open_tab("/studies/{lab.id}")
    expect tab.is_visible("You're waiting for hal to let you in") and not tab.is_visible(button)
    tab.visit("/studies/{lab.id}/another")
    expect tab.texts(css("h1")) == ["That study doesn't exist, or you aren't in it."]
    expect tab.count(css("form")) == 0
    tab.visit("/example")
    expect tab.is_visible("Start your own") and not tab.is_visible(button)
  })
}

test "the button and its form fit a phone, and the button isn't printed" with scenarios, test_tabs {
  set_time_limit(120s)
  play(() => {
    lab = new_lab()
    tab = lab.hal.open_tab("/studies/{lab.id}")
    tab.resize(320, 640)
    expect tab.is_visible(button) and not tab.overflows_horizontally(css("html"))
    tab.set_printing(true)
    expect not tab.is_visible(button)
    tab.set_printing(false)
    tab.click(button)
    expect fields(tab) == oak_fields and not tab.overflows_horizontally(css("html"))
  })
}
