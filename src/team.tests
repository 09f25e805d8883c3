import calls { Seen }
import random
import tasks
import test_tabs { css, open_tab }
import server/scenarios { TestClient, becomes_true, wait }
import ./account { join_by_form, joined, joined_as }
import ./main { play }
import ./results { close }
import ./sessions { open_next_session }
import ./sheet { Turn }
import ./specimens { disguised }
import ./studies { leaves }
import ./study_page { desk_of, results_of }
import ./readings

pub data Lab { id: Text, hal: TestClient, ann: TestClient, bo: TestClient }

// Hal is the helper of a study of three leaves, which Ann and Bo have joined.
pub fn new_lab() -> Lab {
  (hal, ann, bo) = (joined("hal"), joined("ann"), joined("bo"))
  id = hal.send(Server.studies.create(leaves()))
  hal.send(Server.specimens.add(id, "Torn\nSpotted\nCurled"))
  invitation = desk_of(hal, id).invitation
  _ = ann.send(Server.team.accept(invitation))
  _ = bo.send(Server.team.accept(invitation))
  Lab { id, hal, ann, bo }
}

test "a newcomer follows the link, makes an account and joins" with scenarios, test_tabs {
  play(() => {
    lab = new_lab()
    helper = lab.hal.open_tab("/studies/{lab.id}")
    helper.click("Copy link")
    link = "/join/{desk_of(lab.hal, lab.id).invitation}"
    expect helper.copied()?.ends_with(link) == true

    cy = open_tab(link, browser: "phone")
    join_by_form(cy, "cy")
    expect cy.is_visible("hal invites you to measure: Blade length, in mm.")
    cy.click("Join as a measurer")
    expect cy.address() == "/studies/{lab.id}"
    expect becomes_true(2s, () => helper.texts(css(".team b")) == ["ann", "bo", "cy"])
  })
}

test "an invitation can be typed as it's shown" with scenarios, test_tabs {
  play(() => {
    lab = new_lab()
    shown = lab.hal.open_tab("/studies/{lab.id}").texts(css(".spelled"))
    cy = joined("cy").open_tab("/")
    cy.type("Invitation", "nonsense")
    cy.click("Join a study")
    expect cy.is_visible("That invitation isn't valid. Ask the helper for the current one.")
    cy.type("Invitation", shown[0].lower_ascii())
    cy.click("Join a study")
    expect cy.address() == "/studies/{lab.id}"
  })
}

test "someone who is removed can't see the study, or come back" with scenarios, test_tabs {
  play(() => {
    Lab { id, hal, bo, .. } = new_lab()
    (invitation, tab) = (desk_of(hal, id).invitation, hal.open_tab("/studies/{id}"))
    tab.click("Remove bo")
    tab.click("Remove")
    expect tab.texts(css(".team b")) == ["ann"]
    expect bo.send(Server.study_page.open(id)) fails e and e.kind is :not_found
    expect bo.send(Server.team.accept(invitation)) fails e and e.kind is :not_found
  })
}

test "the helper can't join, a measurer joins once, and only the helper manages" with scenarios {
  play(() => {
    Lab { id, hal, ann, .. } = new_lab()
    desk = desk_of(hal, id)
    expect hal.send(Server.team.accept(desk.invitation)) fails e and e.kind is :forbidden
    _ = ann.send(Server.team.accept(desk.invitation))
    expect ann.send(Server.team.remove(id, desk.measurers[1].id)) fails e and e.kind is :forbidden
    expect ann.send(Server.specimens.add(id, "Mine")) fails e and e.kind is :forbidden
    expect ann.send(Server.specimens.remove(id, "Torn")) fails e and e.kind is :forbidden
    expect desk_of(hal, id) == desk
  })
}

test "twelve people race for ten places, and ten get in" with scenarios {
  play(() => {
    lab = new_lab()
    invitation = desk_of(lab.hal, lab.id).invitation
    crowd = List.filled_by(12, i => joined("student{i}"))
    replies = tasks.map_index(crowd.size, i => crowd[i].post_call(Server.team.accept(invitation)))
    expect replies.count(reply => reply.contains("This study is full")) == 2
    expect desk_of(lab.hal, lab.id).measurers.size == 12
  })
}

// A phone's keyboard adds a space after a name that it suggests.
test "two people called Sam can be told apart, even if one typed a space"
    with scenarios, test_tabs {
  play(() => {
    lab = new_lab()
    invitation = desk_of(lab.hal, lab.id).invitation
    for sam in [joined_as("Sam", "sam"), joined_as("Sam ", "samira")] {
      _ = sam.send(Server.team.accept(invitation))
    }

    tab = lab.hal.open_tab("/studies/{lab.id}")
    expect tab.texts(css(".team b")) == ["ann", "bo", "Sam", "Sam (2)"]
  })
}

test "a measurer gets a number just if their name reads the same as an earlier one" (seed: u32) {
  var rng = random.new(seed)
  given = ["Ode", "Ode", "Oda", "Ode"].map(surname => disguised(["Sam", surname], edit rng))
  expect numbered(given) == [given[0], "{given[1]} (2)", given[2], "{given[3]} (3)"]
}

// ## Once measuring has begun

test "a stranger with the invitation can't answer for a code, or get the results" with scenarios {
  play(() => {
    (lab, mal) = (new_lab(), joined("mal"))
    open_next_session(lab)
    desk = desk_of(lab.hal, lab.id)
    _ = mal.send(Server.team.accept(desk.invitation))
    for label in desk.labels {
      turn = Seen.of(Turn { code: label.code, status: :waiting, corrections: 0 })
      expect mal.send(Server.readings.skip(lab.id, turn)) fails e and e.kind is :not_found
      expect mal.send(Server.readings.record(lab.id, turn, 5)) fails e and e.kind is :not_found
    }

    close(lab)
    expect results_of(lab.hal, lab.id).measurers == ["ann", "bo"]
    expect mal.send(Server.study_page.open(lab.id)) fails e and e.kind is :not_found
  })
}
