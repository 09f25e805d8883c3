import calls { Seen }
import random
import tasks
import test_tabs { css, open_tab }
import server/scenarios { becomes_true, kill, start, wait }
import ./account { join_by_form, joined, joined_as, signed_in }
import ./desk { Desk, Newcomer }
import ./lab {
  Lab, ask_to_join, close, desk_of, draw_next, new_lab, open_labeled, open_next_session, results_of,
  sheet_of,
}
import ./main { play }
import ./names { disguised }
import ./readings
import ./sheet { Turn }
import ./specimens
import ./studies
import ./study_page

test "a newcomer follows the link, makes an account and joins" with scenarios, test_tabs {
  play(() => {
    lab = new_lab()
    helper = lab.hal.open_tab("/studies/{lab.id}")
    helper.click("Copy link")
    link = "/join/{desk_of(lab.hal, lab.id).invitation}"
    expect helper.copied()?.ends_with(link) == true

    cy = open_tab(link, browser: "phone")
    join_by_form(cy, "cy")
    expect cy.is_visible("hal invites you to measure: Blade length, in mm.")
    cy.click("Join as a measurer")
    expect cy.address() == "/studies/{lab.id}"
    expect becomes_true(2s, () => helper.texts(css(".team b")) == ["ann", "bo", "cy"])
  })
}

test "an invitation can be typed as it's shown" with scenarios, test_tabs {
  play(() => {
    lab = new_lab()
    shown = lab.hal.open_tab("/studies/{lab.id}").texts(css(".spelled"))
    cy = joined("cy").open_tab("/")
    cy.type("Invitation", "nonsense")
    cy.click("Join a study")
    expect cy.is_visible("That invitation isn't valid. Ask the helper for the current one.")
    cy.type("Invitation", shown[0].lower_ascii())
    cy.click("Join a study")
    expect cy.address() == "/studies/{lab.id}"
  })
}

test "someone who is removed can't see the study, or come back" with scenarios, test_tabs {
  play(() => {
    Lab { id, hal, bo, .. } = new_lab()
    (invitation, tab) = (desk_of(hal, id).invitation, hal.open_tab("/studies/{id}"))
    tab.click("Remove bo")
    tab.click("Remove")
    expect tab.texts(css(".team b")) == ["ann"]
    expect bo.send(Server.study_page.open(id)) fails e and e.kind is :not_found
    expect bo.send(Server.team.accept(invitation)) fails e and e.kind is :not_found
  })
}

test "a removal that's sent again changes nothing, not even the invitation" with scenarios {
  play(() => {
    lab = new_lab()
    before = desk_of(lab.hal, lab.id)
    removing = Server.team.remove(lab.id, before.measurers[1].id)
    lab.hal.send(removing)
    after = desk_of(lab.hal, lab.id)
    expect after.measurers.map(it => it.name) == ["ann"] and after.invitation != before.invitation

    expect signed_in("hal").send(removing) succeeds
    expect desk_of(lab.hal, lab.id) == after
  })
}

test "the helper can't join, a measurer joins once, and only the helper manages" with scenarios {
  play(() => {
    Lab { id, hal, ann, .. } = new_lab()
    desk = desk_of(hal, id)
    expect hal.send(Server.team.accept(desk.invitation)) fails e and e.kind is :forbidden
    _ = ann.send(Server.team.accept(desk.invitation))
    expect ann.send(Server.team.remove(id, desk.measurers[1].id)) fails e and e.kind is :forbidden
    expect ann.send(Server.specimens.add(id, "Mine")) fails e and e.kind is :forbidden
    expect ann.send(Server.specimens.remove(id, "Torn")) fails e and e.kind is :forbidden
    expect desk_of(hal, id) == desk
  })
}

test "twelve people race for ten places, and ten get in" with scenarios {
  play(() => {
    lab = new_lab()
    invitation = desk_of(lab.hal, lab.id).invitation
    crowd = List.filled_by(12, i => joined("student{i}"))
    replies = tasks.map_index(crowd.size, i => crowd[i].post_call(Server.team.accept(invitation)))
    expect replies.count(reply => reply.contains("This study is full")) == 2
    expect desk_of(lab.hal, lab.id).measurers.size == 12
  })
}

// A phone's keyboard adds a space after a name that it suggests.
test "two people called Sam can be told apart, even if one typed a space"
    with scenarios, test_tabs {
  play(() => {
    lab = new_lab()
    invitation = desk_of(lab.hal, lab.id).invitation
    for sam in [joined_as("Sam", "sam"), joined_as("Sam ", "samira")] {
      _ = sam.send(Server.team.accept(invitation))
    }

    tab = lab.hal.open_tab("/studies/{lab.id}")
    expect tab.texts(css(".team b")) == ["ann", "bo", "Sam", "Sam (2)"]
  })
}

test "a measurer gets a number just if their name reads the same as an earlier one" (seed: u32) {
  var rng = random.new(seed)
  given = ["Ode", "Ode", "Oda", "Ode"].map(surname => disguised(["Sam", surname], edit rng))
  expect numbered(given) == [given[0], "{given[1]} (2)", given[2], "{given[3]} (3)"]
}

// ## Once measuring has begun

test "a stranger with the invitation can't answer for a code, or get the results" with scenarios {
  play(() => {
    (lab, mal) = (new_lab(), joined("mal"))
    open_next_session(lab)
    desk = desk_of(lab.hal, lab.id)
    _ = mal.send(Server.team.accept(desk.invitation))
    for row in desk.key_rows {
      turn = Seen.of(Turn { code: row.code, status: :waiting, corrections: 0 })
      expect mal.send(Server.readings.skip(lab.id, turn)) fails e and e.kind is :not_found
      expect mal.send(Server.readings.record(lab.id, turn, 5)) fails e and e.kind is :not_found
    }

    close(lab)
    expect results_of(lab.hal, lab.id).measurers == ["ann", "bo"]
    expect mal.send(Server.study_page.open(lab.id)) fails e and e.kind is :not_found
  })
}

test "a latecomer asks once, and gets no codes until the helper lets them in" with scenarios {
  play(() => {
    (lab, cy) = (new_lab(), joined("cy"))
    open_next_session(lab)
    before = desk_of(lab.hal, lab.id)
    cy_id = ask_to_join(lab, cy)
    expect cy.send(Server.team.accept(before.invitation)) == lab.id
    expect lab.ann.send(Server.team.let_in(lab.id, cy_id)) fails e and e.kind is :forbidden
    expect cy.send(Server.team.let_in(lab.id, cy_id)) fails e and e.kind is :not_found
    kill()
    start([])
    expect desk_of(lab.hal, lab.id)
      == Desk { ..before, waiting: [Newcomer { id: cy_id, name: "cy" }] }
    expect cy.send(Server.study_page.open(lab.id)).content is :waiting

    for _ in 0..2 { lab.hal.send(Server.team.let_in(lab.id, cy_id)) }
    desk = desk_of(lab.hal, lab.id)
    expect desk.measurers.map(it => it.name) == ["ann", "bo", "cy"] and desk.waiting.is_empty()
    expect sheet_of(cy, lab.id).turns.map(turn => turn.code).sorted() == desk.standing.codes
  })
}

test "between sessions too, accepting only asks, and the next session opens without them"
    with scenarios {
  play(() => {
    (lab, cy) = (new_lab(), joined("cy"))
    open_next_session(lab)
    draw_next(lab)
    _ = ask_to_join(lab, cy)
    open_labeled(lab)
    expect cy.send(Server.study_page.open(lab.id)).content is :waiting
  })
}

test "twelve latecomers race for ten places to wait in, and ten get one" with scenarios {
  play(() => {
    lab = new_lab()
    open_next_session(lab)
    asking = Server.team.accept(desk_of(lab.hal, lab.id).invitation)
    crowd = List.filled_by(12, i => joined("student{i}"))
    replies = tasks.map_index(crowd.size, i => crowd[i].post_call(asking))
    expect replies.count(reply => reply.contains("This study is full")) == 2

    // Letting one in frees no place, and asking again costs nobody theirs.
    lab.hal.send(Server.team.let_in(lab.id, desk_of(lab.hal, lab.id).waiting[0].id))
    for i, student in crowd {
      expect student.post_call(asking).status() == replies[i].status()
    }

    desk = desk_of(lab.hal, lab.id)
    expect desk.measurers.size == 3 and desk.waiting.size == 9
  })
}

test "someone who asks under a measurer's name can't pass for them" with scenarios {
  play(() => {
    lab = new_lab()
    open_next_session(lab)
    _ = ask_to_join(lab, joined_as("Ann", "mal"))
    expect desk_of(lab.hal, lab.id).waiting.map(it => it.name) == ["Ann (2)"]
  })
}

test "a latecomer is told to wait, and their page moves on when they're let in"
    with scenarios, test_tabs {
  play(() => {
    lab = new_lab()
    open_next_session(lab)
    link = "/join/{desk_of(lab.hal, lab.id).invitation}"
    (hal, cy) = (lab.hal.open_tab("/studies/{lab.id}"), joined("cy").open_tab(link))
    expect cy.is_visible("Measuring has begun, so hal has to let you in.")
    cy.click("Ask to join")
    expect cy.is_visible("You're waiting for hal to let you in")
    expect not cy.screen().contains("Tip to stalk.")
    cy.visit(link)
    expect cy.address() == "/studies/{lab.id}"

    expect becomes_true(2s, () => hal.texts(css(".newcomers b")) == ["cy"])
    expect hal.texts(css(".team b")) == ["ann", "bo"]
    hal.click("Next session")
    expect hal.has_text(css("dialog"), "6 readings will stay missing.")
    hal.click("Cancel")
    hal.click("Let in cy")
    expect hal.texts(css(".team b")) == ["ann", "bo", "cy"] and hal.count(css(".newcomers")) == 0
    expect becomes_true(2s, () => cy.is_visible("0 of 3 measured"))
  })
}

test "turning one away replaces the invitation, and closing drops whoever still waits"
    with scenarios, test_tabs {
  play(() => {
    (lab, mal, di) = (new_lab(), joined("mal"), joined("di"))
    open_next_session(lab)
    invitation = desk_of(lab.hal, lab.id).invitation
    _ = ask_to_join(lab, mal)
    dis_tab = di.open_tab("/join/{invitation}")
    dis_tab.click("Ask to join")

    hal = lab.hal.open_tab("/studies/{lab.id}")
    hal.click("Turn away mal")
    hal.click("Turn away")
    expect hal.texts(css(".newcomers b")) == ["di"]
    expect mal.send(Server.team.accept(invitation)) fails e and e.kind is :not_found
    expect mal.send(Server.study_page.open(lab.id)) fails e and e.kind is :not_found
    wait(5s)
    if each(false, true) { dis_tab.reload() }
    expect dis_tab.is_visible("You're waiting for hal to let you in")

    close(lab)
    expect results_of(lab.hal, lab.id).measurers == ["ann", "bo"]
    expect becomes_true(2s, () => dis_tab.screen().contains("you aren't in it"))
    for outsider in [copy mal, copy di] {
      expect outsider.send(Server.study_page.open(lab.id)) fails e and e.kind is :not_found
    }
  })
}

test "only the helper turns someone away, and the rest can still be let in" with scenarios {
  play(() => {
    (lab, di) = (new_lab(), joined("di"))
    open_next_session(lab)
    (mal_id, di_id) = (ask_to_join(lab, joined("mal")), ask_to_join(lab, di))
    turning_away = Server.team.turn_away(lab.id, mal_id)
    expect lab.ann.send(turning_away) fails e and e.kind is :forbidden
    expect di.send(turning_away) fails e and e.kind is :not_found
    lab.hal.send(turning_away)
    desk = desk_of(lab.hal, lab.id)
    lab.hal.send(turning_away)
    expect desk_of(lab.hal, lab.id) == desk

    lab.hal.send(Server.team.let_in(lab.id, di_id))
    expect sheet_of(di, lab.id).turns.size == 3
  })
}

test "if two of the helper's devices answer a request differently, the second is told"
    with scenarios {
  play(() => {
    lab = new_lab()
    open_next_session(lab)
    cy_id = ask_to_join(lab, joined("cy"))
    replies = simulate(only: [], () => tasks.map_index(2, i => {
      if i == 0 { return lab.hal.post_call(Server.team.let_in(lab.id, cy_id)) }
      lab.hal.post_call(Server.team.turn_away(lab.id, cy_id))
    }))

    desk = desk_of(lab.hal, lab.id)
    expect desk.waiting.is_empty()
    if desk.measurers.any(it => it.id == cy_id) {
      expect replies[0].status() == 200 and replies[1].contains("let in already")
    } else {
      expect replies[1].status() == 200 and replies[0].contains("aren't waiting")
    }
  })
}

test "a request is on its asker's home screen until it's answered or dropped"
    with scenarios, test_tabs {
  play(() => {
    (lab, cy) = (new_lab(), joined("cy"))
    open_next_session(lab)
    tab = cy.open_tab("/")
    tab.type("Invitation", desk_of(lab.hal, lab.id).invitation)
    tab.click("Join a study")
    expect tab.is_visible("You're waiting for hal to let you in")
    tab.click("Blind Repeat")
    expect tab.texts(css(".standing")) == ["Waiting to join"]
    expect tab.is_visible("You've asked hal to let you in")
    expect cy.send(Server.studies.mine()).is_empty()
    expect lab.ann.send(Server.team.my_requests()).is_empty()

    (cy_id, ending) = (desk_of(lab.hal, lab.id).waiting[0].id, each(0..3))
    match ending {
      0 => lab.hal.send(Server.team.let_in(lab.id, cy_id))
      1 => lab.hal.send(Server.team.turn_away(lab.id, cy_id))
      else => close(lab)
    }

    expected: List<Text> = if ending == 0 { ["Your turn: 3 to measure"] } else { [] }
    expect becomes_true(2s, () => tab.texts(css(".standing")) == expected)
  })
}
