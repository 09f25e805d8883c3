import tasks
import test_tabs { css }
import server/scenarios { TestClient, kill, start, wait }
import ./account { joined, joined_as }
import ./entry { Reading }
import ./lab {
  Lab, as_it_stands, ask_to_join, desk_of, draw_key, draw_next, lab_with, latest_key, leaves,
  measure, new_lab, open_next_session, sheet_of,
}
import ./main { play }
import ./readings
import ./specimens
import ./studies
import ./team

test "each of ten sessions gives every specimen a new code, and there's no eleventh"
    with scenarios {
  play(() => {
    lab = new_lab()
    var seen_codes = Set<Text>()
    for number in 1..=10 {
      open_next_session(lab)
      desk = desk_of(lab.hal, lab.id)
      expect desk.session_number == number
      expect desk.key_rows.map(row => row.specimen) == ["Torn", "Spotted", "Curled"]
      for row in desk.key_rows { expect seen_codes.add(row.code) }
    }

    expect draw_next(lab) fails e and e.message == "A study can have up to 10 sessions."
  })
}

// Each count is 30 on average, give or take 5.
test "every way of giving three codes to three specimens is about as likely" with scenarios {
  set_time_limit(2m)
  play(() => {
    lab = new_lab()
    var counts = Map<List<Int>, Int>()
    for _ in 0..180 {
      key = draw_key(lab)
      alphabetical_places = key.map(code => Int(key.count(other => other < code)))
      counts.get_or_insert(alphabetical_places, 0) += 1
      lab.hal.send(Server.sessions.discard_codes(as_it_stands(lab)))
    }

    expect counts.size == 6
    for _, count in counts { expect 8 <= count <= 58 }
  })
}

test "no key comes up again, in the same study, in another or after a restart" with scenarios {
  play(() => {
    lab = new_lab()
    var keys = Set<List<Text>>()
    for _ in 0..3 {
      twin = Lab { ..lab, id: lab.hal.send(Server.studies.create(leaves())) }
      lab.hal.send(Server.specimens.add(twin.id, "Torn\nSpotted\nCurled"))
      expect keys.add(draw_key(twin))
      lab.hal.send(Server.sessions.discard_codes(as_it_stands(twin)))
      expect keys.add(draw_key(twin))
      kill()
      start([])
    }
  })
}

test "a session needs two specimens, its codes and a measurer" with scenarios {
  play(() => {
    hal = joined("hal")
    id = hal.send(Server.studies.create(leaves()))
    hal.send(Server.specimens.add(id, "Torn"))
    seen = Seen.of(desk_of(hal, id).standing)
    expect hal.send(Server.sessions.draw_codes(seen, 0)) fails e
      and e.message.contains("at least 2")
    expect hal.send(Server.sessions.open(seen, [])) fails e and e.message.contains("codes first")

    hal.send(Server.specimens.add(id, "Spotted"))
    hal.send(Server.sessions.draw_codes(Seen.of(desk_of(hal, id).standing), 0))
    drawn = Seen.of(desk_of(hal, id).standing)
    expect hal.send(Server.sessions.draw_codes(drawn, 0)) fails e and e.message.contains("already")
    expect hal.send(Server.sessions.open(drawn, [])) fails e
      and e.message.contains("Nobody has joined")
  })
}

test "the list can change again if its codes are discarded, until measuring begins" with scenarios {
  play(() => {
    lab = new_lab()
    draw_next(lab)
    expect lab.hal.send(Server.specimens.add(lab.id, "Late")) fails e
      and e.message.contains("have codes")
    lab.hal.send(Server.sessions.discard_codes(as_it_stands(lab)))
    lab.hal.send(Server.specimens.add(lab.id, "Late"))

    open_next_session(lab)
    expect desk_of(lab.hal, lab.id).key_rows.size == 4
    expect lab.hal.send(Server.specimens.remove(lab.id, "Late")) fails e
      and e.message.contains("have codes")
    expect lab.hal.send(Server.sessions.discard_codes(as_it_stands(lab))) fails e
      and e.message.contains("has begun")
  })
}

test "two devices that draw at once get one set of codes, which outlasts a restart" with scenarios {
  play(() => {
    lab = new_lab()
    seen = as_it_stands(lab)
    replies = tasks.map_index(2, _ => lab.hal.post_call(Server.sessions.draw_codes(seen, 0)))
    expect replies.count(reply => reply.contains("has moved on")) == 1
    desk = desk_of(lab.hal, lab.id)
    kill()
    start([])
    expect desk_of(lab.hal, lab.id) == desk
  })
}

test "a screen that's a session behind can't end the current one, and nor can a measurer"
    with scenarios {
  play(() => {
    lab = new_lab()
    open_next_session(lab)
    behind = as_it_stands(lab)
    open_next_session(lab)
    expect lab.hal.send(Server.sessions.draw_codes(behind, 6)) fails e
      and e.message.contains("has moved on")
    expect lab.ann.send(Server.sessions.draw_codes(as_it_stands(lab), 6)) fails e
      and e.kind is :forbidden
  })
}

test "a later session opens even if the screen didn't list someone whom the helper has let in"
    with scenarios {
  play(() => {
    lab = new_lab()
    open_next_session(lab)
    draw_next(lab)
    listed = desk_of(lab.hal, lab.id).measurers.map(it => it.id)
    lab.hal.send(Server.team.let_in(lab.id, ask_to_join(lab, joined("cy"))))
    expect lab.hal.send(Server.sessions.open(as_it_stands(lab), listed)) succeeds
  })
}

test "someone who joins as the first session opens either stops that, or has to wait"
    with scenarios {
  play(() => {
    (lab, mal) = (new_lab(), joined("mal"))
    draw_next(lab)
    seen = desk_of(lab.hal, lab.id)
    opening = Server.sessions.open(Seen.of(seen.standing), seen.measurers.map(it => it.id))
    replies = simulate(only: [], () => tasks.map_index(2, i => {
      if i == 0 {
        lab.hal.post_call(opening)
      } else {
        mal.post_call(Server.team.accept(seen.invitation))
      }
    }))

    desk = desk_of(lab.hal, lab.id)
    expect (desk.standing.stage, desk.measurers.size, desk.waiting.size)
      == if replies[0].status() == 200 { (:measuring, 2, 1) } else { (:labeling, 3, 0) }
  })
}

// ## Through the page

test "the helper draws codes, prints them, opens the session and relabels"
    with scenarios, test_tabs {
  play(() => {
    lab = new_lab()
    tab = lab.hal.open_tab("/studies/{lab.id}")
    tab.click("Draw codes for session 1")
    tab.click("Change the list")
    tab.click("Discard the codes")
    tab.click("Draw codes for session 1")
    tab.click("Show the key")
    first = latest_key(lab)
    expect tab.texts(css("td .specimen")) == ["Torn", "Spotted", "Curled"]
    expect tab.texts(css("td .code")) == first

    tab.click("Labels to print")
    expect tab.texts(css(".labels b")) == first.sorted()
    expect lab.ann.send(Server.sessions.codes_to_print(lab.id)) fails e and e.kind is :forbidden
    tab.click("Back to the key")

    tab.click("Show the key")
    tab.click("Open session 1")
    expect tab.count(css(".code")) == 0
    tab.click("Show the key")
    expect tab.texts(css("td .code")) == first

    tab.click("Next session")
    tab.click("End it and draw codes")
    expect tab.count(css(".code")) == 0
    tab.click("Show the key")
    expect tab.texts(css(".old-code")) == first
    expect tab.texts(css("td .code")) == latest_key(lab)
    tab.click("Open session 2")
    expect tab.count(css(".code")) == 0
  })
}

test "the first session doesn't open with someone whom the helper's screen didn't list"
    with scenarios, test_tabs {
  play(() => {
    (lab, mal) = (new_lab(), joined("mal"))
    draw_next(lab)
    tab = lab.hal.open_tab("/studies/{lab.id}")
    tab.set_network(:late_request(3s))
    tab.click("Open session 1")
    _ = mal.send(Server.team.accept(desk_of(lab.hal, lab.id).invitation))
    wait(5s)
    expect desk_of(lab.hal, lab.id).standing.stage is :labeling
    expect tab.screen().contains("Someone has joined since you looked.")

    tab.set_network(:ok)
    tab.click("Remove mal")
    tab.click("Remove")
    tab.click("Open session 1")
    expect tab.is_visible("Session 1 is being measured")
    expect tab.texts(css(".team b")) == ["ann", "bo"]
  })
}

// What happens to the team while the helper's press is on its way.
type TeamChange = no_change | someone_joins | someone_is_removed

test "the first session opens just if the screen listed everyone who is then a measurer"
    with scenarios, test_tabs {
  set_time_limit(2m)
  play(() => {
    lab = new_lab()
    draw_next(lab)
    (tab, listed) = (lab.hal.open_tab("/studies/{lab.id}"), desk_of(lab.hal, lab.id).measurers)
    strangers = [joined_as("bo", "mal"), joined_as("bo", "moe")]  // A name isn't enough to go by.
    tab.set_network(:late_request(3s))
    tab.click("Open session 1")
    for stranger in strangers {
      desk = desk_of(lab.hal, lab.id)
      match each(TeamChange.all) {
        :no_change => {}
        :someone_joins => { _ = stranger.send(Server.team.accept(desk.invitation)) }
        :someone_is_removed =>
          lab.hal.send(Server.team.remove(lab.id, desk.measurers.last()?.id else never))
      }
    }

    wait(5s)
    desk = desk_of(lab.hal, lab.id)
    all_listed = desk.measurers.all(measurer => listed.any(it => it.id == measurer.id))
    expect (desk.standing.stage is :measuring) == (all_listed and not desk.measurers.is_empty())
  })
}

// ## The question before a session ends

table Ending | button: Str       | consent: Str {
  closing    | "Close the study" | "Close and decode"
  moving_on  | "Next session"    | "End it and draw codes"
}

fn is_measuring(lab: Lab) -> Bool { lab.hal.send(Server.studies.mine())[0].stage is :measuring }

// Enters a reading for the measurer's first code, or withdraws it.
fn answer_first(lab: Lab, measurer: TestClient, reading: Reading?) {
  turn = Seen.of(sheet_of(measurer, lab.id).turns[0])
  match reading {
    some(figure) => measurer.send(Server.readings.record(lab.id, turn, figure))
    none => measurer.send(Server.readings.skip(lab.id, turn))
  }
}

test "a session doesn't end on the word that every reading is in, if one has been withdrawn"
    with scenarios, test_tabs {
  play(() => {
    (lab, ending) = (new_lab(), each(Ending.all))
    open_next_session(lab)
    measure(lab, lab.ann, [1, 2, 3])
    measure(lab, lab.bo, [1, 2, 3])
    tab = lab.hal.open_tab("/studies/{lab.id}")
    tab.click(ending.button)
    answer_first(lab, lab.ann, none)
    wait(2s)
    expect tab.has_text(css("dialog"), "Every reading is in.")
    tab.click(ending.consent)
    expect is_measuring(lab)
    expect tab.screen().contains("More readings are missing than you were told. Look again first.")

    wait(1s)
    tab.click(ending.button)
    answer_first(lab, lab.ann, 1)
    wait(2s)
    expect tab.has_text(css("dialog"), "1 reading will stay missing.")
    tab.click(ending.consent)
    expect not is_measuring(lab)
  })
}

// Each of these can change how many readings are missing.
type Event = ann_withdraws | ann_enters | bo_withdraws | cy_is_let_in | cy_is_removed

// `gaps` has how many readings each person lacks.
fn act_out(events: [Event], lab: Lab, cy: TestClient, edit gaps: Map<Text, Int>) {
  for event in events {
    match event {
      :ann_withdraws | :ann_enters => {
        answer_first(lab, lab.ann, if event is :ann_enters { 0 } else { none })
        gaps["ann"] = if event is :ann_enters { 0 } else { 1 }
      }
      :bo_withdraws => {
        answer_first(lab, lab.bo, none)
        gaps["bo"] = 1
      }
      :cy_is_let_in => if not gaps.has("cy") {
        lab.hal.send(Server.team.let_in(lab.id, ask_to_join(lab, cy)))
        gaps["cy"] = 3
      }
      :cy_is_removed => if gaps.swap_remove("cy") is not none {
        lab.hal.send(Server.team.remove(lab.id, desk_of(lab.hal, lab.id).measurers[2].id))
      }
    }
  }
}

test "a session ends just if no more readings are missing than the question said"
    with scenarios, test_tabs {
  set_time_limit(2m)
  play(() => {
    (lab, cy, ending) = (new_lab(), joined("cy"), each(Ending.all))
    open_next_session(lab)
    measure(lab, lab.ann, [1, 2, 3])
    measure(lab, lab.bo, [1, 2, 3])
    var gaps = Map<Text, Int>()
    if each(false, true) { act_out([:ann_withdraws, :cy_is_let_in], lab, cy, edit gaps) }
    said = gaps.values().sum()

    tab = lab.hal.open_tab("/studies/{lab.id}")
    tab.click(ending.button)
    act_out([each(Event.all), each(Event.all)], lab, cy, edit gaps)
    wait(2s)
    expect tab.has_text(css("dialog"), if said == 0 { "Every reading" } else { "{said} reading" })
    tab.click(ending.consent)
    expect is_measuring(lab) == (gaps.values().sum() > said)
  })
}

test "if a withdrawal races the closing, just one of them goes through" with scenarios {
  play(() => {
    lab = lab_with([([1, 2, 3], [1, 2, 3])])
    closing = Server.sessions.close_study(as_it_stands(lab), 0)
    withdrawing = Server.readings.skip(lab.id, Seen.of(sheet_of(lab.ann, lab.id).turns[0]))
    replies = simulate(only: [], () => tasks.map_index(2, i => {
      if i == 0 { lab.hal.post_call(closing) } else { lab.ann.post_call(withdrawing) }
    }))

    if is_measuring(lab) {
      expect replies[0].contains("Look again") and replies[1].status() == 200
    } else {
      expect replies[0].status() == 200 and replies[1].contains("study has been closed")
    }
  })
}

test "a study closes between sessions, whatever the last one lacked" with scenarios, test_tabs {
  play(() => {
    lab = new_lab()
    open_next_session(lab)
    draw_next(lab)
    tab = lab.hal.open_tab("/studies/{lab.id}")
    tab.click("Close the study")
    expect not tab.has_text(css("dialog"), "Every reading is in.")
    tab.click("Close and decode")
    expect tab.texts(css(".stats dd")) == ["3", "2", "1", "0", "6"]
  })
}
