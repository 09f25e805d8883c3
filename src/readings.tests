import tasks
import test_tabs { BrowserTab, css }
import server/scenarios { becomes_true, wait }
import ./account { joined }
import ./lab {
  close, desk_of, draw_next, latest_key, new_lab, next_turn, open_labeled, open_next_session,
  results_of, sheet_of,
}
import ./main { play }
import ./team

test "each measurer gets each code once, in an order of their own" with scenarios {
  play(() => {
    lab = new_lab()
    var orders_differ = false
    for _ in 0..5 {
      open_next_session(lab)
      drawn = latest_key(lab).sorted()
      anns = sheet_of(lab.ann, lab.id).turns.map(turn => turn.code)
      bos = sheet_of(lab.bo, lab.id).turns.map(turn => turn.code)
      expect anns.sorted() == drawn and bos.sorted() == drawn
      if anns != bos { orders_differ = true }
    }

    expect orders_differ
  })
}

test "a measurer can't jump ahead, but can skip a code and come back to it" with scenarios {
  play(() => {
    lab = new_lab()
    open_next_session(lab)
    second = Seen.of(sheet_of(lab.ann, lab.id).turns[1])
    expect lab.ann.send(Server.readings.record(lab.id, second, 5)) fails e
      and e.message.contains("isn't next")
    lab.ann.send(Server.readings.skip(lab.id, next_turn(lab.ann, lab.id)))
    lab.ann.send(Server.readings.record(lab.id, second, 0))
    turns = sheet_of(lab.ann, lab.id).turns
    expect turns.map(turn => turn.status) == [:skipped, :sealed, :waiting]

    lab.ann.send(Server.readings.record(lab.id, Seen.of(turns[0]), 7))
    expect sheet_of(lab.ann, lab.id).turns[0] == Turn { ..turns[0], status: :sealed }
  })
}

test "a reading is refused before its session opens, and after it ends" with scenarios {
  play(() => {
    lab = new_lab()
    open_next_session(lab)
    late = Server.readings.record(lab.id, next_turn(lab.ann, lab.id), 5)
    draw_next(lab)
    expect lab.ann.send(late) fails e and e.message.contains("has ended")
    expect sheet_of(lab.ann, lab.id).turns.is_empty()
    for row in desk_of(lab.hal, lab.id).key_rows {
      early = Seen.of(Turn { code: row.code, status: :waiting, corrections: 0 })
      expect lab.ann.send(Server.readings.record(lab.id, early, 5)) fails e and e.kind is :invalid
    }

    open_labeled(lab)
    expect lab.ann.send(late) fails e and e.message.contains("has ended")
  })
}

test "only a measurer enters readings, and then they can't be removed" with scenarios {
  play(() => {
    lab = new_lab()
    open_next_session(lab)
    recording = Server.readings.record(lab.id, next_turn(lab.ann, lab.id), 5)
    expect lab.hal.send(recording) fails e and e.kind is :forbidden
    expect joined("mal").send(recording) fails e and e.kind is :not_found
    lab.ann.send(recording)

    measurers = desk_of(lab.hal, lab.id).measurers
    expect measurers.map(it => it.may_remove) == [false, true]
    expect lab.hal.send(Server.team.remove(lab.id, measurers[0].id)) fails e
      and e.message.contains("begun measuring")
  })
}

test "of two devices that answer for one code at once, the second is told" with scenarios {
  play(() => {
    lab = new_lab()
    open_next_session(lab)
    turn = next_turn(lab.ann, lab.id)
    replies = tasks.map_index(2, _ => lab.ann.post_call(Server.readings.record(lab.id, turn, 5)))
    expect replies.count(reply => reply.contains("on another screen")) == 1
  })
}

test "a reading is saved once, even if the server crashes or its disk fails" with scenarios {
  play(() => {
    lab = new_lab()
    open_next_session(lab)
    recording = Server.readings.record(lab.id, next_turn(lab.ann, lab.id), 5)
    same_call = lab.ann.with_header("idempotency-key", "first-reading")
    _ = simulate(() => same_call.post_call(recording))
    same_call.send(recording)
    turns = sheet_of(lab.ann, lab.id).turns
    expect turns.map(turn => turn.status) == [:sealed, :waiting, :waiting]
    expect turns[0].corrections == 0
  })
}

// ## Through the page

const field = "Blade length (mm)"

fn enter(tab: BrowserTab, typed: Str) {
  wait(1s)  // The page takes a quicker press for half of a double one.
  tab.type(field, typed)
  tab.click("Seal this reading")
}

test "a measurer goes through a session, and never sees a reading again" with scenarios, test_tabs {
  play(() => {
    lab = new_lab()
    ann = lab.ann.open_tab("/studies/{lab.id}")
    expect ann.is_visible("hal is getting the specimens ready")
    open_next_session(lab)
    order = sheet_of(lab.ann, lab.id).turns.map(turn => turn.code)
    expect becomes_true(2s, () => ann.texts(css(".turns button")) == order)

    expect ann.texts(css(".code")) == [order[0]]
    enter(ann, "61.75")
    expect ann.texts(css(".code")) == [order[1]]
      and ann.is_focused(field)
      and ann.value(field) == ""
    ann.click("Skip for now")
    enter(ann, "48")
    expect ann.is_visible("2 of 3 measured") and ann.has_text(css(".notice"), "You skipped 1 code")

    ann.reload()
    ann.click("{order[0]}, sealed")
    expect ann.value(field) == "" and not ann.screen().contains("61.75")
    enter(ann, "62")
    expect ann.is_visible("That's all for session 1")
    expect sheet_of(lab.ann, lab.id).turns.map(turn => turn.corrections) == [1, 0, 0]

    hal = lab.hal.open_tab("/studies/{lab.id}")
    expect hal.texts(css(".team small")) == ["2 of 3 measured, 1 skipped", "0 of 3 measured"]
    hal.click("Next session")
    expect hal.has_text(css("dialog"), "4 readings will stay missing.")
  })
}

test "the browser is told not to suggest a reading, and the page doesn't keep one"
    with scenarios, test_tabs {
  play(() => {
    lab = new_lab()
    open_next_session(lab)
    ann = lab.ann.open_tab("/studies/{lab.id}")
    expect ann.attribute(field, "autocomplete") == "off"
    expect ann.attribute(css("form.reading"), "autocomplete") == "off"

    ann.type(field, "61.75")
    wait(5s)
    ann.reload()
    expect ann.value(field) == "" and not ann.screen().contains("61.75")

    ann.type(field, "61.75")
    wait(5s)
    ann.close()
    expect not lab.ann.open_tab("/studies/{lab.id}").screen().contains("61.75")
  })
}

test "a sealed reading isn't shown again, even if the page never hears that it was saved"
    with scenarios, test_tabs {
  set_time_limit(2m)
  play(() => {
    lab = new_lab()
    open_next_session(lab)
    ann = lab.ann.open_tab("/studies/{lab.id}")
    ann.set_network(
      each(:late_reply(10s), :lost_reply(1), :lost_reply(99)),
      only: "readings/record",
    )
    enter(ann, "61.75")
    leaves_meanwhile = each(false, true)
    if leaves_meanwhile { ann.click("Blind Repeat") }
    wait(1m)  // By then, the page has heard or given up.
    expect not ann.screen().contains("61.75")

    if leaves_meanwhile { ann.back() }
    expect ann.is_visible("1 of 3 measured") and not ann.screen().contains("61.75")
    open_next_session(lab)
    expect becomes_true(5s, () => ann.is_visible("Session 2"))
    expect not ann.screen().contains("61.75")
  })
}

test "a replacement isn't left on the screen either, if its reply is lost"
    with scenarios, test_tabs {
  play(() => {
    lab = new_lab()
    open_next_session(lab)
    (ann, code) = (lab.ann.open_tab("/studies/{lab.id}"), next_turn(lab.ann, lab.id).value.code)
    enter(ann, "50")
    wait(1s)
    ann.click("{code}, sealed")
    ann.set_network(:lost_reply(99), only: "readings/record")
    enter(ann, "61.75")
    wait(1m)
    expect sheet_of(lab.ann, lab.id).turns[0].corrections == 1
    expect not ann.screen().contains("61.75")
  })
}

test "what was typed as a session ended isn't shown in the next one" with scenarios, test_tabs {
  play(() => {
    lab = new_lab()
    open_next_session(lab)
    ann = lab.ann.open_tab("/studies/{lab.id}")
    ann.type(field, "61.75")
    open_next_session(lab)
    expect becomes_true(5s, () => ann.is_visible("Session 2"))
    expect not ann.screen().contains("61.75")
    expect ann.screen().contains("may not have been saved")
  })
}

// Where a measurer is with something that they've typed, and what then takes its code away.
type Typing = in_the_field | unsent | left_by_a_link | replacing | asked_to_withdraw
type Ending = next_session | sealed_elsewhere

test "once a code has left the screen, nothing that was typed for it is shown"
    with scenarios, test_tabs {
  set_time_limit(2m)
  play(() => {
    lab = new_lab()
    open_next_session(lab)
    (ann, code) = (lab.ann.open_tab("/studies/{lab.id}"), next_turn(lab.ann, lab.id).value.code)
    typing = each(Typing.all)
    is_revisit = typing is :replacing | :asked_to_withdraw
    if is_revisit {
      enter(ann, "50")
      wait(1s)
      ann.click("{code}, sealed")
    }

    ann.type(field, each("61.75", "61.75 mm"))
    match typing {
      :in_the_field | :replacing => {}
      :left_by_a_link => ann.click("Blind Repeat")
      :asked_to_withdraw => ann.click("Withdraw my reading")
      :unsent => {
        ann.set_network(:offline, optional: true)
        ann.click("Seal this reading")
        wait(1m)
      }
    }

    // A code that's being revisited stays on the screen for as long as its session lasts.
    match if is_revisit { Ending.next_session } else { each(Ending.all) } {
      :next_session => open_next_session(lab)
      :sealed_elsewhere =>
        lab.ann.send(Server.readings.record(lab.id, next_turn(lab.ann, lab.id), 61.75))
    }

    ann.set_network(:ok)
    if typing is :left_by_a_link { ann.back() }
    expect becomes_true(2m, () => ann.count(css(".code", text: code)) == 0)
    expect not ann.screen().contains("61.75")
  })
}

test "what's typed for a code that's still waiting comes back after a link"
    with scenarios, test_tabs {
  play(() => {
    lab = new_lab()
    open_next_session(lab)
    ann = lab.ann.open_tab("/studies/{lab.id}")
    ann.type(field, "61.75")
    ann.click("Blind Repeat")
    ann.back()
    expect ann.value(field) == "61.75"
  })
}

test "a reading that couldn't be sent stays in its field, to be sent again"
    with scenarios, test_tabs {
  play(() => {
    lab = new_lab()
    open_next_session(lab)
    ann = lab.ann.open_tab("/studies/{lab.id}")
    ann.set_network(:offline)
    enter(ann, "61.75")
    wait(1m)
    expect ann.screen().contains("can't be reached")
    ann.set_network(:ok)
    expect ann.value(field) == "61.75"
    ann.click("Seal this reading")
    expect ann.is_visible("1 of 3 measured")
  })
}

test "if a reading may not have arrived, the measurer is told, and can enter it again"
    with scenarios, test_tabs {
  play(() => {
    lab = new_lab()
    open_next_session(lab)
    ann = lab.ann.open_tab("/studies/{lab.id}")
    ann.set_network(:lost_request(99), only: "readings/record")
    enter(ann, "61.75")
    wait(1m)
    expect ann.screen().contains("may not have been saved") and ann.is_visible("0 of 3 measured")
    ann.set_network(:ok)
    enter(ann, "61.75")
    expect ann.is_visible("1 of 3 measured")
  })
}

test "each reading is decoded just as it was typed" with scenarios, test_tabs {
  play(() => {
    lab = new_lab()
    open_next_session(lab)
    (ann, turns) = (lab.ann.open_tab("/studies/{lab.id}"), sheet_of(lab.ann, lab.id).turns)
    for typed in ["9999999.9999", "-0.0001", "0"] { enter(ann, typed) }
    close(lab)

    anns = results_of(lab.ann, lab.id).slots.filter(slot => slot.measurer == 0)
    decoded = turns.map(turn => anns.first_where(slot => slot.code == turn.code)?.reading)
    expect decoded == [9_999_999.9999, -0.0001, 0]
  })
}

test "a blank or a slip isn't saved as a reading" with scenarios, test_tabs {
  play(() => {
    lab = new_lab()
    open_next_session(lab)
    ann = lab.ann.open_tab("/studies/{lab.id}")
    for typed in ["", " ", "4o", "1.23456", "10000000"] { enter(ann, typed) }
    expect ann.is_visible("Enter a reading of up to seven digits and four decimals.")
    expect ann.is_visible("0 of 3 measured")
  })
}

test "a reading is saved once, whatever the network does" with scenarios, test_tabs {
  play(() => {
    lab = new_lab()
    open_next_session(lab)
    ann = lab.ann.open_tab("/studies/{lab.id}")
    ann.set_network(each(:lost_request(1), :lost_reply(1), :repeat(5s)))
    enter(ann, "50")
    wait(45s)
    expect ann.is_visible("1 of 3 measured")
    expect sheet_of(lab.ann, lab.id).turns[0].corrections == 0
  })
}

test "pressing again while a reading is on its way does nothing" with scenarios, test_tabs {
  play(() => {
    lab = new_lab()
    open_next_session(lab)
    ann = lab.ann.open_tab("/studies/{lab.id}")
    ann.set_network(:late_request(1500ms))
    enter(ann, "50")
    wait(1s)
    expect ann.attribute(css("form.reading"), "aria-busy") == "true"
    ann.click("Seal this reading")
    wait(5s)
    expect ann.is_visible("1 of 3 measured") and not ann.screen().contains("wasn't saved")
  })
}

test "a measurer is told if the session ends while their reading is on its way"
    with scenarios, test_tabs {
  play(() => {
    lab = new_lab()
    open_next_session(lab)
    ann = lab.ann.open_tab("/studies/{lab.id}")
    ann.set_network(:late_request(3s))
    enter(ann, "50")
    draw_next(lab)
    wait(5s)
    expect ann.screen().contains("has ended, so this wasn't saved")
    expect ann.is_visible("hal is labeling for session 2")
  })
}

test "a measurer withdraws a reading, after being asked" with scenarios, test_tabs {
  play(() => {
    lab = new_lab()
    open_next_session(lab)
    (ann, code) = (lab.ann.open_tab("/studies/{lab.id}"), next_turn(lab.ann, lab.id).value.code)
    enter(ann, "50")
    wait(1s)
    ann.click("{code}, sealed")
    ann.click("Withdraw my reading")
    expect sheet_of(lab.ann, lab.id).turns[0].status is :sealed
    ann.click("Withdraw")
    expect ann.is_visible("{code}, skipped") and ann.is_visible("0 of 3 measured")
  })
}
