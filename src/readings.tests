import tasks
import server/scenarios { TestClient, kill, start }
import ./account { joined }
import ./main { play }
import ./sessions { as_it_stands, open_next_session }
import ./study_page { desk_of, sheet_of }
import ./team { new_lab }

pub fn next_turn(measurer: TestClient, id: Str) -> Seen<Turn> {
  turns = sheet_of(measurer, id).turns
  Seen.of(turns.first_where(turn => turn.status is :waiting) else panic("they have finished"))
}

test "each measurer gets each code once, in an order of their own" with scenarios {
  play(() => {
    lab = new_lab()
    var orders_differ = false
    for _ in 0..5 {
      open_next_session(lab)
      drawn = desk_of(lab.hal, lab.id).labels.map(label => label.code).sorted()
      anns = sheet_of(lab.ann, lab.id).turns.map(turn => turn.code)
      bos = sheet_of(lab.bo, lab.id).turns.map(turn => turn.code)
      expect anns.sorted() == drawn and bos.sorted() == drawn
      if anns != bos { orders_differ = true }
    }

    expect orders_differ
  })
}

test "a measurer can't jump ahead, but can skip a code and come back to it" with scenarios {
  play(() => {
    lab = new_lab()
    open_next_session(lab)
    second = Seen.of(sheet_of(lab.ann, lab.id).turns[1])
    expect lab.ann.send(Server.readings.record(lab.id, second, 5)) fails e
      and e.message.contains("isn't next")
    lab.ann.send(Server.readings.skip(lab.id, next_turn(lab.ann, lab.id)))
    lab.ann.send(Server.readings.record(lab.id, second, 0))
    turns = sheet_of(lab.ann, lab.id).turns
    expect turns.map(turn => turn.status) == [:skipped, :sealed, :waiting]

    lab.ann.send(Server.readings.record(lab.id, Seen.of(turns[0]), 7))
    expect sheet_of(lab.ann, lab.id).turns[0] == Turn { ..turns[0], status: :sealed }
  })
}

test "a reading is refused before its session opens, and after it ends" with scenarios {
  play(() => {
    lab = new_lab()
    open_next_session(lab)
    late = Server.readings.record(lab.id, next_turn(lab.ann, lab.id), 5)
    lab.hal.send(Server.sessions.draw_codes(as_it_stands(lab)))
    expect lab.ann.send(late) fails e and e.message.contains("has ended")
    expect sheet_of(lab.ann, lab.id).turns.is_empty()
    for label in desk_of(lab.hal, lab.id).labels {
      early = Seen.of(Turn { code: label.code, status: :waiting, corrections: 0 })
      expect lab.ann.send(Server.readings.record(lab.id, early, 5)) fails e and e.kind is :invalid
    }

    lab.hal.send(Server.sessions.open(as_it_stands(lab)))
    expect lab.ann.send(late) fails e and e.message.contains("has ended")
  })
}

test "only a measurer enters readings, and then they can't be removed" with scenarios {
  play(() => {
    lab = new_lab()
    open_next_session(lab)
    recording = Server.readings.record(lab.id, next_turn(lab.ann, lab.id), 5)
    expect lab.hal.send(recording) fails e and e.kind is :forbidden
    expect joined("mal").send(recording) fails e and e.kind is :not_found
    lab.ann.send(recording)

    measurers = desk_of(lab.hal, lab.id).measurers
    expect measurers.map(it => it.may_remove) == [false, true]
    expect lab.hal.send(Server.team.remove(lab.id, measurers[0].id)) fails e
      and e.message.contains("begun measuring")
  })
}

test "of two devices that answer for one code at once, the second is told" with scenarios {
  play(() => {
    lab = new_lab()
    open_next_session(lab)
    turn = next_turn(lab.ann, lab.id)
    replies = tasks.map_index(2, _ => lab.ann.post_call(Server.readings.record(lab.id, turn, 5)))
    expect replies.count(reply => reply.contains("on another screen")) == 1
  })
}

test "a reading is saved once, even if the server crashes or its disk fails" with scenarios {
  play(() => {
    lab = new_lab()
    open_next_session(lab)
    recording = Server.readings.record(lab.id, next_turn(lab.ann, lab.id), 5)
    same_call = lab.ann.with_header("idempotency-key", "first-reading")
    _ = simulate(() => same_call.post_call(recording))
    same_call.send(recording)
    turns = sheet_of(lab.ann, lab.id).turns
    expect turns.map(turn => turn.status) == [:sealed, :waiting, :waiting]
    expect turns[0].corrections == 0
  })
}
