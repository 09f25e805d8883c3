import tasks
import server/scenarios { kill, start }
import ./account { joined, signed_in }
import ./lab {
  as_it_stands, ask_to_join, close, desk_of, draw_next, measure, new_lab, next_turn,
  open_next_session, results_of,
}
import ./main { play }
import ./readings
import ./sessions
import ./specimens
import ./study_page
import ./team

fn readings_in(results: Results, session: Int, measurer: Int) -> List<Figure?> {
  slots = results.slots.filter(slot => slot.session == session and slot.measurer == measurer)
  expect slots.map(slot => Int(slot.specimen)) == [0, 1, 2]
  slots.map(slot => slot.reading)
}

test "closing decodes each reading, and keeps a zero apart from a missing one" with scenarios {
  play(() => {
    (lab, cy) = (new_lab(), joined("cy"))
    open_next_session(lab)
    measure(lab, lab.ann, [0, none, -3.25])
    measure(lab, lab.bo, [4, 5, 6])
    open_next_session(lab)
    lab.hal.send(Server.team.let_in(lab.id, ask_to_join(lab, cy)))
    measure(lab, lab.ann, [7, 8, 9])
    measure(lab, cy, [10, 11, 12])
    close(lab)
    kill()
    start([])

    results = results_of(lab.bo, lab.id)
    expect results == results_of(lab.hal, lab.id)
    expect results.specimens == ["Torn", "Spotted", "Curled"]
    expect results.measurers == ["ann", "bo", "cy"] and results.slots.size == 18
    expect readings_in(results, session: 0, measurer: 0) == [0, none, -3.25]
    expect readings_in(results, session: 0, measurer: 1) == [4, 5, 6]
    expect readings_in(results, session: 0, measurer: 2) == [none, none, none]
    expect readings_in(results, session: 1, measurer: 0) == [7, 8, 9]
    expect readings_in(results, session: 1, measurer: 1) == [none, none, none]
    expect readings_in(results, session: 1, measurer: 2) == [10, 11, 12]
    expect signed_in("admin").send(Server.study_page.open(lab.id)) fails e and e.kind is :not_found
  })
}

test "only the helper closes a study, and a session that never opened doesn't count"
    with scenarios {
  play(() => {
    lab = new_lab()
    expect close(lab) fails e and e.message.contains("No session")
    open_next_session(lab)
    expect lab.ann.send(Server.sessions.close_study(as_it_stands(lab), 6)) fails e
      and e.kind is :forbidden
    draw_next(lab)
    close(lab)
    expect results_of(lab.ann, lab.id).session_count == 1
  })
}

test "a closed study refuses every change, and says why" with scenarios {
  play(() => {
    lab = new_lab()
    open_next_session(lab)
    (desk, seen, turn) = (desk_of(lab.hal, lab.id), as_it_stands(lab), next_turn(lab.ann, lab.id))
    close(lab)
    replies = [
      lab.ann.post_call(Server.readings.record(lab.id, turn, 5)),
      lab.ann.post_call(Server.readings.skip(lab.id, turn)),
      lab.hal.post_call(Server.sessions.draw_codes(seen, 6)),
      lab.hal.post_call(Server.specimens.add(lab.id, "Late")),
      lab.hal.post_call(Server.team.remove(lab.id, desk.measurers[0].id)),
      joined("cy").post_call(Server.team.accept(desk.invitation)),
    ]

    for reply in replies { expect reply.contains("study has been closed") }
  })
}

test "a reading that races the closing is in the results just if its measurer was told so"
    with scenarios {
  play(() => {
    lab = new_lab()
    open_next_session(lab)
    (seen, measurers) = (as_it_stands(lab), [copy lab.ann, copy lab.bo])
    turns = measurers.map(it => next_turn(it, lab.id))
    replies = simulate(only: [], () => tasks.map_index(3, i => {
      if i == 2 {
        return lab.hal.post_call(Server.sessions.close_study(seen, 6))
      }

      measurers[i].post_call(Server.readings.record(lab.id, turns[i], 5))
    }))

    slots = results_of(lab.hal, lab.id).slots
    for i, reply in replies[..2] {
      saved = slots.count(slot => slot.measurer == i and slot.reading == 5)
      expect saved == if reply.status() == 200 { 1 } else { 0 }
      expect reply.status() == 200 or reply.contains("study has been closed")
    }
  })
}
