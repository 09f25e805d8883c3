// Starting another study like one that's there.
import tasks
import server/scenarios { TestClient, kill, start }
import ./account { joined, signed_in }
import ./main { play }
import ./readings { next_turn }
import ./results { close, measure }
import ./sessions { draw_next, open_next_session }
import ./specimens
import ./studies { leaves }
import ./study_page { desk_of, results_of }
import ./team { Lab, ask_to_join, new_lab }

const three: List<Text> = ["Torn", "Spotted", "Curled"]

fn another(person: TestClient, id: Str) -> Text {
  person.send(Server.studies.create_like(id, leaves()))
}

fn specimens_of(helper: TestClient, id: Str) -> List<Text> {
  desk_of(helper, id).standing.specimens
}

fn study_ids(person: TestClient) -> List<Text> {
  person.send(Server.studies.mine()).map(study => study.id)
}

type Reached = listing | labeling | measuring | relabeling | closed

// Once measuring has begun, Ann has readings and Cy has asked to join.
fn lab_at(reached: Reached) -> Lab {
  lab = new_lab()
  if reached is :measuring | :relabeling | :closed {
    open_next_session(lab)
    measure(lab, lab.ann, [1, 2, 3])
    _ = ask_to_join(lab, joined("cy"))
  }

  if reached is :labeling | :relabeling { draw_next(lab) }
  if reached is :closed { close(lab) }
  lab
}

test "only the specimens are carried over, and for a measurer only once the study is closed"
    with scenarios {
  play(() => {
    reached = each(Reached.listing, :labeling, :measuring, :relabeling, :closed)
    lab = lab_at(reached)
    as_it_was = lab.hal.send(Server.study_page.open(lab.id))
    (hals, anns) = (another(lab.hal, lab.id), another(lab.ann, lab.id))
    kill()
    start([])

    expect specimens_of(lab.hal, hals) == three
    expect specimens_of(lab.ann, anns) == if reached is :closed { three } else { [] }
    for desk in [desk_of(lab.hal, hals), desk_of(lab.ann, anns)] {
      expect desk.standing.stage is :listing and desk.session_number == 0
      expect desk.measurers.is_empty() and desk.waiting.is_empty() and desk.labels.is_empty()
    }

    expect lab.hal.send(Server.study_page.open(lab.id)) == as_it_was
    expect study_ids(lab.hal) == [hals, lab.id] and study_ids(lab.ann) == [anns, lab.id]
    expect study_ids(lab.bo) == [lab.id]
  })
}

test "a stranger, an admin or someone who only asked to join can't start another" with scenarios {
  play(() => {
    (lab, cy) = (new_lab(), joined("cy"))
    open_next_session(lab)
    _ = ask_to_join(lab, cy)
    if each(false, true) { close(lab) }
    for outsider in [cy, joined("mal"), signed_in("admin")] {
      expect another(outsider, lab.id) fails e and e.kind is :not_found
      expect study_ids(outsider).is_empty()
    }
  })
}

test "measuring and closing the new study changes nothing in the old one" with scenarios {
  play(() => {
    lab = lab_at(:measuring)
    as_it_was = desk_of(lab.hal, lab.id)
    second = Lab { ..lab, id: another(lab.hal, lab.id) }
    _ = lab.ann.send(Server.team.accept(desk_of(lab.hal, second.id).invitation))
    open_next_session(second)
    measure(second, lab.ann, [7, none, 9])
    close(second)
    expect desk_of(lab.hal, lab.id) == as_it_was

    close(lab)
    expect results_of(lab.ann, second.id).slots.map(slot => slot.reading) == [7, none, 9]
    expect results_of(lab.ann, lab.id).slots.filter_map(slot => slot.reading) == [1, 2, 3]
  })
}

test "if the old study changes or goes at the same time, the new one is whole or isn't started"
    with scenarios {
  play(() => {
    lab = new_lab()
    replies = simulate(only: [], () => tasks.map_index(3, i => match i {
      0 => lab.hal.post_call(Server.studies.create_like(lab.id, leaves()))
      1 => lab.hal.post_call(Server.specimens.add(lab.id, "Pale\nLarge"))
      else => lab.hal.post_call(Server.studies.delete(lab.id))
    }))

    lists = study_ids(lab.hal).map(id => specimens_of(lab.hal, id))
    if replies[0].status() == 200 {
      expect lists == [three] or lists == [three + ["Pale", "Large"]]
    } else {
      expect replies[0].status() == 404 and lists.is_empty()
    }
  })
}
