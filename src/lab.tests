// A lab of three people, and the steps that take its study from a list to its results. The scenes
// share these, and get their people from account.tests.
import calls { Seen }
import server/scenarios { TestClient }
import ./account { joined }
import ./desk { Desk }
import ./entry { Reading }
import ./readings
import ./results { Results }
import ./sessions { Standing }
import ./sheet { Sheet, Turn }
import ./specimens
import ./studies
import ./study { Details }
import ./study_page
import ./team

pub fn leaves() -> Details {
  Details { title: "Oak leaves", quantity: "Blade length", unit: "mm", method: "Tip to stalk." }
}

pub data Lab { id: Text, hal: TestClient, ann: TestClient, bo: TestClient }

// Hal is the helper of a study that Ann and Bo have joined. After the first three, its leaves are
// called "Leaf 4" and so on.
pub fn new_lab(leaf_count: Int = 3) -> Lab {
  (hal, ann, bo) = (joined("hal"), joined("ann"), joined("bo"))
  id = hal.send(Server.studies.create(leaves()))
  more = List.filled_by(leaf_count - 3, it => "\nLeaf {it + 4}")
  hal.send(Server.specimens.add(id, "Torn\nSpotted\nCurled" + more.join("")))
  invitation = desk_of(hal, id).invitation
  _ = ann.send(Server.team.accept(invitation))
  _ = bo.send(Server.team.accept(invitation))
  Lab { id, hal, ann, bo }
}

// ## What each person is sent

pub fn desk_of(client: TestClient, id: Str) -> Desk {
  :desk(shown) = client.send(Server.study_page.open(id)).content else panic("they have no desk")
  shown
}

pub fn sheet_of(client: TestClient, id: Str) -> Sheet {
  :sheet(shown) = client.send(Server.study_page.open(id)).content else panic("they have no sheet")
  shown
}

pub fn results_of(client: TestClient, id: Str) -> Results {
  :results(shown) = client.send(Server.study_page.open(id)).content else panic("it's still open")
  shown
}

pub fn latest_key(lab: Lab) -> List<Text> { desk_of(lab.hal, lab.id).key_rows.map(row => row.code) }

// ## The helper's steps

pub fn as_it_stands(lab: Lab) -> Seen<Standing> { Seen.of(desk_of(lab.hal, lab.id).standing) }

pub fn draw_next(lab: Lab) {
  desk = desk_of(lab.hal, lab.id)
  lab.hal.send(Server.sessions.draw_codes(Seen.of(desk.standing), desk.missing))
}

pub fn draw_key(lab: Lab) -> List<Text> {
  draw_next(lab)
  latest_key(lab)
}

pub fn open_labeled(lab: Lab) {
  desk = desk_of(lab.hal, lab.id)
  lab.hal.send(Server.sessions.open(Seen.of(desk.standing), desk.measurers.map(it => it.id)))
}

pub fn open_next_session(lab: Lab) {
  draw_next(lab)
  open_labeled(lab)
}

pub fn close(lab: Lab) {
  desk = desk_of(lab.hal, lab.id)
  lab.hal.send(Server.sessions.close_study(Seen.of(desk.standing), desk.missing))
}

// ## A measurer's steps

// Returns the id by which the helper can answer them.
pub fn ask_to_join(lab: Lab, person: TestClient) -> Text {
  _ = person.send(Server.team.accept(desk_of(lab.hal, lab.id).invitation))
  desk_of(lab.hal, lab.id).waiting.last()?.id else panic("nobody is waiting")
}

pub fn next_turn(measurer: TestClient, id: Str) -> Seen<Turn> {
  turns = sheet_of(measurer, id).turns
  Seen.of(turns.first_where(turn => turn.status is :waiting) else panic("they have finished"))
}

// One person's readings in one session, in the order of the leaves. None is a skip.
pub type Round = List<Reading?>

// Goes through the open session, and answers for each leaf.
pub fn measure(lab: Lab, measurer: TestClient, readings: Round) {
  key = latest_key(lab)
  for _ in key {
    turn = next_turn(measurer, lab.id)
    match readings[key.find(turn.value.code) else panic("it isn't in the key")] {
      some(reading) => measurer.send(Server.readings.record(lab.id, turn, reading))
      none => measurer.send(Server.readings.skip(lab.id, turn))
    }
  }
}

// A lab whose last session is still open. Each has Ann's round and then Bo's, which is empty if
// they didn't come. Ann's first says how many leaves there are.
pub fn lab_with(sessions: List<(Round, Round)>) -> Lab {
  lab = new_lab(sessions[0].0.size)
  for (anns, bos) in sessions {
    open_next_session(lab)
    if not anns.is_empty() { measure(lab, lab.ann, anns) }
    if not bos.is_empty() { measure(lab, lab.bo, bos) }
  }

  lab
}
