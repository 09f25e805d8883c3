import calls { Seen }
import server/access_test { Customer }
import server/scenarios { Reply, TestClient, anonymous, checkpoint }
import server/two_worlds
import ./account { joined, mailed_code, signed_in }
import ./lab {
  Lab, as_it_stands, ask_to_join, close, desk_of, draw_next, leaves, new_lab, next_turn,
  open_labeled, open_next_session,
}
import ./people { invited }
import ./main { play }
import ./readings
import ./reset
import ./sessions { Standing }
import ./specimens
import ./studies
import ./study { Details }
import ./study_page
import ./team

// This fails if a user can see or change what's another's, or use what's only for staff. It finds
// each export by itself.
test "each route keeps users apart" with scenarios {
  set_time_limit(5m)
  access_test.run(play, set_up_users, [
    :shared("/_calls/account/join"),
    :shared("/_calls/reset/*"),
    :shared_input("/_calls/team/*", "invitation"),  // It works for whoever has it.
  ])
}

// Each of the tests below plays a scene twice, changing only a secret, and fails if any route then
// sends an outsider something different.

test "while a study is open, nobody can tell what a reading was" with scenarios {
  set_time_limit(5m)
  two_worlds.run(play, worlds => record_secretly(edit worlds), except: [
    "POST /_calls/sessions/close_study",
  ])
}

// two_worlds needs an owner who can see the secret, and here even Ann mustn't. So a witness from
// outside the study notes each reading in the title of a study of their own.
fn record_secretly(edit worlds: two_worlds.Worlds) {
  (lab, witness) = (new_lab(), joined("witness"))
  outsiders = [copy lab.ann, copy lab.bo, copy lab.hal]
  _ = worlds.secretly_either(
    owner: witness,
    outsiders: outsiders,
    () => record_in_two_sessions(lab, witness, 61.5),
    () => record_in_two_sessions(lab, witness, 0),
  )

  answer_a_request(lab, outsiders)
  reset_passwords(outsiders)
}

// two_worlds can't make up the id of someone who is waiting.
fn answer_a_request(lab: Lab, outsiders: [TestClient]) {
  letting_in = Server.team.let_in(lab.id, ask_to_join(lab, joined("latecomer")))
  for outsider in outsiders { _ = outsider.post_call(letting_in) }
}

// two_worlds can't make up a mailed link. Each is for a spare account, since it signs that out.
fn reset_passwords(outsiders: [TestClient]) {
  for i, outsider in outsiders {
    _ = joined("spare{i}")
    since = checkpoint()
    outsider.send(Server.reset.send_link("spare{i}@example.com"))
    outsider.send(Server.reset.set_password(mailed_code("spare{i}", since), "another-password"))
  }
}

fn record_in_two_sessions(lab: Lab, witness: TestClient, reading: Reading) -> Reply {
  for _ in 0..2 {
    open_next_session(lab)
    lab.ann.send(Server.readings.record(lab.id, next_turn(lab.ann, lab.id), reading))
  }

  witness.post_call(Server.studies.create(Details { ..leaves(), title: "Ann read {reading}" }))
}

// Both worlds draw the same codes, and give them to the same places in the list.
test "while a study is open, only its helper can tell what each specimen is called" with scenarios {
  set_time_limit(5m)
  two_worlds.run(play, worlds => {
    lab = new_lab()
    outsiders = [copy lab.ann, joined("mal"), signed_in("admin")]
    _ = worlds.secretly_either(
      owner: lab.hal,
      outsiders: outsiders,
      () => lab.hal.post_call(Server.specimens.add(lab.id, "Large\nSmall")),
      () => lab.hal.post_call(Server.specimens.add(lab.id, "Small\nLarge")),
    )

    open_next_session(lab)
    measure_and_guess(lab, outsiders, ["Torn", "Spotted", "Curled", "Large", "Small"])
    _ = desk_of(lab.ann, lab.ann.send(Server.studies.create_like(lab.id, leaves())))
    answer_a_request(lab, outsiders)
    reset_passwords(outsiders)
  })
}

// The worlds differ in their specimens, their sessions, their codes and a reading.
test "someone who only asked to join learns nothing of the study, even once it's closed"
    with scenarios {
  set_time_limit(5m)
  two_worlds.run(play, worlds => {
    (lab, cy) = (new_lab(), joined("cy"))
    _ = worlds.secretly_either(
      owner: lab.hal,
      outsiders: [copy cy],
      () => measure_secretly(lab, "Large", sessions: 1, reading: 61.5),
      () => measure_secretly(lab, "Small\nTiny", sessions: 2, reading: 0),
    )

    cy_id = ask_to_join(lab, cy)
    (seen, turn) = (as_it_stands(lab), next_turn(lab.bo, lab.id))
    refusals = [
      cy.post_call(Server.team.let_in(lab.id, cy_id)),
      cy.post_call(Server.readings.skip(lab.id, turn)),
      cy.post_call(Server.sessions.close_study(seen, 99)),
      cy.post_call(Server.studies.create_like(lab.id, leaves())),
    ]

    for refusal in refusals { expect refusal.status() == 404 }

    _ = cy.send(Server.study_page.open(lab.id))
    _ = cy.send(Server.team.my_requests())
    _ = cy.send(Server.studies.mine())
    close(lab)
    reset_passwords([cy])
  })
}

fn measure_secretly(lab: Lab, names: Str, sessions: Int, reading: Reading) -> Reply {
  lab.hal.send(Server.specimens.add(lab.id, names))
  for _ in 0..sessions { open_next_session(lab) }
  lab.ann.post_call(Server.readings.record(lab.id, next_turn(lab.ann, lab.id), reading))
}

// A search found these. As seeds, they draw the same two codes in opposite orders.
const mirrored_seeds = ["00000000000000000000000000002443", "00000000000000000000000000003046"]

test "while a study is open, only its helper can tell which code is which specimen" with scenarios {
  set_time_limit(5m)
  with Loading = Load {} {
    with Random = LoadedDice {} { two_worlds.run(play, worlds => draw_secretly(edit worlds)) }
  }
}

fn draw_secretly(edit worlds: two_worlds.Worlds) {
  lab = new_lab()
  outsiders = [copy lab.ann, joined("mal"), signed_in("admin")]
  lab.hal.send(Server.specimens.remove(lab.id, "Curled"))
  _ = worlds.secretly_either(
    owner: lab.hal,
    outsiders: outsiders,
    () => draw_from(lab, mirrored_seeds[0]),
    () => draw_from(lab, mirrored_seeds[1]),
  )

  expect as_it_stands(lab).value.codes == ["K7VK", "T9CC"]
  open_labeled(lab)
  measure_and_guess(lab, outsiders, ["Torn", "Spotted"])
  answer_a_request(lab, outsiders)
  reset_passwords(outsiders)
}

fn draw_from(lab: Lab, seed: Str) -> Reply {
  seen = as_it_stands(lab)
  Loading.set(seed)
  reply = lab.hal.post_call(Server.sessions.draw_codes(seen, 0))
  Loading.set("")
  reply
}

shared port Loading = Load { set, get }

type Load { seed: Text = "" }

fn Load.set(edit self, seed: Str) { @seed = seed }
fn Load.get(self) -> List<u8> { @seed.bytes.list() }

// Gives the seed that's been set to whoever asks for that many random bytes.
type LoadedDice {}

LoadedDice is Random {
  forward below

  fn bytes(self, n: Int) -> List<u8> {
    seed = Loading.get()
    if n == seed.size { seed } else { Random.bytes(n) }
  }
}

// Closing takes the list of specimens, so its refusal mustn't say whether a guess was right.
fn measure_and_guess(lab: Lab, outsiders: [TestClient], names: List<Text>) {
  lab.ann.send(Server.readings.record(lab.id, next_turn(lab.ann, lab.id), 5))
  lab.ann.send(Server.readings.skip(lab.id, next_turn(lab.ann, lab.id)))
  guess = Seen.of(Standing { ..as_it_stands(lab).value, specimens: names })
  for i, outsider in outsiders {
    expect outsider.send(Server.sessions.close_study(guess, 99)) fails e
      and e.kind == if i == 0 { :forbidden } else { :not_found }
  }
}

test "only staff can tell what a member's email address is" with scenarios {
  set_time_limit(5m)
  two_worlds.run(play, worlds => {
    (admin, (bo, _)) = (signed_in("admin"), invited("bo"))
    _ = worlds.secretly_either(
      owner: admin,
      outsiders: [bo, anonymous()],
      () => admin.post_call(Server.people.invite("Ann", "ann@example.com", :member)),
      () => admin.post_call(Server.people.invite("Ann", "amy@example.com", :member)),
    )
  })
}

// List what a lower role may use after `except`, so that a route that's added later is refused too.
const only_for_admins = """
  /_calls/people/* except /_calls/people/list /_calls/people/invite /_calls/people/withdraw
  /_calls/people/set_disabled
  """

// This is called for each of two users, on one server. If the test can't make an export work, it
// prints a line to add here, and a release waits for that.
fn set_up_users(name: Str) -> Customer {
  (user, signed_out, admin) = (joined(name), joined("old-{name}"), signed_in("admin"))
  expect signed_out.post("/_calls/sign_out", "").status() == 204
  ((clerk, _), (leaver, leaver_id)) =
    (invited("clerk-{name}", :staff), invited("left-{name}", :staff))
  partner = joined("partner-{name}")
  latecomer = joined("late-{name}")
  set_up_studies(name, user, partner, latecomer)
  Customer {
    people: [user, partner, latecomer],
    staff: [copy admin, copy clerk],  // They may see every user's data.
    staff_only: ["/_calls/people/*"],
    refused: [(signed_out, "/_calls/account/my_name"), (clerk, only_for_admins)],
    leavers: [(leaver, admin.new_call(Server.people.set_disabled(leaver_id, true)))],
  }
}

// Leaves a study at each stage, so that every export has something to work on.
fn set_up_studies(name: Str, helper: TestClient, partner: TestClient, latecomer: TestClient) {
  close(measured(lab_for(name, helper, partner)))
  measuring = measured(lab_for(name, helper, partner))
  open_next_session(measuring)
  _ = ask_to_join(measuring, latecomer)
  _ = ask_to_join(measured(lab_for(name, partner, latecomer)), helper)
  labeling = lab_for(name, helper, partner)
  draw_next(labeling)
  _ = lab_for(name, helper, partner)
}

fn lab_for(name: Str, helper: TestClient, partner: TestClient) -> Lab {
  id = helper.send(Server.studies.create(Details { ..leaves(), title: "Leaves of {name}" }))
  helper.send(Server.specimens.add(id, "{name} one\n{name} two"))
  _ = partner.send(Server.team.accept(desk_of(helper, id).invitation))
  Lab { id, hal: helper, ann: partner, bo: partner }
}

fn measured(lab: Lab) -> Lab {
  open_next_session(lab)
  lab.ann.send(Server.readings.record(lab.id, next_turn(lab.ann, lab.id), 5))
  lab.ann.send(Server.readings.skip(lab.id, next_turn(lab.ann, lab.id)))
  lab
}
