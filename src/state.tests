// These tests break each rule and invariant on purpose. The mutations never do, so nothing else
// would notice if a rule were weakened or removed.
import server/private_rows { Private }
import ./lab { leaves }
import ./study { Session }

fn hals_study() -> Study {
  Study {
    helper_id: "hal",
    details: leaves(),
    created_at: Moment.epoch(),
    invitation: "OAK",
    measurer_ids: ["ann"],
    specimens: ["Torn", "Spotted"],
    sessions: [Session("oak", ["B", "A"]), Session("oak", ["C", "D"])],
  }
}

// Hal has ended the second session, and is labeling for a third.
fn between_sessions() -> Study {
  Study { ..hals_study(), upcoming: Session("oak", ["F", "E"]) }
}

// Hal is labeling for the first session.
fn not_begun() -> Study { Study { ..between_sessions(), sessions: [] } }

fn another() -> Study { Study { ..hals_study(), invitation: "ELM", sessions: [] } }

fn skipped() -> Entry { Entry { reading: none, corrections: 0 } }

// Returns whether the rules let `user_id` make this edit, starting from Hal's study and `others`
// more of his.
fn is_allowed(
  user_id: Str,
  role: Int = 0,
  study: Study = hals_study(),
  others: Int = 0,
  make_edit: fn(edit State),
) -> Bool {
  var before = State {}
  before.studies.insert("oak", study)
  for i in 0..others {
    before.studies.insert("ash {i}", Study { ..another(), invitation: "ASH {i}" })
  }

  before.entries.insert(("oak", "ann", "A"), skipped())
  var after = copy before, tx = saved_state.fake_tx(user_id, Moment.epoch(), role)
  make_edit(edit after)
  saved_state.run_rules(before, after, edit tx)
  tx.broken_rule is none
}

test "only staff can set someone else's name" {
  expect is_allowed("ann", current => current.names.put("ann", "Ann"))
  expect not is_allowed("bo", current => current.names.put("ann", "Ann"))
  expect is_allowed("bo", Role.staff.rank(), current => current.names.put("ann", "Ann"))
}

fn may_edit(user_id: Str, from: Study = hals_study(), make_edit: fn(edit Study)) -> Bool {
  is_allowed(user_id, study: from, db => { _ = db.studies.update("oak", make_edit) })
}

test "a study's helper is whoever started it" {
  expect is_allowed("hal", db => db.studies.put("elm", another()))
  expect not is_allowed("ann", db => db.studies.put("elm", another()))
  expect not may_edit(each("hal", "cy"), study => { study.helper_id = "cy" })
}

test "nobody starts a study beyond their limit" {
  expect is_allowed("hal", others: 198, db => db.studies.put("elm", another()))
  expect not is_allowed("hal", others: each(199, 250), db => db.studies.put("elm", another()))

  // Ann measures in every one of Hal's.
  anns = Study { ..another(), helper_id: "ann", measurer_ids: [] }
  expect is_allowed("ann", others: 250, db => db.studies.put("elm", anns))
}

test "an account that's over the limit can go on with its studies" {
  expect is_allowed("hal", others: 250, db => db.studies.put("oak", between_sessions()))
  expect is_allowed("hal", others: 250, db => db.studies.remove("ash 0"))
}

test "only the helper changes a study, but others may join" {
  expect may_edit("hal", study => { study.details.title = "Elms" })
  expect may_edit("cy", from: not_begun(), study => study.measurer_ids.push("cy"))
  expect may_edit("cy", study => study.waiting_ids.push("cy"))
  expect not may_edit("cy", study => study.waiting_ids.push("di"))
  expect not may_edit("ann", study => { study.details.title = "Elms" })
  expect not may_edit("ann", study => study.measurer_ids.push("cy"))
  expect not is_allowed("ann", db => db.studies.remove("oak"))
  expect not may_edit("cy", study => {
    study.measurer_ids.push("cy")
    study.closed_at = Moment.epoch()
  })
}

test "once measuring begins, only the helper lets someone in" {
  begun = each(hals_study(), between_sessions())
  expect not may_edit("cy", from: begun, study => study.measurer_ids.push("cy"))
  expect not may_edit("hal", from: begun, study => study.measurer_ids.push("cy"))

  asked = Study { ..begun, waiting_ids: ["cy"] }
  expect may_edit("hal", from: asked, study => study.measurer_ids.push("cy"))
  expect not may_edit(each("cy", "ann"), from: asked, study => study.measurer_ids.push("cy"))
}

test "nobody waits for a closed study" {
  asked = Study { ..hals_study(), waiting_ids: ["cy"] }
  expect not may_edit("hal", from: asked, study => { study.closed_at = Moment.epoch() })
  expect may_edit("hal", from: asked, study => {
    study.closed_at = Moment.epoch()
    study.waiting_ids.clear()
  })
}

test "the helper never measures" {
  expect not may_edit("hal", from: not_begun(), study => study.measurer_ids.push("hal"))
  expect not may_edit("hal", study => study.measurer_ids.push("hal"))
}

fn may_draw(key: List<Text>) -> Bool {
  may_edit("hal", study => { study.upcoming = Session("oak", key) })
}

test "each session gives each specimen one new code" {
  expect may_draw(["F", "E"])
  expect not may_draw(["E"]) and not may_draw(["E", "F", "G"])
  expect not may_draw(["E", "E"]) and not may_draw(["E", each("A", "D")])
}

test "codes that have been drawn are tested again if anything around them changes" {
  expect not may_edit("hal", from: not_begun(), study => study.specimens.push("Late"))
  expect not may_edit("hal", from: not_begun(), study => { study.upcoming = Session("oak", ["G"]) })
  expect not may_edit(
    "hal",
    from: not_begun(),
    study => study.sessions.push(study.upcoming else never),
  )
}

fn open_upcoming(edit study: Study) { study.sessions.push(study.upcoming.take() else never) }

test "a session is opened only with the codes that were drawn, for the same specimens" {
  labeling = each(not_begun(), between_sessions())
  expect may_edit("hal", from: labeling, study => open_upcoming(edit study))
  expect not may_edit("hal", from: labeling, study => {
    study.upcoming = Session("oak", ["E", "F"])
    open_upcoming(edit study)
  })

  expect not may_edit("hal", from: labeling, study => {
    study.specimens.reverse()
    open_upcoming(edit study)
  })

  expect not is_allowed("hal", db => db.studies.put("elm", Study {
    ..hals_study(),
    invitation: "ELM",
    sessions: [Session("elm", ["A", "B"])],
  }))
}

test "what's being measured is fixed once measuring begins" {
  expect not may_edit("hal", study => study.specimens.reverse())
  expect not may_edit("hal", study => { study.details.unit = "cm" })
  expect not may_edit("hal", study => { study.details.quantity = "Blade width" })
  expect may_edit("hal", study => { study.details.method = "Lay it flat." })
  expect not may_edit("hal", study => { study.sessions[0] = Session("oak", ["A", "B"]) })
  expect not may_edit("hal", study => study.sessions.push(Session("oak", ["A", "B"])))
  expect not may_edit("hal", study => study.sessions.clear())
  expect not is_allowed("hal", db => db.studies.remove("oak"))
}

test "a measurer enters only their own readings, in the open session" {
  expect is_allowed("ann", db => db.entries.put(("oak", "ann", "C"), skipped()))
  expect not is_allowed("hal", db => db.entries.put(("oak", each("ann", "hal"), "C"), skipped()))
  expect not is_allowed("ann", db => db.entries.put(("oak", "ann", "B"), skipped()))
  expect not is_allowed("ann", db => db.entries.put(("elm", "ann", "C"), skipped()))
  expect not is_allowed("ann", db => db.entries.remove(("oak", "ann", "A")))
}

test "nothing is entered between sessions, for the one that has ended or the next" {
  key = ("oak", "ann", each("C", "E"))
  expect not is_allowed("ann", study: between_sessions(), db => db.entries.put(key, skipped()))
}

test "nobody who has answered is removed" {
  with_bo = Study { ..hals_study(), measurer_ids: ["bo", "ann"] }
  expect may_edit("hal", from: with_bo, study => { study.measurer_ids = ["ann"] })
  expect not may_edit("hal", from: with_bo, study => { study.measurer_ids = ["bo"] })
  expect not is_allowed("hal", study: not_begun(), db => db.studies.remove("oak"))
  expect not may_edit("hal", study => study.measurer_ids.clear())
}

test "a closed study never changes" {
  closed = Study { ..hals_study(), closed_at: Moment.epoch() }
  expect not is_allowed("hal", study: closed, db => db.studies.put("oak", hals_study()))
  expect not is_allowed("ann", study: closed, db => db.entries.put(("oak", "ann", "C"), skipped()))
}

test "a key is sealed under its own study" {
  expect not may_edit("hal", study => { study.upcoming = Session("elm", ["F", "E"]) })

  copied = Study { ..not_begun(), invitation: "ELM" }
  expect not is_allowed("hal", db => db.studies.put("elm", copied))

  // This is how a new release sees a saved study.
  expect changes.keeps_own_keys("oak", none, hals_study())
  expect not changes.keeps_own_keys("elm", none, hals_study())
}

test "a reading is sealed under its own study" {
  owner = each("oak", "elm", "ann")
  entry = Entry { reading: Private(owner, 5), corrections: 0 }
  expect is_allowed("ann", db => db.entries.put(("oak", "ann", "C"), entry)) == (owner == "oak")
}

test "a measurer is listed once" {
  expect not may_edit(each("ann", "hal"), study => study.measurer_ids.push("ann"))
  expect not may_edit("hal", from: not_begun(), study => {
    study.measurer_ids = ["bo", "ann", "bo"]
  })
}
