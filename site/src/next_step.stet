// Tells the helper what to do now, with the buttons that move the study on.
import calls
import widgets/dialog
import ../../src/desk { Desk }
import ../../src/sessions

pub view NextStep(desk: Desk) {
  <div class="card next-step" tabindex="-1">
    match desk.standing.stage {
      :listing => <Listing desk={desk}/>
      :labeling => <Labeling desk={desk}/>
      :measuring => <Measuring desk={desk}/>
      :closed => {}
    }
  </div>
}

view Listing(desk: Desk) {
  live decision = calls.deciding_on(desk.standing)

  <div>
    <h2>"List the specimens, and invite the measurers"</h2>
    <p>
      {desk.why_not_draw else "About ten specimens that cover the usual range give a good picture."}
    </p>
  </div>
  <button
    class="primary"
    disabled={desk.why_not_draw is not none}
    on.click={await Server.sessions.draw_codes(@decision.seen, desk.missing)}
  >
    "Draw codes for session 1"
  </button>
}

view Labeling(desk: Desk) {
  live decision = calls.deciding_on(desk.standing)

  fn discard() {
    detail = "These codes will be thrown away, and you'll label with new ones."
    if await dialog.confirm("Go back to the list?", detail, accept: "Discard the codes") {
      await Server.sessions.discard_codes(@decision.seen)
    }
  }

  <div>
    <h2>"Label the specimens for session {desk.session_number}"</h2>
    <p>
      "Work out of the measurers' sight. "
      if desk.session_number > 1 { "Take off each old label as you put on the new one. " }
      "Then mix the specimens up."
    </p>
  </div>
  <div class="row">
    if desk.session_number == 1 {
      <button on.click={await discard()}>"Change the list"</button>
    } else {
      <CloseButton desk={desk}/>
    }
    <button
      class="primary"
      on.click={await Server.sessions.open(@decision.seen, desk.measurers.map(it => it.id))}
    >
      "Open session {desk.session_number}"
    </button>
  </div>
}

view Measuring(desk: Desk) {
  live decision = calls.deciding_on(desk.standing)

  fn end_session() {
    missing = desk.missing  // The desk may change while they're being asked.
    detail = "{missing_note(missing)} Nobody can add to the session afterward."
    if await dialog.confirm(
      "End session {desk.session_number}?",
      detail,
      accept: "End it and draw codes",
    ) {
      await Server.sessions.draw_codes(@decision.seen, missing)
    }
  }

  <div>
    <h2>"Session {desk.session_number} is being measured"</h2>
    <p>{desk.why_not_draw else advice(desk.session_number)}</p>
  </div>
  <div class="row">
    <CloseButton desk={desk}/>
    if desk.why_not_draw is none {
      <button class="primary" on.click={await end_session()}>"Next session"</button>
    }
  </div>
}

view CloseButton(desk: Desk) {
  live decision = calls.deciding_on(desk.standing)

  fn close() {
    missing = desk.missing  // The desk may change while they're being asked.
    warning =
      "Everyone in the study will see the key and all the readings, so it can't be reopened."
    detail = if desk.standing.stage is :measuring {
      "{missing_note(missing)} {warning}"
    } else {
      warning
    }

    if await dialog.confirm("Close the study?", detail, accept: "Close and decode") {
      await Server.sessions.close_study(@decision.seen, missing)
    }
  }

  <button on.click={await close()}>"Close the study"</button>
}

fn missing_note(missing: Int) -> Text {
  if missing == 0 { return "Every reading is in." }
  "{missing.with_noun("reading", "readings")} will stay missing."
}

table advice(session_number: Int) -> Text {
  1    => "It takes a second session to see how well each person repeats themselves."
  2    => "Two sessions are enough for results, and a third makes them steadier."
  else => "Close the study once everyone has finished, or run another session."
}
