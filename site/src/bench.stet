// A measurer's side of an open study.
import icons { Icon }
import ../../src/sheet { Sheet, Status, Turn }
import ../../src/study { Details }
import ./reading_form { ReadingForm }

pub view Bench(id: Text, details: Details, helper_name: Text, sheet: Sheet) {
  var revisited: Text? = none
  live next = sheet.turns.first_where(turn => turn.status is :waiting)
  live current = sheet.turns.first_where(turn => turn.code == @revisited) else @next

  if sheet.turns.is_empty() {
    <Waiting helper_name={helper_name} session_number={sheet.session_number}/>
  } else {
    <div class="bench">
      if @current is some(turn) {
        <ReadingForm
          key={turn.code}
          id={id}
          details={details}
          turn={turn}
          on.done={@revisited = none}
        />
      } else {
        <Finished helper_name={helper_name} sheet={sheet}/>
      }
      <TurnList sheet={sheet} current={@current?.code} on.revisit={@revisited = value}/>
    </div>
  }
}

view Waiting(helper_name: Text, session_number: Int) {
  <div class="card stack notice">
    <Icon name={icons.eye_off} class="emblem"/>
    if session_number == 0 {
      <h2>"{helper_name} is getting the specimens ready"</h2>
    } else {
      <h2>"{helper_name} is labeling for session {session_number}"</h2>
    }
    <p class="muted">
      "No peeking. Your first code will appear here as soon as the session opens."
    </p>
  </div>
}

view Finished(helper_name: Text, sheet: Sheet) {
  live skipped = sheet.turns.count(turn => turn.status is :skipped)

  <div class="card stack notice">
    <Icon name={icons.circle_check} class="emblem"/>
    <h2>"That's all for session {sheet.session_number}"</h2>
    if @skipped > 0 {
      <p>
        "You skipped {@skipped.with_noun("code", "codes")}, which you can go back to until the session ends."
      </p>
    }
    <p class="muted">
      "Keep your numbers to yourself. {helper_name} will start another session, or close the study."
    </p>
  </div>
}

view TurnList(sheet: Sheet, current: Text?, on.revisit: Text) {
  live sealed = sheet.turns.count(turn => turn.status is :sealed)

  <div class="stack">
    <hgroup>
      <h2>"Session {sheet.session_number}"</h2>
      <p role="status">"{@sealed} of {sheet.turns.size} measured"</p>
    </hgroup>
    <progress aria-label="Measured" value={@sealed} max={sheet.turns.size}></progress>
    <ol class="turns">
      for turn in sheet.turns {
        <li>
          <button
            class="plain turn-{turn.status.name}"
            aria-label="{turn.code}, {turn.status.name}"
            aria-current={if turn.code == current { "step" }}
            disabled={turn.status is :waiting}
            on.click={on.revisit(turn.code)}
          >
            <StatusIcon status={turn.status}/>
            {turn.code}
          </button>
        </li>
      }
    </ol>
    <p class="muted">
      "Mistyped one? Choose its code and enter it again. You won't be shown the old value."
    </p>
  </div>
}

view StatusIcon(status: Status) {
  match status {
    :waiting => <Icon name={icons.circle_dashed}/>
    :skipped => <Icon name={icons.skip_forward}/>
    :sealed => <Icon name={icons.lock}/>
  }
}
