// The helper's list of measurers, and the invitation that adds to it.
import avatar { Avatar }
import browser
import icons { Icon }
import widgets/dialog
import widgets/toasts
import ../../src/desk { Desk, Measurer, Newcomer }
import ../../src/sessions { Standing }
import ../../src/team

pub view TeamPanel(id: Text, desk: Desk) {
  <h2>"Measurers " <span class="badge">"{desk.measurers.size}"</span></h2>
  if desk.measurers.is_empty() {
    <p class="muted">
      "Nobody has joined yet. It takes two to see who reads high and who reads low."
    </p>
  } else {
    <ul class="list team" tabindex="-1">
      for measurer in desk.measurers {
        <MeasurerRow id={id} measurer={measurer} standing={desk.standing}/>
      }
    </ul>
  }
  if not desk.waiting.is_empty() {
    <h3>"Waiting to join " <span class="badge warning">"{desk.waiting.size}"</span></h3>
    <ul class="list newcomers" tabindex="-1">
      for newcomer in desk.waiting { <NewcomerRow id={id} newcomer={newcomer}/> }
    </ul>
  }
  <InvitationCard invitation={desk.invitation}/>
}

view MeasurerRow(id: Text, measurer: Measurer, standing: Standing) {
  fn remove() {
    detail = "The invitation will be replaced, so that they can't use it again."
    if await dialog.confirm(
      "Remove {measurer.name}?",
      detail,
      accept: "Remove",
      is_destructive: true,
    ) {
      await Server.team.remove(id, measurer.id)
    }
  }

  <li>
    <Avatar name={measurer.name}/>
    <div>
      <b>{measurer.name}</b>
      if standing.stage is :measuring {
        total = standing.specimens.size
        <small>
          "{measurer.sealed} of {total} measured"
          if measurer.skipped > 0 { ", {measurer.skipped} skipped" }
        </small>
        <progress
          aria-label="Measured by {measurer.name}"
          value={measurer.sealed}
          max={total}
        ></progress>
      }
    </div>
    if measurer.may_remove {
      <button
        class="ghost icon small"
        aria-label="Remove {measurer.name}"
        on.click={await remove()}
      >
        <Icon name={icons.x}/>
      </button>
    }
  </li>
}

view NewcomerRow(id: Text, newcomer: Newcomer) {
  fn turn_away() {
    detail = "The invitation will be replaced. Anyone else who is waiting keeps their place."
    if await dialog.confirm(
      "Turn {newcomer.name} away?",
      detail,
      accept: "Turn away",
      is_destructive: true,
    ) {
      await Server.team.turn_away(id, newcomer.id)
    }
  }

  <li>
    <Avatar name={newcomer.name}/>
    <b>{newcomer.name}</b>
    <span class="row end">
      <button
        class="small"
        aria-label="Let in {newcomer.name}"
        on.click={await Server.team.let_in(id, newcomer.id)}
      >
        "Let in"
      </button>
      <button
        class="ghost small"
        aria-label="Turn away {newcomer.name}"
        on.click={await turn_away()}
      >
        "Turn away"
      </button>
    </span>
  </li>
}

view InvitationCard(invitation: Text) {
  fn copy_link() {
    if await Clipboard.write("{window.origin}/join/{invitation}") {
      toasts.show("The link is copied.", kind: :success)
    } else {
      toasts.show(
        "This browser wouldn't copy the link. Read out the invitation instead.",
        kind: :warning,
      )
    }
  }

  <div class="card stack invitation">
    <h3>"Invitation"</h3>
    <p class="spelled">{in_fours(invitation)}</p>
    <p class="muted">"Partners can type this on their home screen, or open its link."</p>
    <button on.click={await copy_link()}><Icon name={icons.link}/>"Copy link"</button>
  </div>
}

fn in_fours(text: Str) -> Text {
  text.bytes.chunks(4).map(part => part.utf8_lossy()).join("-")
}
