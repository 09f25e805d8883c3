// Where an invitation leads.
import router
import ../../src/team
import ./layout { MemberLayout }

view JoinScreen(invitation: Text) at "/join/{invitation}" in MemberLayout {
  live invited = await Server.team.preview(invitation)
  live details = @invited.details

  <title>"Join {@details.title}"</title>
  <div class="card stack notice">
    <h1>{@details.title}</h1>
    if @invited.study_id is some(id) {
      <p>"You're in this study already."</p>
      <a class="button primary" href="/studies/{id}">"Open the study"</a>
    } else {
      <p>
        "{@invited.helper_name} invites you to measure: {@details.quantity}, in {@details.unit}."
      </p>
      <p class="muted">
        "Your readings stay sealed until the study is closed. Then everyone in it sees them, under your name."
      </p>
      <button
        class="primary"
        on.click={
          id = await Server.team.accept(invitation)
          router.replace("/studies/{id}")
        }
      >
        "Join as a measurer"
      </button>
    }
  </div>
}
