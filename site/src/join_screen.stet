// Where an invitation leads.
import router
import ../../src/team
import ./layout { MemberLayout }

view JoinScreen(invitation: Text) at "/join/{invitation}" in MemberLayout {
  live invited = await Server.team.preview(invitation)
  live details = @invited.details

  // This address stops working if the invitation is replaced, so they wait at the study's own.
  task go_and_wait {
    restart on @invited.offer

    if @invited.offer is :waiting(id) { router.replace("/studies/{id}") }
  }

  <title>"Join {@details.title}"</title>
  <div class="card stack notice">
    <h1>{@details.title}</h1>
    if @invited.offer is :in_already(id) {
      <p>"You're in this study already."</p>
      <a class="button primary" href="/studies/{id}">"Open the study"</a>
    } else {
      <p>
        "{@invited.helper_name} invites you to measure: {@details.quantity}, in {@details.unit}."
      </p>
      <p class="muted">
        "Your readings stay sealed until the study is closed. Then everyone in it sees them, under your name."
      </p>
      if @invited.offer is not :join {
        <p>"Measuring has begun, so {@invited.helper_name} has to let you in."</p>
      }
      <button
        class="primary"
        on.click={
          id = await Server.team.accept(invitation)
          router.replace("/studies/{id}")
        }
      >
        if @invited.offer is :join { "Join as a measurer" } else { "Ask to join" }
      </button>
    }
  </div>
}
