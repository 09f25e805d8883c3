// The studies that someone takes part in.
import icons { Icon }
import locale
import router
import ../../src/studies { ListedStudy }
import ../../src/team { Request }
import ./layout { MemberLayout }
import ./welcome { HowItWorks }

view HomeScreen() at "/" in MemberLayout {
  live listed = await Server.studies.mine()
  live requests = await Server.team.my_requests()

  <header>
    <h1>"Your studies"</h1>
    <a class="button primary" href="/new"><Icon name={icons.plus}/>"Start a study"</a>
  </header>
  if @listed.is_empty() and @requests.is_empty() {
    <p class="empty">
      "You aren't in a study yet. Start one as its helper, or ask a helper to invite you."
    </p>
  } else {
    <ul class="studies">
      for request in @requests { <RequestCard request={request}/> }
      for study in @listed { <StudyCard study={study}/> }
    </ul>
  }
  <JoinForm/>
  <HowItWorks/>
}

view JoinForm() {
  <form
    class="row join"
    key={1}
    on.submit={
      id = await Server.team.accept(form)
      router.push("/studies/{id}")
    }
  >
    <div>
      <input
        name="invitation"
        aria-label="Invitation"
        placeholder="Type an invitation"
        autocomplete="off"
        required
      />
    </div>
    <button>"Join a study"</button>
  </form>
}

view RequestCard(request: Request) {
  <li class="card study">
    <h2><a href="/studies/{request.study_id}">{request.details.title}</a></h2>
    <p>"{request.details.quantity}, in {request.details.unit}"</p>
    <small class="muted">"You've asked {request.helper_name} to let you in"</small>
    <p class="standing"><span class="badge">"Waiting to join"</span></p>
  </li>
}

view StudyCard(study: ListedStudy) {
  <li class="card study">
    <h2><a href="/studies/{study.id}">{study.details.title}</a></h2>
    <p>"{study.details.quantity}, in {study.details.unit}"</p>
    <small class="muted">
      if study.is_helper { "You're the helper" } else { "You measure" }
      " · Started {locale.moment_date(study.created_at)}"
    </small>
    <p class="standing"><StageBadge study={study}/></p>
  </li>
}

view StageBadge(study: ListedStudy) {
  match study.stage {
    :listing => <span class="badge">"Getting ready"</span>
    :labeling => <span class="badge">"Labeling for session {study.session_number}"</span>
    :measuring if study.unanswered > 0 => <span class="badge warning">
      "Your turn: {study.unanswered} to measure"
    </span>
    :measuring => <span class="badge">"Session {study.session_number} is open"</span>
    :closed => <span class="badge success">"Results are in"</span>
  }
}
