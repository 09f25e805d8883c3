// Starting a study.
import editing { Draft }
import router
import ../../src/studies
import ../../src/study { Details }
import ./details_form { DetailsFields }
import ./layout { MemberLayout }

view NewStudyScreen() at "/new" in MemberLayout {
  var draft = Draft<Details>.blank()

  <title>"Start a study"</title>
  <hgroup>
    <h1>"Start a study"</h1>
    <p>
      "You'll be its helper. A helper knows the codes, so they can't measure. If you want to measure, have a friend start it."
    </p>
  </hgroup>
  <form
    class="card"
    edits={edit @draft}
    key={1}
    on.submit={
      id = await Server.studies.create(form)
      router.push("/studies/{id}")
    }
  >
    <DetailsFields details={edit @draft}/>
    <footer>
      <button type="button" on.click={router.push("/")}>"Cancel"</button>
      <button class="primary">"Create study"</button>
    </footer>
  </form>
}
