// Starting a study, from nothing or like another.
import editing { Draft }
import router
import ../../src/studies { Template }
import ../../src/study { Details }
import ./details_form { DetailsFields }
import ./layout { MemberLayout }

view NewStudyScreen() at "/new" in MemberLayout {
  var draft = Draft<Details>.blank()

  <Heading/>
  <form
    class="card"
    edits={edit @draft}
    key={1}
    on.submit={
      id = await Server.studies.create(form)
      router.push("/studies/{id}")
    }
  >
    <DetailsFields details={edit @draft}/>
    <Buttons on.cancel={router.push("/")}/>
  </form>
}

view AnotherStudyScreen(id: Text) at "/studies/{id}/another" in MemberLayout {
  live template = await Server.studies.template(id)

  // These don't follow the old study, so the form stays as it is if that's edited or deleted.
  var first_details = @template?.details

  if @first_details is some(details) {
    <Heading/>
    <AnotherStudyForm id={id} details={details} template={@template}/>
  } else {
    <h1>"That study doesn't exist, or you aren't in it."</h1>
    <a href="/">"Go to your studies"</a>
  }
}

view AnotherStudyForm(id: Text, details: Details, template: Template?) {
  var draft = Draft<Details>.blank().preset((edit new) => new.set(details))

  <form
    class="card"
    edits={edit @draft}
    key={id}
    on.submit={
      new_id = await Server.studies.create_like(id, form)
      router.push("/studies/{new_id}")
    }
  >
    <DetailsFields details={edit @draft}/>
    <p role="status">{what_is_carried_over(template)}</p>
    // Going back keeps the choices that are in a report's address.
    <Buttons on.cancel={router.return_to("/studies/{id}")}/>
  </form>
}

fn what_is_carried_over(template: Template?) -> Text {
  found = template else return "The old study has been deleted, or you're no longer in it."
  match found.specimen_count {
    some(count) => "{count.with_noun("specimen", "specimens")} will be carried over."
    none => "No specimens will be carried over, since only the helper may see their names while the old study is open. List your own in the new one, or come back once it's closed."
  }
}

view Heading() {
  <title>"Start a study"</title>
  <hgroup>
    <h1>"Start a study"</h1>
    <p>
      "You'll be its helper. A helper knows the codes, so they can't measure. If you want to measure, have a friend start it."
    </p>
  </hgroup>
}

view Buttons(on.cancel) {
  <footer>
    <button type="button" on.click={on.cancel()}>"Cancel"</button>
    <button class="primary">"Create study"</button>
  </footer>
}
