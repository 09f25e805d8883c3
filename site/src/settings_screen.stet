// Where the helper edits a study's details, or deletes a study that never began.
import editing { Draft }
import router
import widgets/dialog
import ../../src/studies
import ./details_form { DetailsFields }
import ./layout { MemberLayout }

view SettingsScreen(id: Text) at "/studies/{id}/edit" in MemberLayout {
  live settings = await Server.studies.settings(id)
  var draft = Draft.of(@settings.details)

  fn delete() {
    title = "Delete {@settings.details.title}?"
    if await dialog.confirm(
      title,
      "Its list of specimens goes too.",
      accept: "Delete",
      is_destructive: true,
    ) {
      await Server.studies.delete(id)
      router.replace("/")
    }
  }

  <title>"Edit the study"</title>
  <header>
    <h1>"Edit the study"</h1>
    if not @settings.has_begun {
      <button on.click={await delete()}>"Delete the study"</button>
    }
  </header>
  <form
    class="card"
    edits={edit @draft}
    key={id}
    on.submit={
      await Server.studies.update(id, form)
      router.push("/studies/{id}")
    }
  >
    <DetailsFields details={edit @draft}/>
    <footer>
      <button type="button" on.click={router.push("/studies/{id}")}>"Cancel"</button>
      <button class="primary">"Save"</button>
    </footer>
  </form>
}
