// A session's labels, to print and cut out. They're in alphabetical order, so a sheet that's left
// on a shared printer gives nothing away. Each names its study, since another may use the same
// code.
import icons { Icon }
import ../../src/sessions
import ../../src/studies
import ./layout { MemberLayout }

view LabelsScreen(id: Text) at "/studies/{id}/labels" in MemberLayout {
  live codes = await Server.sessions.codes_to_print(id)
  live settings = await Server.studies.settings(id)

  <title>"Labels"</title>
  <header class="screen-only">
    <hgroup>
      <h1>"Labels"</h1>
      <p>"Cut these out, and attach them as your key says. The sheet itself gives nothing away."</p>
    </hgroup>
    <a class="button" href="/studies/{id}">"Back to the key"</a>
    <button class="primary" on.click={Window.print()}><Icon name={icons.printer}/>"Print"</button>
  </header>
  if @codes.is_empty() { <p class="empty">"No codes have been drawn yet."</p> }
  <ul class="labels">
    for code in @codes {
      <li>
        <b>{code}</b>
        <small>{@settings.details.title}</small>
        <small>{@settings.details.quantity}</small>
      </li>
    }
  </ul>
}
