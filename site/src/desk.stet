// The helper's side of an open study.
import ../../src/desk { Desk }
import ./specimen_list { SpecimenList }
import ./team_panel { TeamPanel }

pub view HelpersDesk(id: Text, desk: Desk) {
  <div class="columns">
    <section class="wide"><SpecimenList id={id} names={desk.standing.specimens}/></section>
    <section><TeamPanel id={id} desk={desk}/></section>
  </div>
}
