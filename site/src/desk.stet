// The helper's side of an open study.
import ../../src/desk { Desk }
import ./code_key { CodeKey }
import ./next_step { NextStep }
import ./specimen_list { SpecimenList }
import ./team_panel { TeamPanel }

pub view HelpersDesk(id: Text, desk: Desk) {
  <NextStep desk={desk}/>
  <div class="columns">
    <section class="wide">
      if desk.standing.stage is :listing {
        <SpecimenList id={id} names={desk.standing.specimens}/>
      } else {
        <CodeKey key={desk.standing.stage.name} id={id} desk={desk}/>
      }
    </section>
    <section><TeamPanel id={id} desk={desk}/></section>
  </div>
}
