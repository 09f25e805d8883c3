// One study, as the person who is looking may see it.
import icons { Icon }
import ../../src/study_page
import ./bench { Bench }
import ./desk { HelpersDesk }
import ./layout { MemberLayout }
import ./report/report { Report }

view StudyScreen(
  id: Text,
  edit without: List<Int> = [],
  edit allow_drift: Bool = true,
) at "/studies/{id}" in MemberLayout {
  live study = await Server.study_page.open(id)
  live details = @study.details

  <title>{@details.title}</title>
  <header>
    <hgroup>
      <h1>{@details.title}</h1>
      <p>"{@details.quantity}, in {@details.unit} · Helper: {@study.helper_name}"</p>
    </hgroup>
    if @study.content is :desk(_) {
      <a class="button" href="/studies/{id}/edit">"Edit details"</a>
    }
    if @study.content is not :waiting {
      <a class="button screen-only" href="/studies/{id}/another">"Start another like this"</a>
    }
  </header>
  match @study.content {
    :waiting => <AtTheDoor helper_name={@study.helper_name}/>
    :results(results) => <Report
      results={results}
      title={@details.title}
      unit={@details.unit}
      without={edit @without}
      allow_drift={edit @allow_drift}
    />
    :desk(desk) => <HelpersDesk id={id} desk={desk}/>
    :sheet(sheet) => <Bench
      id={id}
      details={@details}
      helper_name={@study.helper_name}
      sheet={sheet}
    />
  }
  if @study.content is not :waiting and not @details.method.is_blank() {
    <section><h2>"Method"</h2><p class="method">{@details.method}</p></section>
  }
}

view AtTheDoor(helper_name: Text) {
  <div class="card stack notice">
    <Icon name={icons.hourglass} class="emblem"/>
    <h2>"You're waiting for {helper_name} to let you in"</h2>
    <p class="muted">
      "Measuring has begun, so the helper decides who joins. This page will move on by itself."
    </p>
  </div>
}
