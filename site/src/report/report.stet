// What a closed study found.
import /src/results { Results }
import ../analysis/analysis
import ../analysis/grid
import ./context { Context }
import ./drift_choice { DriftChoice }
import ./format { Format }
import ./record_table { RecordTable }
import ./records
import ./sections
import ./slip_list { SlipList }
import ./verdict { Verdict }
import ./what_next { WhatNext }
import ./workings { Workings }

// `without` has the positions of the slips that the reader has chosen to leave out.
pub view Report(
  results: Results,
  title: Text,
  unit: Text,
  edit without: List<Int>,
  edit allow_drift: Bool,
) {
  live survey = analysis.survey(results)
  live screening = analysis.screen(results, @survey, @allow_drift)
  live conclusions = analysis.conclude(results, @screening, @without)
  live found = @conclusions.findings
  live format = Format(unit, grid.taken(results.slots))
  live context = Context { results, format: @format, is_drift_out: @screening.is_drift_out() }

  if not @screening.flagged.is_empty() {
    <SlipList flagged={@screening.flagged} context={@context} without={edit @without}/>
  }
  <Verdict outcome={@found.variation} format={@format}>
    <DriftChoice
      allowance={@survey.allowance}
      sessions={@found.drifts}
      format={@format}
      allow_drift={edit @allow_drift}
    />
  </Verdict>
  if @conclusions.advice is some(advice) { <WhatNext advice={advice} context={@context}/> }
  <Totals results={results} left_out={@conclusions.left_out.size}/>
  <sections.Sizes found={@found.sizes} context={@context}/>
  <sections.Tendencies found={@found.tendencies} context={@context}/>
  <sections.Inconsistencies found={@found.inconsistencies} context={@context}/>
  <sections.Drifts found={@found.drifts} context={@context}/>
  <Workings is_drift_out={@context.is_drift_out}/>
  <RecordTable rows={records.of(results, @conclusions.left_out)} title={title} format={@format}/>
}

view Totals(results: Results, left_out: Int) {
  live missing = results.slots.count(slot => slot.reading is none)

  <dl class="stats">
    <div><dt>"Specimens"</dt><dd>"{results.specimens.size}"</dd></div>
    <div><dt>"Measurers"</dt><dd>"{results.measurers.size}"</dd></div>
    <div><dt>"Sessions"</dt><dd>"{results.session_count}"</dd></div>
    <div>
      <dt>"Readings"</dt><dd>{(results.slots.size - @missing - left_out).with_commas()}</dd>
    </div>
    <div><dt>"Missing"</dt><dd>{@missing.with_commas()}</dd></div>
    if left_out > 0 { <div><dt>"Left out"</dt><dd>"{left_out}"</dd></div> }
  </dl>
}
