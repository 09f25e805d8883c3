// What a closed study found.
import /src/results { Results }
import ../analysis/drift
import ../analysis/findings
import ../analysis/grid
import ../analysis/slips
import ./drift_choice { DriftChoice }
import ./format { Format }
import ./record_table { RecordTable }
import ./records
import ./sections
import ./slip_list { SlipList }
import ./verdict { Verdict }
import ./what_next { WhatNext }
import ./workings { Workings }

// `without` has the positions of the slips that the reader has chosen to leave out.
pub view Report(
  results: Results,
  title: Text,
  unit: Text,
  edit without: List<Int>,
  edit allow_drift: Bool,
) {
  live format = Format(unit, grid.taken(results.slots))
  live allowance = drift.of(results, @format.resolution())
  live taken_out = if @allow_drift and @allowance is :possible(it) { some(copy it) } else { none }
  live is_drift_out = @taken_out is not none
  live suspects = @taken_out?.flagged else slips.find(results, @format.resolution())
  live left_out = @suspects.map(slip => slip.position).filter(it => @without.has(it))
  live counted = slips.without(results, @left_out)
  live counted_resolution = Format(unit, grid.taken(@counted.slots)).resolution()
  live found = if @taken_out is some(it) {
    findings.without_drift(@counted, it)
  } else {
    findings.of(@counted)
  }

  if not @suspects.is_empty() {
    <SlipList
      suspects={@suspects}
      results={results}
      format={@format}
      is_drift_out={@is_drift_out}
      without={edit @without}
    />
  }
  <Verdict outcome={@found.variation} format={@format}>
    <DriftChoice
      allowance={@allowance}
      sessions={@found.drifts}
      format={@format}
      allow_drift={edit @allow_drift}
    />
  </Verdict>
  if @found.variation is :split(split) {
    <WhatNext
      split={split}
      resolution={@counted_resolution}
      format={@format}
      is_drift_out={@is_drift_out}
    />
  }
  <Totals results={results} left_out={@left_out.size}/>
  <sections.Sizes
    results={results}
    found={@found.sizes}
    format={@format}
    is_drift_out={@is_drift_out}
  />
  <sections.Tendencies
    results={results}
    found={@found.tendencies}
    format={@format}
    is_drift_out={@is_drift_out}
  />
  <sections.Inconsistencies
    results={results}
    found={@found.inconsistencies}
    format={@format}
    is_drift_out={@is_drift_out}
  />
  <sections.Drifts
    results={results}
    found={@found.drifts}
    format={@format}
    is_drift_out={@is_drift_out}
  />
  <Workings is_drift_out={@is_drift_out}/>
  <RecordTable rows={records.of(results, @left_out)} title={title} format={@format}/>
}

view Totals(results: Results, left_out: Int) {
  live missing = results.slots.count(slot => slot.reading is none)

  <dl class="stats">
    <div><dt>"Specimens"</dt><dd>"{results.specimens.size}"</dd></div>
    <div><dt>"Measurers"</dt><dd>"{results.measurers.size}"</dd></div>
    <div><dt>"Sessions"</dt><dd>"{results.session_count}"</dd></div>
    <div>
      <dt>"Readings"</dt><dd>{(results.slots.size - @missing - left_out).with_commas()}</dd>
    </div>
    <div><dt>"Missing"</dt><dd>{@missing.with_commas()}</dd></div>
    if left_out > 0 { <div><dt>"Left out"</dt><dd>"{left_out}"</dd></div> }
  </dl>
}
