// What a closed study found.
import /src/results { Results }
import ../analysis/findings
import ../analysis/grid
import ./format { Format }
import ./record_table { RecordTable }
import ./records
import ./sections
import ./verdict { Verdict }

pub view Report(results: Results, title: Text, unit: Text) {
  live format = Format(unit, grid.taken(results.slots))
  live found = findings.of(results)

  <Verdict outcome={@found.variation} format={@format}/>
  <Totals results={results}/>
  <sections.Sizes results={results} found={@found.sizes} format={@format}/>
  <sections.Tendencies results={results} found={@found.tendencies} format={@format}/>
  <sections.Inconsistencies results={results} found={@found.inconsistencies} format={@format}/>
  <sections.Drifts results={results} found={@found.drifts} format={@format}/>
  <RecordTable rows={records.of(results)} title={title} format={@format}/>
}

view Totals(results: Results) {
  live missing = results.slots.count(slot => slot.reading is none)

  <dl class="stats">
    <div><dt>"Specimens"</dt><dd>"{results.specimens.size}"</dd></div>
    <div><dt>"Measurers"</dt><dd>"{results.measurers.size}"</dd></div>
    <div><dt>"Sessions"</dt><dd>"{results.session_count}"</dd></div>
    <div><dt>"Readings"</dt><dd>{(results.slots.size - @missing).with_commas()}</dd></div>
    <div><dt>"Missing"</dt><dd>{@missing.with_commas()}</dd></div>
  </dl>
}
