// What a closed study found.
import /src/results { Results }
import ../analysis/findings
import ../analysis/grid
import ../analysis/slips
import ./format { Format }
import ./record_table { RecordTable }
import ./records
import ./sections
import ./slip_list { SlipList }
import ./verdict { Verdict }
import ./workings { Workings }

// `without` has the positions of the slips that the reader has chosen to leave out.
pub view Report(results: Results, title: Text, unit: Text, edit without: List<Int>) {
  live format = Format(unit, grid.taken(results.slots))
  live suspects = slips.find(results, @format.resolution())
  live left_out = @suspects.map(slip => slip.position).filter(it => @without.has(it))
  live found = findings.of(slips.without(results, @left_out))

  if not @suspects.is_empty() {
    <SlipList suspects={@suspects} results={results} format={@format} without={edit @without}/>
  }
  <Verdict outcome={@found.variation} format={@format}/>
  <Totals results={results} left_out={@left_out.size}/>
  <sections.Sizes results={results} found={@found.sizes} format={@format}/>
  <sections.Tendencies results={results} found={@found.tendencies} format={@format}/>
  <sections.Inconsistencies results={results} found={@found.inconsistencies} format={@format}/>
  <sections.Drifts results={results} found={@found.drifts} format={@format}/>
  <Workings/>
  <RecordTable rows={records.of(results, @left_out)} title={title} format={@format}/>
}

view Totals(results: Results, left_out: Int) {
  live missing = results.slots.count(slot => slot.reading is none)

  <dl class="stats">
    <div><dt>"Specimens"</dt><dd>"{results.specimens.size}"</dd></div>
    <div><dt>"Measurers"</dt><dd>"{results.measurers.size}"</dd></div>
    <div><dt>"Sessions"</dt><dd>"{results.session_count}"</dd></div>
    <div>
      <dt>"Readings"</dt><dd>{(results.slots.size - @missing - left_out).with_commas()}</dd>
    </div>
    <div><dt>"Missing"</dt><dd>{@missing.with_commas()}</dd></div>
    if left_out > 0 { <div><dt>"Left out"</dt><dd>"{left_out}"</dd></div> }
  </dl>
}
