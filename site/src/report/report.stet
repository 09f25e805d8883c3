// What a closed study found.
import /src/results { Results }
import ../analysis/grid { Grid }
import ../analysis/variation
import ./format { Format }
import ./verdict { Verdict }

pub view Report(results: Results, unit: Text) {
  live format = Format(unit, grid.taken(results.slots))
  live outcome = variation.of(Grid(results.specimens.size, results.measurers.size, results.slots))

  <Verdict outcome={@outcome} format={@format}/>
  <Totals results={results}/>
}

view Totals(results: Results) {
  live missing = results.slots.count(slot => slot.reading is none)

  <dl class="stats">
    <div><dt>"Specimens"</dt><dd>"{results.specimens.size}"</dd></div>
    <div><dt>"Measurers"</dt><dd>"{results.measurers.size}"</dd></div>
    <div><dt>"Sessions"</dt><dd>"{results.session_count}"</dd></div>
    <div><dt>"Readings"</dt><dd>{(results.slots.size - @missing).with_commas()}</dd></div>
    <div><dt>"Missing"</dt><dd>{@missing.with_commas()}</dd></div>
  </dl>
}
