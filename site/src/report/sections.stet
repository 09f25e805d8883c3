// The report's charts, each with what it means.
import ../analysis/findings { Finding }
import ./chart { Chart, Legend, Row, Style }
import ./context { Context }

pub view Sizes(found: List<Finding>, context: Context) {
  live rows = List.filled_by(found.size, i => Row {
    label: context.results.specimens[i],
    figure: found[i].estimate.map(it => context.format.amount(it)) else "No readings",
    finding: found[i],
  })

  live largest_first =
    @rows.sorted_by(row => (row.finding.estimate is none, -(row.finding.estimate else 0.0)))

  <section id="sizes">
    <h2>"How the specimens differ"</h2>
    <p class="muted">
      "Each dot is a reading{proviso(context)}, and the line is the best estimate. Where two rows' dots overlap, one reading can't tell those specimens apart."
    </p>
    <Legend measurers={context.results.measurers}/>
    <ChartOr rows={@largest_first} style={:dots} context={context}>
      "There are no readings."
    </ChartOr>
  </section>
}

pub view Tendencies(found: List<Finding>, context: Context) {
  live rows = List.filled_by(found.size, i => Row {
    label: context.results.measurers[i],
    figure: found[i].estimate.map(it => context.format.offset(it)) else "No readings",
    finding: found[i],
    measurer: i,
  })

  <section id="tendencies">
    <h2>"Who reads high, and who reads low"</h2>
    <p class="muted">
      "Each dot is how far a reading fell from the group's estimate for that specimen{proviso(context)}. This compares people with each other, and can't say who is right."
    </p>
    <ChartOr rows={@rows} style={:dots_around_zero} context={context}>
      "This takes two or more people who measured the same specimens."
    </ChartOr>
  </section>
}

pub view Inconsistencies(found: List<Finding>, context: Context) {
  live rows = List.filled_by(found.size, i => Row {
    label: context.results.measurers[i],
    figure: found[i].estimate.map(it => "±{context.format.amount(it)}") else "No repeats",
    finding: found[i],
    measurer: i,
  })

  <section id="inconsistencies">
    <h2>"How inconsistent each person is"</h2>
    <p class="muted">
      "The standard deviation of their own readings of one specimen, from session to session{proviso(context)}. A shorter bar is a steadier hand."
    </p>
    <ChartOr rows={@rows} style={:bars} context={context}>
      "This takes someone who measured the same specimen in two sessions."
    </ChartOr>
  </section>
}

pub view Drifts(found: List<Finding>, context: Context) {
  live rows = List.filled_by(found.size, i => Row {
    label: "Session {i + 1}",
    figure: found[i].estimate.map(it => context.format.offset(it)) else "No repeats",
    finding: found[i],
  })

  <section id="drifts">
    <h2>"Did anything drift?"</h2>
    <p class="muted">
      "Each dot is how far a reading fell from that person's usual one for that specimen. "
      if context.is_drift_out {
        "Each line is that session's shift, which has been subtracted from its readings for the figures above. A reading that's flagged as a slip isn't used in this chart."
      } else {
        "If whole sessions shift, as when leaves dry out, that has been counted as inconsistency, and anyone who missed a session may seem to read high or low."
      }
    </p>
    <ChartOr rows={@rows} style={:dots_around_zero} context={context}>
      "This takes sessions that are linked by someone measuring the same specimen again."
    </ChartOr>
  </section>
}

fn proviso(context: Context) -> Str {
  if context.is_drift_out { ", with drift taken out" } else { "" }
}

// Draws the chart, or else its children, which say why there's nothing to draw.
view ChartOr(rows: List<Row>, style: Style, context: Context, children: view()) {
  if rows.all(row => row.finding.estimate is none) {
    <p class="empty">children()</p>
  } else {
    <Chart
      rows={rows}
      style={style}
      unit={context.format.unit}
      measurer_count={context.results.measurers.size}
    />
  }
}
