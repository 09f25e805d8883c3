// A chart with a row for each specimen, measurer or session. Each row ends with its figure in
// words, so the drawing is hidden from screen readers.
import ../analysis/findings { Finding }
import ./axis { Axis }

// `measurer` is whose row it is, if it's a person's.
pub data Row { label: Text, figure: Text, finding: Finding, measurer: Size? = none }

pub type Style = dots | dots_around_zero | bars

pub view Chart(rows: List<Row>, style: Style, unit: Text, measurer_count: Size) {
  live scale = axis_for(rows, style)

  <div class="chart">
    <ul>
      for i, row in rows key i {
        <li>
          <span class="name">
            if row.measurer is some(measurer) { <Marker measurer={measurer}/> }
            {row.label}
          </span>
          <Track row={row} style={style} scale={@scale} measurer_count={measurer_count}/>
          <span class="figure" class.muted={row.finding.estimate is none}>{row.figure}</span>
        </li>
      }
    </ul>
    <div class="axis" aria-hidden="true">
      for tick in @scale.ticks key tick.label {
        <span style.left="{@scale.place(tick.value)}%">{tick.label}</span>
      }
    </div>
    <span class="axis-unit" aria-hidden="true">{unit}</span>
  </div>
}

fn axis_for(rows: [Row], style: Style) -> Axis {
  values = rows.filter_map(row => row.finding.estimate)
    + rows.flat_map(row => row.finding.marks.map(mark => mark.value))
  reach = values.map(value => value.abs()).max() else 0.0
  match style {
    :dots => axis.covering(values)
    :dots_around_zero => axis.covering([-reach, reach])
    :bars => axis.covering([0.0, if reach < 1e-6 { 1.0 } else { reach }])
  }
}

view Track(row: Row, style: Style, scale: Axis, measurer_count: Size) {
  <div class="track" aria-hidden="true">
    for tick in scale.ticks key tick.label {
      <i
        class="gridline"
        class.zero={style is not :dots and tick.value == 0.0}
        style.left="{scale.place(tick.value)}%"
      ></i>
    }
    for i, mark in row.finding.marks key i {
      // Each measurer has a lane. In a row of their own, their dots are spread over all of it.
      (lane, lanes) = if row.measurer is none {
        (Int(mark.measurer), Int(measurer_count))
      } else {
        (i * 3 % 7, 7)
      }
      <i
        class="dot marker ink-{mark.measurer % 7} shape-{mark.measurer % 3}"
        style.left="{scale.place(mark.value)}%"
        style.top="{15 + 35 * (2 * lane + 1) / lanes}%"
      ></i>
    }
    if row.finding.estimate is some(estimate) {
      if style is :bars {
        <i class="bar ink-{(row.measurer else 0) % 7}" style.width="{scale.place(estimate)}%"></i>
      } else {
        <i class="estimate" style.left="{scale.place(estimate)}%"></i>
      }
    }
  </div>
}

// Seven colors and three shapes give every measurer a different pair.
view Marker(measurer: Size) {
  <i class="marker ink-{measurer % 7} shape-{measurer % 3}"></i>
}

pub view Legend(measurers: List<Text>) {
  <p class="legend">
    for measurer, name in measurers key measurer {
      <span><Marker measurer={measurer}/>{name}</span>
    }
  </p>
}
