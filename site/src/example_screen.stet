// The report of a made-up study, so that people can see what they'd get before they begin.
import ../../src/entry { Figure }
import ../../src/results { Results, Slot }
import ./layout { Layout }
import ./report/report { Report }

view ExampleScreen(
  edit without: List<Int> = [],
  edit allow_drift: Bool = true,
) at "/example" in Layout {
  <title>"An example"</title>
  <header>
    <hgroup>
      <h1>"Oak leaves from the quad"</h1>
      <p>"Blade length, in mm · An example, with made-up readings"</p>
    </hgroup>
    <a class="button primary" href="/new">"Start your own"</a>
  </header>
  <Report
    results={example()}
    title="Example"
    unit="mm"
    without={edit @without}
    allow_drift={edit @allow_drift}
  />
}

// A row for each leaf, with each measurer's three sessions side by side.
const readings: List<List<Figure?>> = [
  [82.8, 82.0, 82.2, 87.6, 88.4, 85.9, 82.5, 82.0, 83.0],
  [70.3, 70.1, 70.8, 73.0, 74.4, 73.4, 73.2, 69.9, 66.2],
  [89.2, 88.4, 88.3, 92.4, 91.8, 92.0, none, 90.2, 89.9],
  [76.8, 75.5, 76.5, 78.2, 78.8, 77.8, 78.0, 78.3, 76.9],
  [65.8, 64.9, 64.3, 69.4, 70.1, none, 67.1, 65.7, 67.3],
  [84.8, 84.2, 85.4, 90.0, 89.1, 88.3, 88.0, 87.5, 84.2],
  [79.3, 78.8, 78.9, 84.3, 85.5, 82.1, 74.7, 81.2, 79.5],
  [74.2, 73.0, 74.7, 74.5, 75.2, 75.7, 74.1, 69.7, 76.7],
]

// A row for each session.
const codes: List<List<Text>> = [
  ["N7AU", "P2UJ", "H4PY", "M7EW", "U3TM", "J2CK", "C2HJ", "F7CM"],
  ["X6YA", "K4CN", "E9WJ", "M9TM", "J6JV", "K6TF", "V2KE", "T6KF"],
  ["T9JJ", "V3CX", "C4LP", "K7JX", "K6LY", "F4CK", "N7EX", "Y6CE"],
]

fn example() -> Results {
  var slots = List<Slot>()
  for specimen, row in readings {
    for i, reading in row {
      (measurer, session) = (i / 3, i % 3)
      slots.push(Slot { session, specimen, measurer, code: codes[session][specimen], reading })
    }
  }

  Results {
    specimens: List.filled_by(readings.size, i => "Leaf {i + 1}"),
    measurers: ["Maya", "Tomás", "Priya"],
    session_count: 3,
    slots,
  }
}
