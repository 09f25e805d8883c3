// The report's charts.
import test_tabs { BrowserTab, css }
import server/scenarios
import ../lab { lab_with }
import ../main { play }
import ./page { box, figures, report_of, totals }
import ./samples { wobbly }

// Whether the chart has drawn exactly one such thing, at this percentage of its axis.
fn is_drawn(tab: BrowserTab, selector: Str, style: Str) -> Bool {
  tab.count(css("{selector}[style*=\"{style}\"]")) == 1
}

test "the charts show each leaf's size, and each person's tendency and inconsistency"
    with scenarios, test_tabs {
  play(() => {
    tab = report_of(lab_with(wobbly))
    tab.click(box)
    expect tab.texts(css("#sizes .name")) == ["Curled", "Torn", "Spotted"]
    expect figures(tab, "sizes") == ["32.0 mm", "22.0 mm", "12.0 mm"]
    expect tab.texts(css("#sizes .axis span")) == ["5", "10", "15", "20", "25", "30", "35", "40"]
    expect tab.count(css("#sizes .dot")) == 12
    expect tab.texts(css(".legend span")) == ["ann", "bo"]
    expect tab.count(css(".legend span:last-child .ink-1")) == 1
    expect is_drawn(tab, "#sizes li:first-child .estimate", "left: 77.14%")
    expect is_drawn(tab, "#sizes li:first-child .dot.ink-1", "left: 88.57%")

    expect tab.texts(css("#tendencies .name")) == ["ann", "bo"]
    expect figures(tab, "tendencies") == ["2.0 mm low", "2.0 mm high"]
    expect is_drawn(tab, "#tendencies li:first-child .estimate", "left: 25%")

    expect figures(tab, "inconsistencies") == ["±1.4 mm", "±2.8 mm"]
    expect is_drawn(tab, "#inconsistencies .bar.ink-1", "width: 94.28%")
    expect figures(tab, "drifts") == ["1.5 mm low", "1.5 mm high"]
  })
}

test "missing readings pull no figure down" with scenarios, test_tabs {
  play(() => {
    tab = report_of(lab_with([([none, 10, 90], [none, 12, none]), ([none, 10, 90], [])]))
    expect totals(tab) == ["3", "2", "2", "5", "7"]
    expect figures(tab, "sizes") == ["91.0 mm", "11.0 mm", "No readings"]
    expect tab.count(css("#sizes .dot")) == 5
    expect figures(tab, "tendencies") == ["1.0 mm low", "1.0 mm high"]
    expect figures(tab, "inconsistencies") == ["±0.0 mm", "No repeats"]
    expect figures(tab, "drifts") == ["Level", "Level"]
  })
}

test "a session that can't be compared isn't shown as level" with scenarios, test_tabs {
  play(() => {
    tab = report_of(lab_with([([10, 20, 30], []), ([], [15, 25, 35]), ([], [13, 23, 33])]))
    expect figures(tab, "drifts") == ["No repeats", "1.0 mm high", "1.0 mm low"]
  })
}

test "drift is shown in full, even if someone missed a session" with scenarios, test_tabs {
  play(() => {
    tab = report_of(lab_with([([10, 20, 30], []), ([6, 16, 26], [6, 16, 26])]))
    expect figures(tab, "drifts") == ["2.0 mm high", "2.0 mm low"]
  })
}
