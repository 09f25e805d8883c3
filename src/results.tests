import calls { Seen }
import csv
import tasks
import test_tabs { BrowserTab, css, open_tab }
import server/scenarios { becomes_true, kill, start }
import ./account { joined, signed_in }
import ./lab {
  Round, as_it_stands, ask_to_join, close, desk_of, draw_next, lab_with, measure, new_lab,
  next_turn, open_next_session, results_of, sheet_of,
}
import ./main { play }
import ./readings
import ./report/page { box, figures, headline, report_of, slip_offers, totals }
import ./sessions
import ./specimens
import ./study_page
import ./team

fn readings_in(results: Results, session: Int, measurer: Int) -> List<Figure?> {
  slots = results.slots.filter(slot => slot.session == session and slot.measurer == measurer)
  expect slots.map(slot => Int(slot.specimen)) == [0, 1, 2]
  slots.map(slot => slot.reading)
}

test "closing decodes each reading, and keeps a zero apart from a missing one" with scenarios {
  play(() => {
    (lab, cy) = (new_lab(), joined("cy"))
    open_next_session(lab)
    measure(lab, lab.ann, [0, none, -3.25])
    measure(lab, lab.bo, [4, 5, 6])
    open_next_session(lab)
    lab.hal.send(Server.team.let_in(lab.id, ask_to_join(lab, cy)))
    measure(lab, lab.ann, [7, 8, 9])
    measure(lab, cy, [10, 11, 12])
    close(lab)
    kill()
    start([])

    results = results_of(lab.bo, lab.id)
    expect results == results_of(lab.hal, lab.id)
    expect results.specimens == ["Torn", "Spotted", "Curled"]
    expect results.measurers == ["ann", "bo", "cy"] and results.slots.size == 18
    expect readings_in(results, session: 0, measurer: 0) == [0, none, -3.25]
    expect readings_in(results, session: 0, measurer: 1) == [4, 5, 6]
    expect readings_in(results, session: 0, measurer: 2) == [none, none, none]
    expect readings_in(results, session: 1, measurer: 0) == [7, 8, 9]
    expect readings_in(results, session: 1, measurer: 1) == [none, none, none]
    expect readings_in(results, session: 1, measurer: 2) == [10, 11, 12]
    expect signed_in("admin").send(Server.study_page.open(lab.id)) fails e and e.kind is :not_found
  })
}

test "only the helper closes a study, and a session that never opened doesn't count"
    with scenarios {
  play(() => {
    lab = new_lab()
    expect close(lab) fails e and e.message.contains("No session")
    open_next_session(lab)
    expect lab.ann.send(Server.sessions.close_study(as_it_stands(lab), 6)) fails e
      and e.kind is :forbidden
    draw_next(lab)
    close(lab)
    expect results_of(lab.ann, lab.id).session_count == 1
  })
}

test "a closed study refuses every change, and says why" with scenarios {
  play(() => {
    lab = new_lab()
    open_next_session(lab)
    (desk, seen, turn) = (desk_of(lab.hal, lab.id), as_it_stands(lab), next_turn(lab.ann, lab.id))
    close(lab)
    replies = [
      lab.ann.post_call(Server.readings.record(lab.id, turn, 5)),
      lab.ann.post_call(Server.readings.skip(lab.id, turn)),
      lab.hal.post_call(Server.sessions.draw_codes(seen, 6)),
      lab.hal.post_call(Server.specimens.add(lab.id, "Late")),
      lab.hal.post_call(Server.team.remove(lab.id, desk.measurers[0].id)),
      joined("cy").post_call(Server.team.accept(desk.invitation)),
    ]

    for reply in replies { expect reply.contains("study has been closed") }
  })
}

test "a reading that races the closing is in the results just if its measurer was told so"
    with scenarios {
  play(() => {
    lab = new_lab()
    open_next_session(lab)
    (seen, measurers) = (as_it_stands(lab), [copy lab.ann, copy lab.bo])
    turns = measurers.map(it => next_turn(it, lab.id))
    replies = simulate(only: [], () => tasks.map_index(3, i => {
      if i == 2 {
        return lab.hal.post_call(Server.sessions.close_study(seen, 6))
      }

      measurers[i].post_call(Server.readings.record(lab.id, turns[i], 5))
    }))

    slots = results_of(lab.hal, lab.id).slots
    for i, reply in replies[..2] {
      saved = slots.count(slot => slot.measurer == i and slot.reading == 5)
      expect saved == if reply.status() == 200 { 1 } else { 0 }
      expect reply.status() == 200 or reply.contains("study has been closed")
    }
  })
}

// ## Through the page

// The leaves are 22, 12 and 32 mm. Bo reads 4 mm higher than Ann, and wobbles twice as much.
const wobbly: List<(Round, Round)> = [([19, 9, 29], [22, 12, 32]), ([21, 11, 31], [26, 16, 36])]

test "when the helper closes the study, a measurer's screen shows the verdict"
    with scenarios, test_tabs {
  play(() => {
    lab = lab_with(wobbly)
    (hal, ann) = (lab.hal.open_tab("/studies/{lab.id}"), lab.ann.open_tab("/studies/{lab.id}"))
    hal.click("Close the study")
    expect hal.has_text(css("dialog"), "Every reading is in.")
    hal.click("Close and decode")

    expect becomes_true(2s, () => ann.is_visible(box))
    ann.click(box)
    expect ann.is_visible("11.5% of the variation comes from the people measuring")
    expect ann.has_text(css(".verdict"), "Good: ")
    expect ann.texts(css(".parts h3"))
      == ["The specimens", "Reading high or low", "Disagreement", "Inconsistency"]
    expect ann.texts(css(".share")) == ["88.5%", "7.1%", "0.0%", "4.4%"]
    expect ann.texts(css(".deviation"))
      == ["10.0", "2.8", "0.0", "2.2"].map(size => "Standard deviation {size} mm")
    expect ann.attribute(css(".split-bar .source-tendency"), "style")?.contains("7.1%") == true
    expect totals(ann) == ["3", "2", "2", "12", "0"]
  })
}

test "a study that's closed with no readings says so, and shows no figure"
    with scenarios, test_tabs {
  play(() => {
    lab = new_lab()
    open_next_session(lab)
    tab = report_of(lab)
    expect tab.is_visible("Fewer than two specimens have a reading.")
    expect totals(tab) == ["3", "2", "1", "0", "6"]
    expect not tab.screen().contains("0 mm")
  })
}

test "readings that can't be split get the right reason, and no percentage"
    with scenarios, test_tabs {
  play(() => {
    cases: List<(Round, Round, Text)> = [
      ([1, none, none], [none, 2, 3], "no specimen in common"),
      ([1, 2, 3], [4, none, none], "measured more than once"),
      ([5, 5, 5], [5, 5, 5], "Every reading is the same"),
    ]

    (anns, bos, reason) = each(cases)
    tab = report_of(lab_with([(anns, bos)]))
    expect tab.count(css(".headline")) == 0
    expect tab.texts(css(".verdict p")).join(" ").contains(reason)
  })
}

test "the verdict says so if the people shared too little to show disagreement"
    with scenarios, test_tabs {
  play(() => {
    tab = report_of(lab_with([([10, 20, 30], [10, none, none]), ([11, 20, 31], [])]))
    expect tab.texts(css(".parts h3")) == ["The specimens", "Reading high or low", "Inconsistency"]
    expect tab.has_text(css(".verdict"), "this leaves out any disagreement")
  })
}

test "a verdict warns that it leaves something out just if it has no part for some source"
    with scenarios, test_tabs {
  set_time_limit(2m)
  play(() => {
    bos: Round = [12, 21, 30]
    shared = each(0..=3)
    lab = lab_with([([10, 20, 30], List.filled_by(3, i => if i < shared { bos[i] } else { none }))])
    if each(false, true) {
      open_next_session(lab)
      measure(lab, lab.ann, [11, 20, 31])
    }

    tab = report_of(lab)
    parts = tab.texts(css(".parts h3")).join(" ").lower_ascii()
    is_partial = not parts.is_empty()
      and not ["high or low", "disagreement", "inconsistency"].all(it => parts.contains(it))
    expect tab.has_text(css(".verdict"), "this leaves out") == is_partial
  })
}

// Whether the chart has drawn exactly one such thing, at this percentage of its axis.
fn is_drawn(tab: BrowserTab, selector: Str, style: Str) -> Bool {
  tab.count(css("{selector}[style*=\"{style}\"]")) == 1
}

test "the charts show each leaf's size, and each person's tendency and inconsistency"
    with scenarios, test_tabs {
  play(() => {
    tab = report_of(lab_with(wobbly))
    tab.click(box)
    expect tab.texts(css("#sizes .name")) == ["Curled", "Torn", "Spotted"]
    expect figures(tab, "sizes") == ["32.0 mm", "22.0 mm", "12.0 mm"]
    expect tab.texts(css("#sizes .axis span")) == ["5", "10", "15", "20", "25", "30", "35", "40"]
    expect tab.count(css("#sizes .dot")) == 12
    expect tab.texts(css(".legend span")) == ["ann", "bo"]
    expect tab.count(css(".legend span:last-child .ink-1")) == 1
    expect is_drawn(tab, "#sizes li:first-child .estimate", "left: 77.14%")
    expect is_drawn(tab, "#sizes li:first-child .dot.ink-1", "left: 88.57%")

    expect tab.texts(css("#tendencies .name")) == ["ann", "bo"]
    expect figures(tab, "tendencies") == ["2.0 mm low", "2.0 mm high"]
    expect is_drawn(tab, "#tendencies li:first-child .estimate", "left: 25%")

    expect figures(tab, "inconsistencies") == ["±1.4 mm", "±2.8 mm"]
    expect is_drawn(tab, "#inconsistencies .bar.ink-1", "width: 94.28%")
    expect figures(tab, "drifts") == ["1.5 mm low", "1.5 mm high"]
  })
}

test "missing readings pull no figure down" with scenarios, test_tabs {
  play(() => {
    tab = report_of(lab_with([([none, 10, 90], [none, 12, none]), ([none, 10, 90], [])]))
    expect totals(tab) == ["3", "2", "2", "5", "7"]
    expect figures(tab, "sizes") == ["91.0 mm", "11.0 mm", "No readings"]
    expect tab.count(css("#sizes .dot")) == 5
    expect figures(tab, "tendencies") == ["1.0 mm low", "1.0 mm high"]
    expect figures(tab, "inconsistencies") == ["±0.0 mm", "No repeats"]
    expect figures(tab, "drifts") == ["Level", "Level"]
  })
}

test "a session that can't be compared isn't shown as level" with scenarios, test_tabs {
  play(() => {
    tab = report_of(lab_with([([10, 20, 30], []), ([], [15, 25, 35]), ([], [13, 23, 33])]))
    expect figures(tab, "drifts") == ["No repeats", "1.0 mm high", "1.0 mm low"]
  })
}

test "drift is shown in full, even if someone missed a session" with scenarios, test_tabs {
  play(() => {
    tab = report_of(lab_with([([10, 20, 30], []), ([6, 16, 26], [6, 16, 26])]))
    expect figures(tab, "drifts") == ["2.0 mm high", "2.0 mm low"]
  })
}

data Exported {
  specimen: Text,
  measurer: Text,
  session: Int,
  code: Text,
  reading: Text,
  status: Text,
}

Exported is csv.Csv

test "the table and the CSV file list every reading, with a gap for a missing one"
    with scenarios, test_tabs {
  play(() => {
    lab = lab_with([([99, 0, -1.5], [3, none, 4])])
    torn = desk_of(lab.hal, lab.id).labels[0].code
    mistyped = sheet_of(lab.ann, lab.id).turns.first_where(turn => turn.code == torn) else never
    lab.ann.send(Server.readings.record(lab.id, Seen.of(mistyped), 2))

    tab = report_of(lab)
    expect tab.texts(css("#records td b")) == ["-1.5", "4.0", "0.0", "–", "2.0", "3.0"]
    expect tab.texts(css("#records td .badge")) == ["Missing", "Re-entered"]
    tab.click("Download CSV")
    rows = csv.decode<Exported>(tab.downloads()[0].text(), ',')
    expect rows.map(row => row.reading) == ["2.0", "3.0", "0.0", "", "-1.5", "4.0"]
    expect rows.map(row => "{row.specimen} {row.measurer}")
      == ["Torn ann", "Torn bo", "Spotted ann", "Spotted bo", "Curled ann", "Curled bo"]
    expect rows[0] == Exported {
      specimen: "Torn",
      measurer: "ann",
      session: 1,
      code: torn,
      reading: "2.0",
      status: "Re-entered",
    }
  })
}

test "the CSV file is named for its study, and no specimen's name becomes a formula or splits a row"
    with scenarios, test_tabs {
  play(() => {
    lab = new_lab()
    lab.hal.send(Server.specimens.add(lab.id, "=1+1\nBig, \"red\""))
    open_next_session(lab)
    measure(lab, lab.ann, [61.4, 54.8, 58.2, -4.5, none])

    tab = report_of(lab)
    tab.click("Download CSV")
    file = tab.downloads()[0]
    expect file.name == "Oak leaves.csv" and file.body.starts_with("\u{feff}")
    anns = csv.decode<Exported>(file.text(), ',').filter(row => row.measurer == "ann")
    expect anns[3..].map(row => [row.specimen, row.reading, row.status].join("|"))
      == ["'=1+1|-4.5|Measured", `Big, "red"||Missing`]
  })
}

test "a slip counts until a reader leaves it out, which changes nobody else's view"
    with scenarios, test_tabs {
  play(() => {
    lab = lab_with(wobbly + [([], [240, none, none])])

    tab = report_of(lab)
    tab.click(box)
    with_slip = headline(tab)
    expect with_slip != "11.5%"
    tab.click("Leave out bo's 240 mm for Torn in session 3. That specimen's median is 22.0 mm.")
    tab.reload()
    expect headline(tab) == "11.5%"
    expect totals(tab) == ["3", "2", "3", "12", "5", "1"]
    expect tab.count(css("#records td .badge", text: "Left out")) == 1

    // An address can't leave out an ordinary reading.
    other = lab.bo.open_tab("/studies/{lab.id}?allow_drift=false&without=0&without=-1&without=999")
    expect headline(other) == with_slip
  })
}

// Ann and Bo read five leaves once, and Bo loses a decimal point on the third.
const lost_point: (Round, Round) = ([61.2, 48.0, 55.1, 70.3, 66.0], [61.5, 48.4, 553, 70.1, 66.6])

test "a leaf's only two readings are said to disagree, and either or both can be left out"
    with scenarios, test_tabs {
  play(() => {
    tab = report_of(lab_with([lost_point]))
    expect tab.texts(css(".slips h2")) == ["1 pair of readings disagrees"]
    expect tab.texts(css(".slips legend"))
      == ["The only two readings of Curled disagree, and the report can't tell which is wrong."]
    (anns, bos) = ("Leave out ann's 55.1 mm in session 1.", "Leave out bo's 553.0 mm in session 1.")
    expect slip_offers(tab) == [anns, bos]
    expect not tab.has_text(css(".slips"), "median") and not tab.has_text(css(".slips"), "304")

    tab.click(bos)
    expect headline(tab) == "0.1%"
    tab.click(anns)
    expect totals(tab) == ["5", "2", "1", "8", "0", "2"]
    tab.click(bos)
    expect tab.is_checked(anns) and totals(tab) == ["5", "2", "1", "9", "0", "1"]
  })
}

test "a third reading of the leaf tells which one is the slip" with scenarios, test_tabs {
  play(() => {
    (lab, cy) = (lab_with([lost_point]), joined("cy"))
    lab.hal.send(Server.team.let_in(lab.id, ask_to_join(lab, cy)))
    measure(lab, cy, [61.0, 48.1, 55.2, 70.2, 66.1])

    tab = report_of(lab)
    expect tab.texts(css(".slips h2")) == ["1 reading looks like a slip"]
    expect slip_offers(tab)
      == ["Leave out bo's 553.0 mm for Curled in session 1. That specimen's median is 55.20 mm."]
  })
}

// Of eight leaves, the first is read twice, 500 apart, by any two of four turns. The second is read
// in the same way or has an ordinary slip, or neither.
test "a reading is called a slip only if its leaf has others to judge it by"
    with scenarios, test_tabs {
  set_time_limit(2m)
  play(() => {
    lab = new_lab(8)
    (good, bad) = (each(0..4), each(0..4))
    if good == bad { return }
    second = each("ordinary", "slip", "pair")
    for turn in 0..4 {
      if turn % 2 == 0 { open_next_session(lab) }
      var readings: Round = [none, 20, 30, 40, 50, 60, 70, 80]
      if turn == good { readings[0] = 10 }
      if turn == bad { readings[0] = 510 }
      if second != "ordinary" and turn == bad { readings[1] = 520 }
      if second == "pair" and turn != good and turn != bad { readings[1] = none }
      measure(lab, if turn % 2 == 0 { lab.ann } else { lab.bo }, readings)
    }

    tab = report_of(lab)
    (heading, pairs, slips) = match second {
      "ordinary" => ("1 pair of readings disagrees", 1, 0)
      "slip" => ("1 reading looks like a slip, and 1 pair of readings disagrees", 1, 1)
      else => ("2 pairs of readings disagree", 2, 0)
    }

    offers = slip_offers(tab)
    expect offers.size == 2 * pairs + slips
    expect offers.count(offer => offer.contains("median")) == slips
    expect tab.count(css(".slips fieldset")) == pairs and tab.texts(css(".slips h2")) == [heading]
  })
}

test "a visitor can read the example, which fits a phone" with scenarios, test_tabs {
  set_time_limit(120s)
  play(() => {
    tab = open_tab("/")
    tab.resize(390, 800)
    tab.click("See an example")
    expect totals(tab) == ["8", "3", "3", "70", "2"]
    expect not tab.overflows_horizontally(css("html"))
    ticked = headline(tab)
    tab.click(box)
    expect headline(tab) != ticked and tab.address() == "/example?allow_drift=false"
  })
}
