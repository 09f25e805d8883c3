// How far the report says that the readings can be trusted, read back from the page.
import test_tabs { BrowserTab, css, open_tab }
import server/scenarios
import ./account { joined }
import ./entry { Figure, Reading }
import ./lab { Lab, Round, ask_to_join, desk_of, lab_with, leaves, measure, open_next_session }
import ./main { play }
import ./report/page {
  advice, box, figures, headline, leave_out_only, range, report_of, slip_offers, totals,
}
import ./specimens
import ./studies
import ./team

const anns_first: Round = [61.4, 54.8, 58.2, 64.3]
const anns_second: Round = [56.9, 51.4, 53.6, 60.7]
const bos_first: Round = [62.7, 55.8, 60.0, 65.0]
const bos_second: Round = [58.6, 51.9, 56.2, 60.9]

const drying_leaves: List<(Round, Round)> = [(anns_first, bos_first), (anns_second, bos_second)]

// What the drying leaves give, whatever has been added to a session.
fn expect_drying_figures(tab: BrowserTab) {
  expect headline(tab) == "6.2%" and tab.has_text(css(".verdict"), "Excellent: ")
  expect tab.texts(css(".share")) == ["93.8%", "4.1%", "1.6%", "0.5%"]

  // Worked out separately, with 400,000 draws, this is 0.8% to 28.3%.
  expect range(tab)
    == "90% range: 0.8% to 28.4%. That's for these same people, measuring other specimens like these. It runs from Excellent to Moderate, and more specimens would narrow it."
  expect figures(tab, "tendencies") == ["0.61 mm low", "0.61 mm high"]
  expect figures(tab, "inconsistencies") == ["±0.40 mm", "±0.10 mm"]
  expect advice(tab) == ["1.64 mm", "2.80 mm", "One reading is enough."]
  expect tab.has_text(
    css("#advice"),
    "1.64 mm if one person measured both, or 2.80 mm if different people did.",
  )
  expect tab.has_text(css("#advice"), "in the same session")
}

test "the people aren't blamed for leaves that dry out, unless the box is unticked"
    with scenarios, test_tabs {
  play(() => {
    tab = report_of(lab_with(drying_leaves))
    expect tab.is_checked(box)
    expect_drying_figures(tab)
    expect tab.has_text(css(".drift"), "highest and lowest session is 4.00 mm")
    expect tab.has_text(
      css(".drift"),
      "technique changed between sessions, that also counts as drift",
    )
    expect figures(tab, "sizes")[1] == "59.90 mm"
    expect tab.texts(css("#sizes .axis span")) == ["52", "54", "56", "58", "60", "62", "64"]
    expect not tab.has_text(css("#drifts"), "counted as inconsistency")

    tab.click(box)
    expect headline(tab) == "36.0%" and tab.has_text(css(".verdict"), "Moderate: ")
    expect range(tab).starts_with("90% range: 6.3% to 71.2%.")
      and range(tab).contains("Excellent to Poor")
    expect figures(tab, "inconsistencies") == ["±2.87 mm", "±2.81 mm"]
    expect advice(tab) == ["7.87 mm", "8.19 mm", "Average 6 people's readings."]
    expect tab.has_text(css("#drifts"), "counted as inconsistency")
    expect not tab.screen().contains("taken out")
  })
}

// README.md runs this study as its example.
const three_leaves: List<(Round, Round)> = [
  ([61.4, 54.8, 58.2], [62.7, 55.8, 60.0]),
  ([56.9, 51.4, 53.6], [58.6, 51.9, 56.2]),
]

test "three leaves that two people read twice give the report that README.md shows"
    with scenarios, test_tabs {
  play(() => {
    tab = report_of(lab_with(three_leaves))
    expect headline(tab) == "11.5%" and tab.has_text(css(".verdict"), "Good: ")
    expect range(tab).starts_with("90% range: 0.7% to 53.1%.")
    expect tab.has_text(css(".drift"), "highest and lowest session is 4.05 mm")
    expect advice(tab) == ["1.55 mm", "3.19 mm", "Average 2 people's readings."]
  })
}

test "a reading is left out only while it's flagged, and the choice outlasts ticking the box"
    with scenarios, test_tabs {
  play(() => {
    tab = report_of(lab_with(three_leaves + [([569, none, none], [])]))
    expect tab.count(css(".slips")) == 0 and headline(tab) == "11.2%"
    tab.click(box)
    expect headline(tab) == "95.8%"
    leave_out_only(tab, "ann's 569.0 mm")
    expect headline(tab) == "47.6%"

    tab.click(box)
    expect headline(tab) == "11.2%" and totals(tab) == ["3", "2", "3", "13", "5"]
    expect not tab.screen().contains("Left out")
    tab.click(box)
    expect headline(tab) == "47.6%"
  })
}

test "the box is kept only in the address, and changes no reading in the table or the file"
    with scenarios, test_tabs {
  play(() => {
    lab = lab_with(drying_leaves)
    tab = report_of(lab)
    listed = tab.texts(css("#records td b"))
    tab.click("Download CSV")
    tab.click(box)
    tab.click("Download CSV")
    expect listed.has("56.9") and tab.texts(css("#records td b")) == listed
    expect tab.downloads() is [ticked, unticked]
      and ticked == unticked
      and ticked.text().contains(",56.9,")

    tab.reload()
    expect not tab.is_checked(box) and headline(tab) == "36.0%"
    expect lab.bo.open_tab("/studies/{lab.id}").is_checked(box)
    expect not lab.bo.open_tab(tab.address()).is_checked(box)
    tab.visit("/studies/{lab.id}")
    expect tab.is_checked(box) and headline(tab) == "6.2%"
  })
}

test "adding 7 mm to a session changes only the gap and the sizes" with scenarios, test_tabs {
  play(() => {
    tab = report_of(lab_with([
      (anns_first, bos_first),
      ([63.9, 58.4, 60.6, 67.7], [65.6, 58.9, 63.2, 67.9]),
    ]))
    expect_drying_figures(tab)
    expect tab.has_text(css(".drift"), "highest and lowest session is 3.00 mm")
    expect figures(tab, "sizes")[1] == "63.40 mm"
  })
}

test "someone who came only after the leaves shrank doesn't seem to read low"
    with scenarios, test_tabs {
  play(() => {
    tab = report_of(lab_with([([60, 50, 40], []), ([56, 46, 36], [56, 46, 36])]))
    expect headline(tab) == "0.0%" and figures(tab, "tendencies") == ["Level", "Level"]
    expect range(tab)
      == "90% range: 0.0% to 0.0%. That's for these same people, measuring other specimens like these."
    expect figures(tab, "sizes") == ["58.0 mm", "48.0 mm", "38.0 mm"]
    expect advice(tab) == ["1.0 mm", "1.0 mm", "One reading is enough."]
    expect tab.count(css("#records td .badge", text: "Missing")) == 3

    tab.click(box)
    expect headline(tab) == "9.0%" and figures(tab, "tendencies")[1] == "1.0 mm low"
  })
}

test "a slip that drift hid is flagged, and counts, but moves no shift" with scenarios, test_tabs {
  play(() => {
    tab = report_of(lab_with([(anns_first, bos_first), (anns_second, [66.6, 51.9, 56.2, 60.9])]))
    slip = "Leave out bo's 66.6 mm for Torn in session 2. That specimen's median is 62.05 mm."
    expect slip_offers(tab) == [slip] and headline(tab) == "27.8%"
    expect advice(tab)[2] == "Average 4 people's readings."
    expect range(tab).starts_with("90% range: 5.6% to 87.9%.")
    expect figures(tab, "drifts") == ["1.99 mm high", "1.99 mm low"]
    expect figures(tab, "inconsistencies")[0] == "±0.40 mm"

    tab.click(slip)
    expect slip_offers(tab) == [slip] and headline(tab) == "5.9%"
    expect advice(tab)[2] == "One reading is enough."
    expect range(tab).starts_with("90% range: 0.8% to 28.4%.")
    expect figures(tab, "drifts") == ["1.99 mm high", "1.99 mm low"]

    // It isn't flagged now, so it can't be left out.
    tab.click(box)
    expect tab.count(css(".slips")) == 0 and totals(tab) == ["4", "2", "2", "16", "0"]
  })
}

test "if a session has no repeats, the verdict says so in place of the box"
    with scenarios, test_tabs {
  play(() => {
    (lab, cy) = (lab_with(drying_leaves), joined("cy"))
    open_next_session(lab)
    lab.hal.send(Server.team.let_in(lab.id, ask_to_join(lab, cy)))
    measure(lab, cy, [55.0, 48.9, 52.2, 58.0])
    tab = report_of(lab)
    expect not tab.is_visible(box) and headline(tab) == "47.4%"
    expect tab.has_text(
      css(".verdict"),
      "Drift couldn't be taken out, because nobody measured a specimen both in session 3 and",
    )
    expect tab.has_text(css("#drifts"), "counted as inconsistency")
  })
}

test "if no repeat links two groups of sessions, there's no box and no drift chart"
    with scenarios, test_tabs {
  play(() => {
    tab = report_of(lab_with([
      ([10, 20, 30], []),
      ([9, 18, 29], []),
      ([], [6, 16, 27]),
      ([], [5, 14, 25]),
    ]))
    expect not tab.is_visible(box) and headline(tab) == "7.7%"
    expect tab.has_text(
      css(".verdict"),
      "Drift couldn't be taken out, because the sessions fall into groups",
    )
    expect tab.count(css("#drifts .chart")) == 0
    expect tab.texts(css("#drifts .empty"))
      == ["This takes sessions that are linked by someone measuring the same specimen again."]
  })
}

test "one repeat can't tell drift from inconsistency" with scenarios, test_tabs {
  play(() => {
    tab = report_of(lab_with([(anns_first, bos_first), ([56.9, none, none, none], [])]))
    expect not tab.is_visible(box) and headline(tab) == "46.7%"
    expect tab.has_text(
      css(".verdict"),
      "Drift couldn't be taken out, because there are too few repeats",
    )
  })
}

// The third session's two readings are 162 mm apart, so either could be the one that shows its
// shift.
test "leaving out a slip doesn't bring the box back, which would change what's flagged"
    with scenarios, test_tabs {
  play(() => {
    third: (Round, Round) = ([55.9, none, none, none], [218.6, none, none, none])
    tab = report_of(lab_with(drying_leaves + [third]))
    offers = slip_offers(tab)
    expect offers is [slip] and slip.contains("218.6")
    tab.click(offers[0])
    expect slip_offers(tab) == offers and not tab.is_visible(box)
    expect tab.has_text(css(".verdict"), "repeats that would show it could be slips")
  })
}

// The first session was cut short, and Ann lost a decimal point in the second.
fn cut_short(anns_few: Round) -> Lab {
  lab_with([
    (anns_few, []),
    ([594, 52.8, 56.2, 62.3], [59.9, 53.1, 56.6, 62.8]),
    ([55.3, 48.9, 52.3, 58.2], [55.9, 49.2, 52.6, 58.9]),
  ])
}

test "one slip doesn't stop drift being taken out of a session of two readings"
    with scenarios, test_tabs {
  play(() => {
    tab = report_of(cut_short([61.4, 54.8, none, none]))
    expect tab.is_visible(box) and tab.is_checked(box)
    leave_out_only(tab, "ann's 594.0 mm")
    expect headline(tab) == "0.6%" and tab.has_text(css(".verdict"), "Excellent: ")
    expect tab.has_text(css(".drift"), "highest and lowest session is 6.00 mm")
    expect advice(tab)[..2] == ["0.31 mm", "0.93 mm"]
  })
}

test "one slip doesn't stop drift being taken out of a session of one reading"
    with scenarios, test_tabs {
  play(() => {
    tab = report_of(cut_short([61.4, none, none, none]))
    expect tab.is_visible(box) and tab.is_checked(box)
    leave_out_only(tab, "ann's 594.0 mm")
    expect headline(tab) == "0.7%"
    expect tab.has_text(css(".drift"), "highest and lowest session is 6.10 mm")
    expect advice(tab)[..2] == ["0.34 mm", "0.97 mm"]
  })
}

test "whoever joined first, a good reading isn't called a slip" with scenarios, test_tabs {
  set_time_limit(120s)
  play(() => {
    var waiting: List<(Text, Round)> = [
      ("ann", [61.4, 54.8, none, none, none, none]),
      ("bo", [616, 54.9, 58.2, 64.3, 50.1, 70.2]),
      ("cy", [61.5, 54.7, 58.4, 64.1, 50.3, 70.0]),
      ("di", [61.3, 55.0, 58.3, 64.4, 50.2, 70.3]),
    ]

    order = [each(0..4), each(0..3), each(0..2), 0].map(it => waiting.remove(it))
    people = order.map(((name, _)) => joined(name))
    hal = joined("hal")
    lab = Lab { id: hal.send(Server.studies.create(leaves())), hal, ann: people[0], bo: people[1] }
    hal.send(Server.specimens.add(lab.id, "A\nB\nC\nD\nE\nF"))
    for person in people {
      _ = person.send(Server.team.accept(desk_of(hal, lab.id).invitation))
    }

    open_next_session(lab)
    for i, person in people { measure(lab, person, order[i].1) }

    tab = report_of(lab)
    leave_out_only(tab, "bo's 616.0 mm")
    expect advice(tab)[0] == "0.37 mm"
  })
}

test "a slip's decimal doesn't set the smallest difference once it's left out"
    with scenarios, test_tabs {
  play(() => {
    whole: Round = [61, 54, 58, 64, 50, 70]
    tab = report_of(lab_with([(whole, [6.1, 54, 58, 64, 50, 70]), (whole, whole)]))
    leave_out_only(tab, "bo's 6.1 mm")
    expect advice(tab)[..2] == ["1.00 mm", "1.00 mm"]
    tab.click("Download CSV")
    expect tab.texts(css("#records td b")).has("6.1")
      and tab.downloads()[0].text().contains(",6.1,")

    tab.click(slip_offers(tab)[0])
    expect advice(tab)[..2] == ["32.42 mm", "32.42 mm"]
  })
}

// The people agree exactly, so the advice is just one step of their ruler.
test "whatever decimals a slip had, the advice without it is in the steps of the other readings"
    with scenarios, test_tabs {
  set_time_limit(120s)
  play(() => {
    (step, slip) = (each(10_000, 1_000, 100), each(90_000, 90_100, 90_001))
    good: Round = [611, 542, 583, 644, 505, 706].map(it => Reading.of(Figure.units(it * step)))
    var slipped = copy good
    slipped[0] = Reading.of(Figure.units(100_000_000 + slip))
    tab = report_of(lab_with([(good, slipped), (good, good)]))
    tab.click(slip_offers(tab)[0])
    for _ in ["with drift taken out", "without"] {
      differences = advice(tab)[..2].map(it => it.strip_suffix(" mm")?.to_float())
      expect differences == List.filled(2, some(F64(Figure.units(step))))
      tab.click(box)
    }
  })
}

test "with readings in one session, the verdict says nothing of drift" with scenarios, test_tabs {
  play(() => {
    lab = lab_with([(anns_first, bos_first)])
    if each(false, true) { open_next_session(lab) }
    tab = report_of(lab)
    expect headline(tab) == "4.8%"
      and not tab.texts(css(".verdict"))[0].lower_ascii().contains("drift")
    expect advice(tab) == ["0.92 mm", "2.48 mm", "One reading is enough."]
  })
}

test "if nothing varies but drift, there's no percentage, range or advice"
    with scenarios, test_tabs {
  play(() => {
    tab = report_of(lab_with([([5, 5, 5], [5, 5, 5]), ([6, 6, 6], [6, 6, 6])]))
    expect tab.has_text(css(".verdict"), "Nothing varies but drift")
    expect not tab.has_text(css(".verdict"), "%") and tab.count(css("#advice")) == 0

    tab.click(box)
    expect headline(tab) == "100.0%" and advice(tab)[2] == "Tighten the method."
  })
}

test "drift is taken out for someone who measured alone" with scenarios, test_tabs {
  play(() => {
    tab = report_of(lab_with([(anns_first, []), (anns_second, [])]))
    expect headline(tab) == "1.1%" and figures(tab, "inconsistencies") == ["±0.43 mm", "No repeats"]
    expect range(tab).contains("this same person")
    expect advice(tab) == ["1.20 mm"] and not tab.has_text(css("#advice"), "people")
  })
}

test "the example gives its figures with drift taken out, and its charts say so"
    with scenarios, test_tabs {
  play(() => {
    tab = open_tab("/example")
    expect headline(tab) == "9.1%" and advice(tab)[..2] == ["4.39 mm", "6.80 mm"]
    for chart in ["sizes", "tendencies", "inconsistencies"] {
      expect tab.has_text(css("#{chart} > p.muted"), "with drift taken out")
    }
  })
}

test "a printout of the example has the range, the advice and how they were worked out"
    with scenarios, test_tabs {
  set_time_limit(120s)
  play(() => {
    tab = open_tab("/example")
    expect not tab.is_visible(css(".on-paper"))
    tab.set_printing(true)
    for part in [".range", ".drift", "#advice", ".on-paper"] { expect tab.is_visible(css(part)) }
    expect tab.has_text(css(".on-paper"), "generalized confidence interval")
  })
}
