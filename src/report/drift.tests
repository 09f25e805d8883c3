// What the report does about drift.
import test_tabs { BrowserTab, css }
import server/scenarios
import ../account { joined }
import ../lab { ask_to_join, lab_with, measure, open_next_session }
import ../main { play }
import ../team
import ./page { advice, box, figures, headline, range, report_of }
import ./samples { anns_first, anns_second, bos_first, drying_leaves }

// What the drying leaves give, whatever has been added to a session.
fn expect_drying_figures(tab: BrowserTab) {
  expect headline(tab) == "6.2%" and tab.has_text(css(".verdict"), "Excellent: ")
  expect tab.texts(css(".share")) == ["93.8%", "4.1%", "1.6%", "0.5%"]

  // Worked out separately, with 400,000 draws, this is 0.8% to 28.3%.
  expect range(tab)
    == "90% range: 0.8% to 28.4%. That's for these same people, measuring other specimens like these. It runs from Excellent to Moderate, and more specimens would narrow it."
  expect figures(tab, "tendencies") == ["0.61 mm low", "0.61 mm high"]
  expect figures(tab, "inconsistencies") == ["±0.40 mm", "±0.10 mm"]
  expect advice(tab) == ["1.64 mm", "2.80 mm", "One reading is enough."]
  expect tab.has_text(
    css("#advice"),
    "1.64 mm if one person measured both, or 2.80 mm if different people did.",
  )
  expect tab.has_text(css("#advice"), "in the same session")
}

test "the people aren't blamed for leaves that dry out, unless the box is unticked"
    with scenarios, test_tabs {
  play(() => {
    tab = report_of(lab_with(drying_leaves))
    expect tab.is_checked(box)
    expect_drying_figures(tab)
    expect tab.has_text(css(".drift"), "highest and lowest session is 4.00 mm")
    expect tab.has_text(
      css(".drift"),
      "technique changed between sessions, that also counts as drift",
    )
    expect figures(tab, "sizes")[1] == "59.90 mm"
    expect tab.texts(css("#sizes .axis span")) == ["52", "54", "56", "58", "60", "62", "64"]
    expect not tab.has_text(css("#drifts"), "counted as inconsistency")

    tab.click(box)
    expect headline(tab) == "36.0%" and tab.has_text(css(".verdict"), "Moderate: ")
    expect range(tab).starts_with("90% range: 6.3% to 71.2%.")
      and range(tab).contains("Excellent to Poor")
    expect figures(tab, "inconsistencies") == ["±2.87 mm", "±2.81 mm"]
    expect advice(tab) == ["7.87 mm", "8.19 mm", "Average 6 people's readings."]
    expect tab.has_text(css("#drifts"), "counted as inconsistency")
    expect not tab.screen().contains("taken out")
  })
}

test "the box is kept only in the address, and changes no reading in the table or the file"
    with scenarios, test_tabs {
  play(() => {
    lab = lab_with(drying_leaves)
    tab = report_of(lab)
    listed = tab.texts(css("#records td b"))
    tab.click("Download CSV")
    tab.click(box)
    tab.click("Download CSV")
    expect listed.has("56.9") and tab.texts(css("#records td b")) == listed
    expect tab.downloads() is [ticked, unticked]
      and ticked == unticked
      and ticked.text().contains(",56.9,")

    tab.reload()
    expect not tab.is_checked(box) and headline(tab) == "36.0%"
    expect lab.bo.open_tab("/studies/{lab.id}").is_checked(box)
    expect not lab.bo.open_tab(tab.address()).is_checked(box)
    tab.visit("/studies/{lab.id}")
    expect tab.is_checked(box) and headline(tab) == "6.2%"
  })
}

test "adding 7 mm to a session changes only the gap and the sizes" with scenarios, test_tabs {
  play(() => {
    tab = report_of(lab_with([
      (anns_first, bos_first),
      ([63.9, 58.4, 60.6, 67.7], [65.6, 58.9, 63.2, 67.9]),
    ]))
    expect_drying_figures(tab)
    expect tab.has_text(css(".drift"), "highest and lowest session is 3.00 mm")
    expect figures(tab, "sizes")[1] == "63.40 mm"
  })
}

test "someone who came only after the leaves shrank doesn't seem to read low"
    with scenarios, test_tabs {
  play(() => {
    tab = report_of(lab_with([([60, 50, 40], []), ([56, 46, 36], [56, 46, 36])]))
    expect headline(tab) == "0.0%" and figures(tab, "tendencies") == ["Level", "Level"]
    expect range(tab)
      == "90% range: 0.0% to 0.0%. That's for these same people, measuring other specimens like these."
    expect figures(tab, "sizes") == ["58.0 mm", "48.0 mm", "38.0 mm"]
    expect advice(tab) == ["1.0 mm", "1.0 mm", "One reading is enough."]
    expect tab.count(css("#records td .badge", text: "Missing")) == 3

    tab.click(box)
    expect headline(tab) == "9.0%" and figures(tab, "tendencies")[1] == "1.0 mm low"
  })
}

test "drift is taken out for someone who measured alone" with scenarios, test_tabs {
  play(() => {
    tab = report_of(lab_with([(anns_first, []), (anns_second, [])]))
    expect headline(tab) == "1.1%" and figures(tab, "inconsistencies") == ["±0.43 mm", "No repeats"]
    expect range(tab).contains("this same person")
    expect advice(tab) == ["1.20 mm"] and not tab.has_text(css("#advice"), "people")
  })
}

test "if nothing varies but drift, there's no percentage, range or advice"
    with scenarios, test_tabs {
  play(() => {
    tab = report_of(lab_with([([5, 5, 5], [5, 5, 5]), ([6, 6, 6], [6, 6, 6])]))
    expect tab.has_text(css(".verdict"), "Nothing varies but drift")
    expect not tab.has_text(css(".verdict"), "%") and tab.count(css("#advice")) == 0

    tab.click(box)
    expect headline(tab) == "100.0%" and advice(tab)[2] == "Tighten the method."
  })
}

// ## When it can't be taken out

test "with readings in one session, the verdict says nothing of drift" with scenarios, test_tabs {
  play(() => {
    lab = lab_with([(anns_first, bos_first)])
    if each(false, true) { open_next_session(lab) }
    tab = report_of(lab)
    expect headline(tab) == "4.8%"
      and not tab.texts(css(".verdict"))[0].lower_ascii().contains("drift")
    expect advice(tab) == ["0.92 mm", "2.48 mm", "One reading is enough."]
  })
}

test "if a session has no repeats, the verdict says so in place of the box"
    with scenarios, test_tabs {
  play(() => {
    (lab, cy) = (lab_with(drying_leaves), joined("cy"))
    open_next_session(lab)
    lab.hal.send(Server.team.let_in(lab.id, ask_to_join(lab, cy)))
    measure(lab, cy, [55.0, 48.9, 52.2, 58.0])
    tab = report_of(lab)
    expect not tab.is_visible(box) and headline(tab) == "47.4%"
    expect tab.has_text(
      css(".verdict"),
      "Drift couldn't be taken out, because nobody measured a specimen both in session 3 and",
    )
    expect tab.has_text(css("#drifts"), "counted as inconsistency")
  })
}

test "if no repeat links two groups of sessions, there's no box and no drift chart"
    with scenarios, test_tabs {
  play(() => {
    tab = report_of(lab_with([
      ([10, 20, 30], []),
      ([9, 18, 29], []),
      ([], [6, 16, 27]),
      ([], [5, 14, 25]),
    ]))
    expect not tab.is_visible(box) and headline(tab) == "7.7%"
    expect tab.has_text(
      css(".verdict"),
      "Drift couldn't be taken out, because the sessions fall into groups",
    )
    expect tab.count(css("#drifts .chart")) == 0
    expect tab.texts(css("#drifts .empty"))
      == ["This takes sessions that are linked by someone measuring the same specimen again."]
  })
}

test "one repeat can't tell drift from inconsistency" with scenarios, test_tabs {
  play(() => {
    tab = report_of(lab_with([(anns_first, bos_first), ([56.9, none, none, none], [])]))
    expect not tab.is_visible(box) and headline(tab) == "46.7%"
    expect tab.has_text(
      css(".verdict"),
      "Drift couldn't be taken out, because there are too few repeats",
    )
  })
}
