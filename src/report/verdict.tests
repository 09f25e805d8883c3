// The report's headline, its parts and its advice.
import test_tabs { css }
import server/scenarios { becomes_true }
import ../lab { Round, lab_with, measure, new_lab, open_next_session }
import ../main { play }
import ./page { box, report_of, totals }
import ./samples { wobbly }

test "when the helper closes the study, a measurer's screen shows the verdict"
    with scenarios, test_tabs {
  play(() => {
    lab = lab_with(wobbly)
    (hal, ann) = (lab.hal.open_tab("/studies/{lab.id}"), lab.ann.open_tab("/studies/{lab.id}"))
    hal.click("Close the study")
    expect hal.has_text(css("dialog"), "Every reading is in.")
    hal.click("Close and decode")

    expect becomes_true(2s, () => ann.is_visible(box))
    ann.click(box)
    expect ann.is_visible("11.5% of the variation comes from the people measuring")
    expect ann.has_text(css(".verdict"), "Good: ")
    expect ann.texts(css(".parts h3"))
      == ["The specimens", "Reading high or low", "Disagreement", "Inconsistency"]
    expect ann.texts(css(".share")) == ["88.5%", "7.1%", "0.0%", "4.4%"]
    expect ann.texts(css(".deviation"))
      == ["10.0", "2.8", "0.0", "2.2"].map(size => "Standard deviation {size} mm")
    expect ann.attribute(css(".split-bar .source-tendency"), "style")?.contains("7.1%") == true
    expect totals(ann) == ["3", "2", "2", "12", "0"]
  })
}

test "a study that's closed with no readings says so, and shows no figure"
    with scenarios, test_tabs {
  play(() => {
    lab = new_lab()
    open_next_session(lab)
    tab = report_of(lab)
    expect tab.is_visible("Fewer than two specimens have a reading.")
    expect totals(tab) == ["3", "2", "1", "0", "6"]
    expect not tab.screen().contains("0 mm")
  })
}

test "readings that can't be split get the right reason, and no percentage"
    with scenarios, test_tabs {
  play(() => {
    cases: List<(Round, Round, Text)> = [
      ([1, none, none], [none, 2, 3], "no specimen in common"),
      ([1, 2, 3], [4, none, none], "measured more than once"),
      ([5, 5, 5], [5, 5, 5], "Every reading is the same"),
    ]

    (anns, bos, reason) = each(cases)
    tab = report_of(lab_with([(anns, bos)]))
    expect tab.count(css(".headline")) == 0
    expect tab.texts(css(".verdict p")).join(" ").contains(reason)
  })
}

test "the verdict says so if the people shared too little to show disagreement"
    with scenarios, test_tabs {
  play(() => {
    tab = report_of(lab_with([([10, 20, 30], [10, none, none]), ([11, 20, 31], [])]))
    expect tab.texts(css(".parts h3")) == ["The specimens", "Reading high or low", "Inconsistency"]
    expect tab.has_text(css(".verdict"), "this leaves out any disagreement")
  })
}

test "a verdict warns that it leaves something out just if it has no part for some source"
    with scenarios, test_tabs {
  set_time_limit(2m)
  play(() => {
    bos: Round = [12, 21, 30]
    shared = each(0..=3)
    lab = lab_with([([10, 20, 30], List.filled_by(3, i => if i < shared { bos[i] } else { none }))])
    if each(false, true) {
      open_next_session(lab)
      measure(lab, lab.ann, [11, 20, 31])
    }

    tab = report_of(lab)
    parts = tab.texts(css(".parts h3")).join(" ").lower_ascii()
    is_partial = not parts.is_empty()
      and not ["high or low", "disagreement", "inconsistency"].all(it => parts.contains(it))
    expect tab.has_text(css(".verdict"), "this leaves out") == is_partial
  })
}
