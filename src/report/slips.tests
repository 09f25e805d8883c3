// The readings that the report flags, and what leaving them out does.
import test_tabs { css }
import server/scenarios
import ../account { joined }
import ../entry { Figure, Reading }
import ../lab {
  Lab, Round, ask_to_join, desk_of, lab_with, leaves, measure, new_lab, open_next_session,
}
import ../main { play }
import ../specimens
import ../studies
import ../team
import ./page {
  advice, box, figures, headline, leave_out_only, range, report_of, slip_offers, totals,
}
import ./samples { anns_first, anns_second, bos_first, drying_leaves, three_leaves, wobbly }

test "a slip counts until a reader leaves it out, which changes nobody else's view"
    with scenarios, test_tabs {
  play(() => {
    lab = lab_with(wobbly + [([], [240, none, none])])

    tab = report_of(lab)
    tab.click(box)
    with_slip = headline(tab)
    expect with_slip != "11.5%"
    tab.click("Leave out bo's 240 mm for Torn in session 3. That specimen's median is 22.0 mm.")
    tab.reload()
    expect headline(tab) == "11.5%"
    expect totals(tab) == ["3", "2", "3", "12", "5", "1"]
    expect tab.count(css("#records td .badge", text: "Left out")) == 1

    // An address can't leave out an ordinary reading.
    other = lab.bo.open_tab("/studies/{lab.id}?allow_drift=false&without=0&without=-1&without=999")
    expect headline(other) == with_slip
  })
}

test "whoever joined first, a good reading isn't called a slip" with scenarios, test_tabs {
  set_time_limit(120s)
  play(() => {
    var waiting: List<(Text, Round)> = [
      ("ann", [61.4, 54.8, none, none, none, none]),
      ("bo", [616, 54.9, 58.2, 64.3, 50.1, 70.2]),
      ("cy", [61.5, 54.7, 58.4, 64.1, 50.3, 70.0]),
      ("di", [61.3, 55.0, 58.3, 64.4, 50.2, 70.3]),
    ]

    order = [each(0..4), each(0..3), each(0..2), 0].map(it => waiting.remove(it))
    people = order.map(((name, _)) => joined(name))
    hal = joined("hal")
    lab = Lab { id: hal.send(Server.studies.create(leaves())), hal, ann: people[0], bo: people[1] }
    hal.send(Server.specimens.add(lab.id, "A\nB\nC\nD\nE\nF"))
    for person in people {
      _ = person.send(Server.team.accept(desk_of(hal, lab.id).invitation))
    }

    open_next_session(lab)
    for i, person in people { measure(lab, person, order[i].1) }

    tab = report_of(lab)
    leave_out_only(tab, "bo's 616.0 mm")
    expect advice(tab)[0] == "0.37 mm"
  })
}

test "a slip's decimal doesn't set the smallest difference once it's left out"
    with scenarios, test_tabs {
  play(() => {
    whole: Round = [61, 54, 58, 64, 50, 70]
    tab = report_of(lab_with([(whole, [6.1, 54, 58, 64, 50, 70]), (whole, whole)]))
    leave_out_only(tab, "bo's 6.1 mm")
    expect advice(tab)[..2] == ["1.00 mm", "1.00 mm"]
    tab.click("Download CSV")
    expect tab.texts(css("#records td b")).has("6.1")
      and tab.downloads()[0].text().contains(",6.1,")

    tab.click(slip_offers(tab)[0])
    expect advice(tab)[..2] == ["32.42 mm", "32.42 mm"]
  })
}

// The people agree exactly, so the advice is just one step of their ruler.
test "whatever decimals a slip had, the advice without it is in the steps of the other readings"
    with scenarios, test_tabs {
  set_time_limit(120s)
  play(() => {
    (step, slip) = (each(10_000, 1_000, 100), each(90_000, 90_100, 90_001))
    good: Round = [611, 542, 583, 644, 505, 706].map(it => Reading.of(Figure.units(it * step)))
    var slipped = copy good
    slipped[0] = Reading.of(Figure.units(100_000_000 + slip))
    tab = report_of(lab_with([(good, slipped), (good, good)]))
    tab.click(slip_offers(tab)[0])
    for _ in ["with drift taken out", "without"] {
      differences = advice(tab)[..2].map(it => it.strip_suffix(" mm")?.to_float())
      expect differences == List.filled(2, some(F64(Figure.units(step))))
      tab.click(box)
    }
  })
}

// ## A leaf's only two readings

// Ann and Bo read five leaves once, and Bo loses a decimal point on the third.
const lost_point: (Round, Round) = ([61.2, 48.0, 55.1, 70.3, 66.0], [61.5, 48.4, 553, 70.1, 66.6])

test "a leaf's only two readings are said to disagree, and either or both can be left out"
    with scenarios, test_tabs {
  play(() => {
    tab = report_of(lab_with([lost_point]))
    expect tab.texts(css(".slips h2")) == ["1 pair of readings disagrees"]
    expect tab.texts(css(".slips legend"))
      == ["The only two readings of Curled disagree, and the report can't tell which is wrong."]
    (anns, bos) = ("Leave out ann's 55.1 mm in session 1.", "Leave out bo's 553.0 mm in session 1.")
    expect slip_offers(tab) == [anns, bos]
    expect not tab.has_text(css(".slips"), "median") and not tab.has_text(css(".slips"), "304")

    tab.click(bos)
    expect headline(tab) == "0.1%"
    tab.click(anns)
    expect totals(tab) == ["5", "2", "1", "8", "0", "2"]
    tab.click(bos)
    expect tab.is_checked(anns) and totals(tab) == ["5", "2", "1", "9", "0", "1"]
  })
}

test "a third reading of the leaf tells which one is the slip" with scenarios, test_tabs {
  play(() => {
    (lab, cy) = (lab_with([lost_point]), joined("cy"))
    lab.hal.send(Server.team.let_in(lab.id, ask_to_join(lab, cy)))
    measure(lab, cy, [61.0, 48.1, 55.2, 70.2, 66.1])

    tab = report_of(lab)
    expect tab.texts(css(".slips h2")) == ["1 reading looks like a slip"]
    expect slip_offers(tab)
      == ["Leave out bo's 553.0 mm for Curled in session 1. That specimen's median is 55.20 mm."]
  })
}

// Of eight leaves, the first is read twice, 500 apart, by any two of four turns. The second is read
// in the same way or has an ordinary slip, or neither.
test "a reading is called a slip only if its leaf has others to judge it by"
    with scenarios, test_tabs {
  set_time_limit(2m)
  play(() => {
    lab = new_lab(8)
    (good, bad) = (each(0..4), each(0..4))
    if good == bad { return }
    second = each("ordinary", "slip", "pair")
    for turn in 0..4 {
      if turn % 2 == 0 { open_next_session(lab) }
      var readings: Round = [none, 20, 30, 40, 50, 60, 70, 80]
      if turn == good { readings[0] = 10 }
      if turn == bad { readings[0] = 510 }
      if second != "ordinary" and turn == bad { readings[1] = 520 }
      if second == "pair" and turn != good and turn != bad { readings[1] = none }
      measure(lab, if turn % 2 == 0 { lab.ann } else { lab.bo }, readings)
    }

    tab = report_of(lab)
    (heading, pairs, slips) = match second {
      "ordinary" => ("1 pair of readings disagrees", 1, 0)
      "slip" => ("1 reading looks like a slip, and 1 pair of readings disagrees", 1, 1)
      else => ("2 pairs of readings disagree", 2, 0)
    }

    offers = slip_offers(tab)
    expect offers.size == 2 * pairs + slips
    expect offers.count(offer => offer.contains("median")) == slips
    expect tab.count(css(".slips fieldset")) == pairs and tab.texts(css(".slips h2")) == [heading]
  })
}

// ## Slips and drift together

test "a slip that drift hid is flagged, and counts, but moves no shift" with scenarios, test_tabs {
  play(() => {
    tab = report_of(lab_with([(anns_first, bos_first), (anns_second, [66.6, 51.9, 56.2, 60.9])]))
    slip = "Leave out bo's 66.6 mm for Torn in session 2. That specimen's median is 62.05 mm."
    expect slip_offers(tab) == [slip] and headline(tab) == "27.8%"
    expect advice(tab)[2] == "Average 4 people's readings."
    expect range(tab).starts_with("90% range: 5.6% to 87.9%.")
    expect figures(tab, "drifts") == ["1.99 mm high", "1.99 mm low"]
    expect figures(tab, "inconsistencies")[0] == "±0.40 mm"

    tab.click(slip)
    expect slip_offers(tab) == [slip] and headline(tab) == "5.9%"
    expect advice(tab)[2] == "One reading is enough."
    expect range(tab).starts_with("90% range: 0.8% to 28.4%.")
    expect figures(tab, "drifts") == ["1.99 mm high", "1.99 mm low"]

    // It isn't flagged now, so it can't be left out.
    tab.click(box)
    expect tab.count(css(".slips")) == 0 and totals(tab) == ["4", "2", "2", "16", "0"]
  })
}

test "a reading is left out only while it's flagged, and the choice outlasts ticking the box"
    with scenarios, test_tabs {
  play(() => {
    tab = report_of(lab_with(three_leaves + [([569, none, none], [])]))
    expect tab.count(css(".slips")) == 0 and headline(tab) == "11.2%"
    tab.click(box)
    expect headline(tab) == "95.8%"
    leave_out_only(tab, "ann's 569.0 mm")
    expect headline(tab) == "47.6%"

    tab.click(box)
    expect headline(tab) == "11.2%" and totals(tab) == ["3", "2", "3", "13", "5"]
    expect not tab.screen().contains("Left out")
    tab.click(box)
    expect headline(tab) == "47.6%"
  })
}

// The third session's two readings are 162 mm apart, so either could be the one that shows its
// shift.
test "leaving out a slip doesn't bring the box back, which would change what's flagged"
    with scenarios, test_tabs {
  play(() => {
    third: (Round, Round) = ([55.9, none, none, none], [218.6, none, none, none])
    tab = report_of(lab_with(drying_leaves + [third]))
    offers = slip_offers(tab)
    expect offers is [slip] and slip.contains("218.6")
    tab.click(offers[0])
    expect slip_offers(tab) == offers and not tab.is_visible(box)
    expect tab.has_text(css(".verdict"), "repeats that would show it could be slips")
  })
}

// The first session was cut short, and Ann lost a decimal point in the second.
fn cut_short(anns_few: Round) -> Lab {
  lab_with([
    (anns_few, []),
    ([594, 52.8, 56.2, 62.3], [59.9, 53.1, 56.6, 62.8]),
    ([55.3, 48.9, 52.3, 58.2], [55.9, 49.2, 52.6, 58.9]),
  ])
}

test "one slip doesn't stop drift being taken out of a session of two readings"
    with scenarios, test_tabs {
  play(() => {
    tab = report_of(cut_short([61.4, 54.8, none, none]))
    expect tab.is_visible(box) and tab.is_checked(box)
    leave_out_only(tab, "ann's 594.0 mm")
    expect headline(tab) == "0.6%" and tab.has_text(css(".verdict"), "Excellent: ")
    expect tab.has_text(css(".drift"), "highest and lowest session is 6.00 mm")
    expect advice(tab)[..2] == ["0.31 mm", "0.93 mm"]
  })
}

test "one slip doesn't stop drift being taken out of a session of one reading"
    with scenarios, test_tabs {
  play(() => {
    tab = report_of(cut_short([61.4, none, none, none]))
    expect tab.is_visible(box) and tab.is_checked(box)
    leave_out_only(tab, "ann's 594.0 mm")
    expect headline(tab) == "0.7%"
    expect tab.has_text(css(".drift"), "highest and lowest session is 6.10 mm")
    expect advice(tab)[..2] == ["0.34 mm", "0.97 mm"]
  })
}
