// The report at /example, which is also the one to try on a phone and on paper.
import test_tabs { css, open_tab }
import server/scenarios
import ../main { play }
import ./page { advice, box, headline, totals }

test "a visitor can read the example, which fits a phone" with scenarios, test_tabs {
  set_time_limit(120s)
  play(() => {
    tab = open_tab("/")
    tab.resize(390, 800)
    tab.click("See an example")
    expect totals(tab) == ["8", "3", "3", "70", "2"]
    expect not tab.overflows_horizontally(css("html"))
    ticked = headline(tab)
    tab.click(box)
    expect headline(tab) != ticked and tab.address() == "/example?allow_drift=false"
  })
}

test "the example gives its figures with drift taken out, and its charts say so"
    with scenarios, test_tabs {
  play(() => {
    tab = open_tab("/example")
    expect headline(tab) == "9.1%" and advice(tab)[..2] == ["4.39 mm", "6.80 mm"]
    for chart in ["sizes", "tendencies", "inconsistencies"] {
      expect tab.has_text(css("#{chart} > p.muted"), "with drift taken out")
    }
  })
}

test "a printout of the example has the range, the advice and how they were worked out"
    with scenarios, test_tabs {
  set_time_limit(120s)
  play(() => {
    tab = open_tab("/example")
    expect not tab.is_visible(css(".on-paper"))
    tab.set_printing(true)
    for part in [".range", ".drift", "#advice", ".on-paper"] { expect tab.is_visible(css(part)) }
    expect tab.has_text(css(".on-paper"), "generalized confidence interval")
  })
}
