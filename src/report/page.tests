// Opens a report, and reads its parts back. The other files here share these.
import test_tabs { BrowserTab, css }
import ../lab { Lab, close }

pub const box = "Allow for drift"

// Closes the study, and opens it for Ann.
pub fn report_of(lab: Lab) -> BrowserTab {
  close(lab)
  lab.ann.open_tab("/studies/{lab.id}")
}

pub fn headline(tab: BrowserTab) -> Text { tab.texts(css(".headline")).join(" ") }

pub fn figures(tab: BrowserTab, chart: Str) -> List<Text> { tab.texts(css("#{chart} .figure")) }

pub fn range(tab: BrowserTab) -> Text { tab.texts(css(".range")).join(" ") }

// The smallest differences, and then what's said of averaging.
pub fn advice(tab: BrowserTab) -> List<Text> { tab.texts(css("#advice b")) }

// The numbers of specimens, measurers, sessions, readings and missing ones, and of any left out.
pub fn totals(tab: BrowserTab) -> List<Text> { tab.texts(css(".stats dd")) }

pub fn slip_offers(tab: BrowserTab) -> List<Text> { tab.texts(css(".slips label")) }

// Checks that this is the only reading that's flagged, and leaves it out.
pub fn leave_out_only(tab: BrowserTab, reading: Str) {
  offers = slip_offers(tab)
  expect offers is [offer] and offer.starts_with("Leave out {reading} for ")
  tab.click(offers[0])
  expect slip_offers(tab) == offers
}
