// The key, as the helper's screen shows it.
import test_tabs { css }
import server/scenarios
import ../share/limits
import ./boxes { is_inside }
import ./lab { desk_of, draw_key, draw_next, latest_key, new_lab, open_labeled, open_next_session }
import ./main { play }
import ./specimens

// Only a key that's being labeled from has a box to tick for each specimen.
test "the key's columns, boxes and note suit what the helper is doing" with scenarios, test_tabs {
  play(() => {
    (lab, is_later, is_opened) = (new_lab(), each(false, true), each(false, true))
    if is_later { open_next_session(lab) }
    draw_next(lab)
    if is_opened { open_labeled(lab) }

    tab = lab.hal.open_tab("/studies/{lab.id}")
    tab.click("Show the key")
    headings: List<Text> = match (is_later, is_opened) {
      (false, _) => ["Specimen", "Code"]
      (true, false) => ["Specimen", "Take off", "Put on"]
      (true, true) => ["Specimen", "Old code", "Code"]
    }

    expect tab.texts(css("th button")) == headings
    expect tab.count(css("td input")) == if is_opened { 0 } else { 3 }
    expect tab.screen().contains("The old codes are from") == (is_later and is_opened)
  })
}

test "opening a session too soon loses track of no leaf" with scenarios, test_tabs {
  set_time_limit(120s)
  play(() => {
    lab = new_lab(30)
    open_next_session(lab)
    (first, tab) = (latest_key(lab), lab.hal.open_tab("/studies/{lab.id}"))
    tab.click("Show the key")
    expect tab.count(css(".old-code")) == 0 and not tab.has_text(css("thead"), "Old")

    tab.click("Next session")
    tab.click("End it and draw codes")
    tab.click("Show the key")
    second = latest_key(lab)
    expect tab.texts(css("td .code")) == second and tab.texts(css("td .old-code")) == first

    tab.click("Open session 2")
    tab.reload()
    expect tab.count(css(".old-code")) == 0
    tab.click("Show the key")
    expect tab.texts(css("td .code")) == second and tab.texts(css("td .old-code")) == first
    expect tab.texts(css("th")) == ["Specimen", "Old code", "Code"]

    anns = lab.ann.open_tab("/studies/{lab.id}").received_text()
    expect second.all(code => anns.contains(code)) and not first.any(code => anns.contains(code))

    tab.click("Next session")
    tab.click("End it and draw codes")
    tab.click("Show the key")
    expect tab.has_text(css("thead"), "Take off") and tab.texts(css("td .old-code")) == second
  })
}

test "at every stage, the key shows each specimen with its code and the one before, sorted or not"
    with scenarios, test_tabs {
  set_time_limit(120s)
  play(() => {
    size = each(3, 26, limits.max_specimens)
    lab = new_lab(size)
    var before = List<Text>()
    for _ in 0..3 {
      key = draw_key(lab)
      for is_opened in [false, true] {
        if is_opened { open_labeled(lab) }
        tab = lab.hal.open_tab("/studies/{lab.id}")
        tab.click("Show the key")
        expect tab.texts(css("td .specimen")) == desk_of(lab.hal, lab.id).standing.specimens
        expect tab.texts(css("td .code")) == key and tab.texts(css("td .old-code")) == before
        tab.click(css("th:last-child button"))
        expect tab.texts(css("td .code")) == key.sorted()
        tab.close()
      }

      before = key
    }
  })
}

test "in the tenth session, the helper can only close the study, and the key has the ninth's codes"
    with scenarios, test_tabs {
  play(() => {
    lab = new_lab()
    for _ in 1..=9 { open_next_session(lab) }
    ninth = latest_key(lab)
    open_next_session(lab)

    tab = lab.hal.open_tab("/studies/{lab.id}")
    expect tab.is_visible("A study can have up to 10 sessions.")
    expect tab.is_visible("Close the study") and not tab.is_visible("Next session")
    tab.click("Show the key")
    expect tab.screen().contains("The old codes are from session 9.")
    expect tab.texts(css("td .old-code")) == ninth
  })
}

test "a key with old codes fits a phone, even with the longest name" with scenarios, test_tabs {
  set_time_limit(120s)
  play(() => {
    lab = new_lab(29)
    lab.hal.send(Server.specimens.add(lab.id, "W".repeat(40)))
    open_next_session(lab)
    draw_next(lab)
    if each(false, true) { open_labeled(lab) }
    tab = lab.hal.open_tab("/studies/{lab.id}")
    tab.resize(320, 640)
    tab.click("Show the key")
    (key, codes) =
      (tab.bounding_box(css(".key-table")), tab.bounding_boxes(css(".code, .old-code")))
    expect codes.size == 60 and codes.all(it => is_inside(it, key))
    expect not tab.overflows_horizontally(css("html"))
  })
}
