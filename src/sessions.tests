import calls { Edit }
import tasks
import test_tabs { BoundingBox, BrowserTab, css }
import server/scenarios { TestClient, becomes_true, kill, start, wait }
import ../share/limits
import ./account { joined, joined_as }
import ./entry { Reading }
import ./lab {
  Lab, as_it_stands, ask_to_join, desk_of, draw_key, draw_next, lab_with, latest_key, leaves,
  measure, new_lab, open_labeled, open_next_session, sheet_of,
}
import ./main { play }
import ./readings
import ./specimens
import ./studies
import ./study { Details }
import ./team

test "each of ten sessions gives every specimen a new code, and there's no eleventh"
    with scenarios {
  play(() => {
    lab = new_lab()
    var seen_codes = Set<Text>()
    for number in 1..=10 {
      open_next_session(lab)
      desk = desk_of(lab.hal, lab.id)
      expect desk.session_number == number
      expect desk.labels.map(label => label.specimen) == ["Torn", "Spotted", "Curled"]
      for label in desk.labels { expect seen_codes.add(label.code) }
    }

    expect draw_next(lab) fails e and e.message == "A study can have up to 10 sessions."
  })
}

// Each count is 30 on average, give or take 5.
test "every way of giving three codes to three specimens is about as likely" with scenarios {
  set_time_limit(2m)
  play(() => {
    lab = new_lab()
    var counts = Map<List<Int>, Int>()
    for _ in 0..180 {
      key = draw_key(lab)
      alphabetical_places = key.map(code => Int(key.count(other => other < code)))
      counts.get_or_insert(alphabetical_places, 0) += 1
      lab.hal.send(Server.sessions.discard_codes(as_it_stands(lab)))
    }

    expect counts.size == 6
    for _, count in counts { expect 8 <= count <= 58 }
  })
}

test "no key comes up again, in the same study, in another or after a restart" with scenarios {
  play(() => {
    lab = new_lab()
    var keys = Set<List<Text>>()
    for _ in 0..3 {
      twin = Lab { ..lab, id: lab.hal.send(Server.studies.create(leaves())) }
      lab.hal.send(Server.specimens.add(twin.id, "Torn\nSpotted\nCurled"))
      expect keys.add(draw_key(twin))
      lab.hal.send(Server.sessions.discard_codes(as_it_stands(twin)))
      expect keys.add(draw_key(twin))
      kill()
      start([])
    }
  })
}

test "a session needs two specimens, its codes and a measurer" with scenarios {
  play(() => {
    hal = joined("hal")
    id = hal.send(Server.studies.create(leaves()))
    hal.send(Server.specimens.add(id, "Torn"))
    seen = Seen.of(desk_of(hal, id).standing)
    expect hal.send(Server.sessions.draw_codes(seen, 0)) fails e
      and e.message.contains("at least 2")
    expect hal.send(Server.sessions.open(seen, [])) fails e and e.message.contains("codes first")

    hal.send(Server.specimens.add(id, "Spotted"))
    hal.send(Server.sessions.draw_codes(Seen.of(desk_of(hal, id).standing), 0))
    drawn = Seen.of(desk_of(hal, id).standing)
    expect hal.send(Server.sessions.draw_codes(drawn, 0)) fails e and e.message.contains("already")
    expect hal.send(Server.sessions.open(drawn, [])) fails e
      and e.message.contains("Nobody has joined")
  })
}

test "the list can change again if its codes are discarded, until measuring begins" with scenarios {
  play(() => {
    lab = new_lab()
    draw_next(lab)
    expect lab.hal.send(Server.specimens.add(lab.id, "Late")) fails e
      and e.message.contains("have codes")
    lab.hal.send(Server.sessions.discard_codes(as_it_stands(lab)))
    lab.hal.send(Server.specimens.add(lab.id, "Late"))

    open_next_session(lab)
    expect desk_of(lab.hal, lab.id).labels.size == 4
    expect lab.hal.send(Server.specimens.remove(lab.id, "Late")) fails e
      and e.message.contains("have codes")
    expect lab.hal.send(Server.sessions.discard_codes(as_it_stands(lab))) fails e
      and e.message.contains("has begun")
  })
}

test "two devices that draw at once get one set of codes, which outlasts a restart" with scenarios {
  play(() => {
    lab = new_lab()
    seen = as_it_stands(lab)
    replies = tasks.map_index(2, _ => lab.hal.post_call(Server.sessions.draw_codes(seen, 0)))
    expect replies.count(reply => reply.contains("has moved on")) == 1
    desk = desk_of(lab.hal, lab.id)
    kill()
    start([])
    expect desk_of(lab.hal, lab.id) == desk
  })
}

test "a screen that's a session behind can't end the current one, and nor can a measurer"
    with scenarios {
  play(() => {
    lab = new_lab()
    open_next_session(lab)
    behind = as_it_stands(lab)
    open_next_session(lab)
    expect lab.hal.send(Server.sessions.draw_codes(behind, 6)) fails e
      and e.message.contains("has moved on")
    expect lab.ann.send(Server.sessions.draw_codes(as_it_stands(lab), 6)) fails e
      and e.kind is :forbidden
  })
}

test "a later session opens even if the screen didn't list someone whom the helper has let in"
    with scenarios {
  play(() => {
    lab = new_lab()
    open_next_session(lab)
    draw_next(lab)
    listed = desk_of(lab.hal, lab.id).measurers.map(it => it.id)
    lab.hal.send(Server.team.let_in(lab.id, ask_to_join(lab, joined("cy"))))
    expect lab.hal.send(Server.sessions.open(as_it_stands(lab), listed)) succeeds
  })
}

test "someone who joins as the first session opens either stops that, or has to wait"
    with scenarios {
  play(() => {
    (lab, mal) = (new_lab(), joined("mal"))
    draw_next(lab)
    seen = desk_of(lab.hal, lab.id)
    opening = Server.sessions.open(Seen.of(seen.standing), seen.measurers.map(it => it.id))
    replies = simulate(only: [], () => tasks.map_index(2, i => {
      if i == 0 {
        lab.hal.post_call(opening)
      } else {
        mal.post_call(Server.team.accept(seen.invitation))
      }
    }))

    desk = desk_of(lab.hal, lab.id)
    expect (desk.standing.stage, desk.measurers.size, desk.waiting.size)
      == if replies[0].status() == 200 { (:measuring, 2, 1) } else { (:labeling, 3, 0) }
  })
}

// ## Through the page

test "the helper draws codes, prints them, opens the session and relabels"
    with scenarios, test_tabs {
  play(() => {
    lab = new_lab()
    tab = lab.hal.open_tab("/studies/{lab.id}")
    tab.click("Draw codes for session 1")
    tab.click("Change the list")
    tab.click("Discard the codes")
    tab.click("Draw codes for session 1")
    tab.click("Show the key")
    first = desk_of(lab.hal, lab.id).labels.map(label => label.code)
    expect tab.texts(css("td .specimen")) == ["Torn", "Spotted", "Curled"]
    expect tab.texts(css("td .code")) == first

    tab.click("Labels to print")
    expect tab.texts(css(".labels b")) == first.sorted()
    expect lab.ann.send(Server.sessions.codes_to_print(lab.id)) fails e and e.kind is :forbidden
    tab.click("Back to the key")

    tab.click("Show the key")
    tab.click("Open session 1")
    expect tab.count(css(".code")) == 0
    tab.click("Show the key")
    expect tab.texts(css("td .code")) == first

    tab.click("Next session")
    tab.click("End it and draw codes")
    expect tab.count(css(".code")) == 0
    tab.click("Show the key")
    expect tab.texts(css(".old-code")) == first
    expect tab.texts(css("td .code")) == desk_of(lab.hal, lab.id).labels.map(label => label.code)
    tab.click("Open session 2")
    expect tab.count(css(".code")) == 0
  })
}

test "opening a session too soon loses track of no leaf" with scenarios, test_tabs {
  set_time_limit(120s)
  play(() => {
    lab = new_lab(30)
    open_next_session(lab)
    (first, tab) = (latest_key(lab), lab.hal.open_tab("/studies/{lab.id}"))
    tab.click("Show the key")
    expect tab.count(css(".old-code")) == 0 and not tab.has_text(css("thead"), "Old")

    tab.click("Next session")
    tab.click("End it and draw codes")
    tab.click("Show the key")
    second = latest_key(lab)
    expect tab.texts(css("td .code")) == second and tab.texts(css("td .old-code")) == first

    tab.click("Open session 2")
    tab.reload()
    expect tab.count(css(".old-code")) == 0
    tab.click("Show the key")
    expect tab.texts(css("td .code")) == second and tab.texts(css("td .old-code")) == first
    expect tab.texts(css("th")) == ["Specimen", "Old code", "Code"]

    anns = lab.ann.open_tab("/studies/{lab.id}").received_text()
    expect second.all(code => anns.contains(code)) and not first.any(code => anns.contains(code))

    tab.click("Next session")
    tab.click("End it and draw codes")
    tab.click("Show the key")
    expect tab.has_text(css("thead"), "Take off") and tab.texts(css("td .old-code")) == second
  })
}

test "at every stage, the key shows each specimen with its code and the one before, sorted or not"
    with scenarios, test_tabs {
  set_time_limit(120s)
  play(() => {
    size = each(3, 26, limits.max_specimens)
    lab = new_lab(size)
    var before = List<Text>()
    for _ in 0..3 {
      key = draw_key(lab)
      for is_opened in [false, true] {
        if is_opened { open_labeled(lab) }
        tab = lab.hal.open_tab("/studies/{lab.id}")
        tab.click("Show the key")
        expect tab.texts(css("td .specimen")) == desk_of(lab.hal, lab.id).standing.specimens
        expect tab.texts(css("td .code")) == key and tab.texts(css("td .old-code")) == before
        tab.click(css("th:last-child button"))
        expect tab.texts(css("td .code")) == key.sorted()
        tab.close()
      }

      before = key
    }
  })
}

test "in the tenth session, the helper can only close the study, and the key has the ninth's codes"
    with scenarios, test_tabs {
  play(() => {
    lab = new_lab()
    for _ in 1..=9 { open_next_session(lab) }
    ninth = latest_key(lab)
    open_next_session(lab)

    tab = lab.hal.open_tab("/studies/{lab.id}")
    expect tab.is_visible("A study can have up to 10 sessions.")
    expect tab.is_visible("Close the study") and not tab.is_visible("Next session")
    tab.click("Show the key")
    expect tab.screen().contains("The old codes are from session 9.")
    expect tab.texts(css("td .old-code")) == ninth
  })
}

// Only a key that's being labeled from has a box to tick for each specimen.
test "the key's columns, boxes and note suit what the helper is doing" with scenarios, test_tabs {
  play(() => {
    (lab, is_later, is_opened) = (new_lab(), each(false, true), each(false, true))
    if is_later { open_next_session(lab) }
    draw_next(lab)
    if is_opened { open_labeled(lab) }

    tab = lab.hal.open_tab("/studies/{lab.id}")
    tab.click("Show the key")
    headings: List<Text> = match (is_later, is_opened) {
      (false, _) => ["Specimen", "Code"]
      (true, false) => ["Specimen", "Take off", "Put on"]
      (true, true) => ["Specimen", "Old code", "Code"]
    }

    expect tab.texts(css("th button")) == headings
    expect tab.count(css("td input")) == if is_opened { 0 } else { 3 }
    expect tab.screen().contains("The old codes are from") == (is_later and is_opened)
  })
}

fn is_inside(inner: BoundingBox, outer: BoundingBox) -> Bool {
  inner.x >= outer.x
    and inner.y >= outer.y
    and inner.x + inner.width <= outer.x + outer.width
    and inner.y + inner.height <= outer.y + outer.height
}

test "a key with old codes fits a phone, even with the longest name" with scenarios, test_tabs {
  set_time_limit(120s)
  play(() => {
    lab = new_lab(29)
    lab.hal.send(Server.specimens.add(lab.id, "W".repeat(40)))
    open_next_session(lab)
    draw_next(lab)
    if each(false, true) { open_labeled(lab) }
    tab = lab.hal.open_tab("/studies/{lab.id}")
    tab.resize(320, 640)
    tab.click("Show the key")
    (key, codes) =
      (tab.bounding_box(css(".key-table")), tab.bounding_boxes(css(".code, .old-code")))
    expect codes.size == 60 and codes.all(it => is_inside(it, key))
    expect not tab.overflows_horizontally(css("html"))
  })
}

// Each label's words, with the spaces taken out.
fn printed_labels(tab: BrowserTab) -> List<Text> {
  tab.texts(css(".labels li")).map(label => label.replace(" ", ""))
}

test "each label says which study it's for, and names no specimen" with scenarios, test_tabs {
  play(() => {
    lengths = new_lab(30)
    like_it =
      Server.studies.create_like(lengths.id, Details { ..leaves(), quantity: "Blade width" })
    widths = Lab { ..lengths, id: lengths.hal.send(like_it) }
    for (lab, quantity) in [(copy lengths, "Bladelength"), (widths, "Bladewidth")] {
      codes = draw_key(lab).sorted()
      tab = lab.hal.open_tab("/studies/{lab.id}/labels")
      expect printed_labels(tab) == codes.map(code => "{code}Oakleaves{quantity}")
    }
  })
}

test "there are no labels until codes are drawn, and then they follow a change of title"
    with scenarios, test_tabs {
  play(() => {
    lab = new_lab()
    tab = lab.hal.open_tab("/studies/{lab.id}/labels")
    expect tab.is_visible("No codes have been drawn yet.") and printed_labels(tab).is_empty()

    open_next_session(lab)
    elms = Details { ..leaves(), title: "Elm leaves" }
    _ = lab.hal.send(Server.studies.update(lab.id, Edit.of(leaves(), elms)))
    expect becomes_true(2s, () => tab.has_text(css(".labels"), "Elm leaves"))
    expect printed_labels(tab) == latest_key(lab).sorted().map(code => "{code}ElmleavesBladelength")
    expect not tab.is_visible("No codes have been drawn yet.")
  })
}

test "whatever a study is called, each printed label has all of its words inside its border"
    with scenarios, test_tabs {
  set_time_limit(120s)
  play(() => {
    lab = new_lab()
    tab = lab.hal.open_tab("/")
    tab.set_printing(true)
    for (letters, times) in [("i", 1), ("W", 20), ("W ", 10), ("葉", 20), ("🍂", 20)] {
      (title, quantity) = (letters.repeat(4 * times), letters.repeat(3 * times))
      like_it = Server.studies.create_like(lab.id, Details { ..leaves(), title, quantity })
      other = Lab { ..lab, id: lab.hal.send(like_it) }
      codes = draw_key(other).sorted()
      tab.visit("/studies/{other.id}/labels")
      expect printed_labels(tab) == codes.map(code => "{code}{title}{quantity}".replace(" ", ""))
      for number in 1..=codes.size {
        label = ".labels li:nth-child({number})"
        (border, parts) = (tab.bounding_box(css(label)), tab.bounding_boxes(css("{label} > *")))
        expect parts is [code, named, measured]
          and not code.overlaps(named)
          and not named.overlaps(measured)
        expect parts.all(it => is_inside(it, border)) and not tab.overflows_horizontally(css(label))
      }
    }
  })
}

test "the first session doesn't open with someone whom the helper's screen didn't list"
    with scenarios, test_tabs {
  play(() => {
    (lab, mal) = (new_lab(), joined("mal"))
    draw_next(lab)
    tab = lab.hal.open_tab("/studies/{lab.id}")
    tab.set_network(:late_request(3s))
    tab.click("Open session 1")
    _ = mal.send(Server.team.accept(desk_of(lab.hal, lab.id).invitation))
    wait(5s)
    expect desk_of(lab.hal, lab.id).standing.stage is :labeling
    expect tab.screen().contains("Someone has joined since you looked.")

    tab.set_network(:ok)
    tab.click("Remove mal")
    tab.click("Remove")
    tab.click("Open session 1")
    expect tab.is_visible("Session 1 is being measured")
    expect tab.texts(css(".team b")) == ["ann", "bo"]
  })
}

// What happens to the team while the helper's press is on its way.
type TeamChange = no_change | someone_joins | someone_is_removed

test "the first session opens just if the screen listed everyone who is then a measurer"
    with scenarios, test_tabs {
  set_time_limit(2m)
  play(() => {
    lab = new_lab()
    draw_next(lab)
    (tab, listed) = (lab.hal.open_tab("/studies/{lab.id}"), desk_of(lab.hal, lab.id).measurers)
    strangers = [joined_as("bo", "mal"), joined_as("bo", "moe")]  // A name isn't enough to go by.
    tab.set_network(:late_request(3s))
    tab.click("Open session 1")
    for stranger in strangers {
      desk = desk_of(lab.hal, lab.id)
      match each(TeamChange.all) {
        :no_change => {}
        :someone_joins => { _ = stranger.send(Server.team.accept(desk.invitation)) }
        :someone_is_removed =>
          lab.hal.send(Server.team.remove(lab.id, desk.measurers.last()?.id else never))
      }
    }

    wait(5s)
    desk = desk_of(lab.hal, lab.id)
    all_listed = desk.measurers.all(measurer => listed.any(it => it.id == measurer.id))
    expect (desk.standing.stage is :measuring) == (all_listed and not desk.measurers.is_empty())
  })
}

// ## The question before a session ends

table Ending | button: Str       | consent: Str {
  closing    | "Close the study" | "Close and decode"
  moving_on  | "Next session"    | "End it and draw codes"
}

fn is_measuring(lab: Lab) -> Bool { lab.hal.send(Server.studies.mine())[0].stage is :measuring }

// Enters a reading for the measurer's first code, or withdraws it.
fn answer_first(lab: Lab, measurer: TestClient, reading: Reading?) {
  turn = Seen.of(sheet_of(measurer, lab.id).turns[0])
  match reading {
    some(figure) => measurer.send(Server.readings.record(lab.id, turn, figure))
    none => measurer.send(Server.readings.skip(lab.id, turn))
  }
}

test "a session doesn't end on the word that every reading is in, if one has been withdrawn"
    with scenarios, test_tabs {
  play(() => {
    (lab, ending) = (new_lab(), each(Ending.all))
    open_next_session(lab)
    measure(lab, lab.ann, [1, 2, 3])
    measure(lab, lab.bo, [1, 2, 3])
    tab = lab.hal.open_tab("/studies/{lab.id}")
    tab.click(ending.button)
    answer_first(lab, lab.ann, none)
    wait(2s)
    expect tab.has_text(css("dialog"), "Every reading is in.")
    tab.click(ending.consent)
    expect is_measuring(lab)
    expect tab.screen().contains("More readings are missing than you were told. Look again first.")

    wait(1s)
    tab.click(ending.button)
    answer_first(lab, lab.ann, 1)
    wait(2s)
    expect tab.has_text(css("dialog"), "1 reading will stay missing.")
    tab.click(ending.consent)
    expect not is_measuring(lab)
  })
}

// Each of these can change how many readings are missing.
type Event = ann_withdraws | ann_enters | bo_withdraws | cy_is_let_in | cy_is_removed

// `gaps` has how many readings each person lacks.
fn act_out(events: [Event], lab: Lab, cy: TestClient, edit gaps: Map<Text, Int>) {
  for event in events {
    match event {
      :ann_withdraws | :ann_enters => {
        answer_first(lab, lab.ann, if event is :ann_enters { 0 } else { none })
        gaps["ann"] = if event is :ann_enters { 0 } else { 1 }
      }
      :bo_withdraws => {
        answer_first(lab, lab.bo, none)
        gaps["bo"] = 1
      }
      :cy_is_let_in => if not gaps.has("cy") {
        lab.hal.send(Server.team.let_in(lab.id, ask_to_join(lab, cy)))
        gaps["cy"] = 3
      }
      :cy_is_removed => if gaps.swap_remove("cy") is not none {
        lab.hal.send(Server.team.remove(lab.id, desk_of(lab.hal, lab.id).measurers[2].id))
      }
    }
  }
}

test "a session ends just if no more readings are missing than the question said"
    with scenarios, test_tabs {
  set_time_limit(2m)
  play(() => {
    (lab, cy, ending) = (new_lab(), joined("cy"), each(Ending.all))
    open_next_session(lab)
    measure(lab, lab.ann, [1, 2, 3])
    measure(lab, lab.bo, [1, 2, 3])
    var gaps = Map<Text, Int>()
    if each(false, true) { act_out([:ann_withdraws, :cy_is_let_in], lab, cy, edit gaps) }
    said = gaps.values().sum()

    tab = lab.hal.open_tab("/studies/{lab.id}")
    tab.click(ending.button)
    act_out([each(Event.all), each(Event.all)], lab, cy, edit gaps)
    wait(2s)
    expect tab.has_text(css("dialog"), if said == 0 { "Every reading" } else { "{said} reading" })
    tab.click(ending.consent)
    expect is_measuring(lab) == (gaps.values().sum() > said)
  })
}

test "if a withdrawal races the closing, just one of them goes through" with scenarios {
  play(() => {
    lab = lab_with([([1, 2, 3], [1, 2, 3])])
    closing = Server.sessions.close_study(as_it_stands(lab), 0)
    withdrawing = Server.readings.skip(lab.id, Seen.of(sheet_of(lab.ann, lab.id).turns[0]))
    replies = simulate(only: [], () => tasks.map_index(2, i => {
      if i == 0 { lab.hal.post_call(closing) } else { lab.ann.post_call(withdrawing) }
    }))

    if is_measuring(lab) {
      expect replies[0].contains("Look again") and replies[1].status() == 200
    } else {
      expect replies[0].status() == 200 and replies[1].contains("study has been closed")
    }
  })
}

test "a study closes between sessions, whatever the last one lacked" with scenarios, test_tabs {
  play(() => {
    lab = new_lab()
    open_next_session(lab)
    draw_next(lab)
    tab = lab.hal.open_tab("/studies/{lab.id}")
    tab.click("Close the study")
    expect not tab.has_text(css("dialog"), "Every reading is in.")
    tab.click("Close and decode")
    expect tab.texts(css(".stats dd")) == ["3", "2", "1", "0", "6"]
  })
}
