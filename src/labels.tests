// The labels that the helper prints.
import calls { Edit }
import test_tabs { BrowserTab, css }
import server/scenarios { becomes_true }
import ./boxes { is_inside }
import ./lab { Lab, draw_key, latest_key, leaves, new_lab, open_next_session }
import ./main { play }
import ./studies
import ./study { Details }

// Each label's words, with the spaces taken out.
fn printed_labels(tab: BrowserTab) -> List<Text> {
  tab.texts(css(".labels li")).map(label => label.replace(" ", ""))
}

test "each label says which study it's for, and names no specimen" with scenarios, test_tabs {
  play(() => {
    lengths = new_lab(30)
    like_it =
      Server.studies.create_like(lengths.id, Details { ..leaves(), quantity: "Blade width" })
    widths = Lab { ..lengths, id: lengths.hal.send(like_it) }
    for (lab, quantity) in [(copy lengths, "Bladelength"), (widths, "Bladewidth")] {
      codes = draw_key(lab).sorted()
      tab = lab.hal.open_tab("/studies/{lab.id}/labels")
      expect printed_labels(tab) == codes.map(code => "{code}Oakleaves{quantity}")
    }
  })
}

test "there are no labels until codes are drawn, and then they follow a change of title"
    with scenarios, test_tabs {
  play(() => {
    lab = new_lab()
    tab = lab.hal.open_tab("/studies/{lab.id}/labels")
    expect tab.is_visible("No codes have been drawn yet.") and printed_labels(tab).is_empty()

    open_next_session(lab)
    elms = Details { ..leaves(), title: "Elm leaves" }
    _ = lab.hal.send(Server.studies.update(lab.id, Edit.of(leaves(), elms)))
    expect becomes_true(2s, () => tab.has_text(css(".labels"), "Elm leaves"))
    expect printed_labels(tab) == latest_key(lab).sorted().map(code => "{code}ElmleavesBladelength")
    expect not tab.is_visible("No codes have been drawn yet.")
  })
}

test "whatever a study is called, each printed label has all of its words inside its border"
    with scenarios, test_tabs {
  set_time_limit(120s)
  play(() => {
    lab = new_lab()
    tab = lab.hal.open_tab("/")
    tab.set_printing(true)
    for (letters, times) in [("i", 1), ("W", 20), ("W ", 10), ("葉", 20), ("🍂", 20)] {
      (title, quantity) = (letters.repeat(4 * times), letters.repeat(3 * times))
      like_it = Server.studies.create_like(lab.id, Details { ..leaves(), title, quantity })
      other = Lab { ..lab, id: lab.hal.send(like_it) }
      codes = draw_key(other).sorted()
      tab.visit("/studies/{other.id}/labels")
      expect printed_labels(tab) == codes.map(code => "{code}{title}{quantity}".replace(" ", ""))
      for number in 1..=codes.size {
        label = ".labels li:nth-child({number})"
        (border, parts) = (tab.bounding_box(css(label)), tab.bounding_boxes(css("{label} > *")))
        expect parts is [code, named, measured]
          and not code.overlaps(named)
          and not named.overlaps(measured)
        expect parts.all(it => is_inside(it, border)) and not tab.overflows_horizontally(css(label))
      }
    }
  })
}
