// The table of every reading, and the CSV file.
import calls { Seen }
import csv
import test_tabs { css }
import server/scenarios
import ../lab { lab_with, latest_key, measure, new_lab, open_next_session, sheet_of }
import ../main { play }
import ../readings
import ../specimens
import ./page { leave_out_only, report_of }
import ./samples { three_leaves }

data Exported {
  specimen: Text,
  measurer: Text,
  session: Int,
  code: Text,
  reading: Text,
  status: Text,
}

Exported is csv.Csv

test "the table and the CSV file list every reading, with a gap for a missing one"
    with scenarios, test_tabs {
  play(() => {
    lab = lab_with([([99, 0, -1.5], [3, none, 4])])
    torn = latest_key(lab)[0]
    mistyped = sheet_of(lab.ann, lab.id).turns.first_where(turn => turn.code == torn) else never
    lab.ann.send(Server.readings.record(lab.id, Seen.of(mistyped), 2))

    tab = report_of(lab)
    expect tab.texts(css("#records td b")) == ["-1.5", "4.0", "0.0", "–", "2.0", "3.0"]
    expect tab.texts(css("#records td .badge")) == ["Missing", "Re-entered"]
    tab.click("Download CSV")
    rows = csv.decode<Exported>(tab.downloads()[0].text(), ',')
    expect rows.map(row => row.reading) == ["2.0", "3.0", "0.0", "", "-1.5", "4.0"]
    expect rows.map(row => "{row.specimen} {row.measurer}")
      == ["Torn ann", "Torn bo", "Spotted ann", "Spotted bo", "Curled ann", "Curled bo"]
    expect rows[0] == Exported {
      specimen: "Torn",
      measurer: "ann",
      session: 1,
      code: torn,
      reading: "2.0",
      status: "Re-entered",
    }
  })
}

test "the CSV file is named for its study, and no specimen's name becomes a formula or splits a row"
    with scenarios, test_tabs {
  play(() => {
    lab = new_lab()
    lab.hal.send(Server.specimens.add(lab.id, "=1+1\nBig, \"red\""))
    open_next_session(lab)
    measure(lab, lab.ann, [61.4, 54.8, 58.2, -4.5, none])

    tab = report_of(lab)
    tab.click("Download CSV")
    file = tab.downloads()[0]
    expect file.name == "Oak leaves.csv" and file.body.starts_with("\u{feff}")
    anns = csv.decode<Exported>(file.text(), ',').filter(row => row.measurer == "ann")
    expect anns[3..].map(row => [row.specimen, row.reading, row.status].join("|"))
      == ["'=1+1|-4.5|Measured", `Big, "red"||Missing`]
  })
}

test "a reading that's left out keeps its number in the table and the file"
    with scenarios, test_tabs {
  play(() => {
    lab = lab_with([three_leaves[0], (three_leaves[1].0, [586, 51.9, 56.2])])
    code = latest_key(lab)[0]
    tab = report_of(lab)
    leave_out_only(tab, "bo's 586.0 mm")

    expect tab.texts(css("#records td .badge")) == ["Left out"]
    row = css("#records tbody tr", showing: "Left out")
    expect tab.has_text(row, code) and tab.has_text(row, "586.0")
    tab.click("Download CSV")
    expect tab.downloads()[0].text().lines().filter(line => line.contains("Left out"))
      == ["Torn,bo,2,{code},586.0,mm,Left out"]
  })
}
