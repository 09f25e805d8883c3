// The decoded readings, as the table and the CSV file list them.
import csv
import fields
import /src/entry { Figure }
import /src/results { Results, Slot }
import ./format { Format }

pub data Record {
  position: Int,
  specimen: Text,
  measurer: Text,
  session: Int,
  code: Text,
  reading: Figure?,
  status: Text,
}

pub Record is fields.Fields

pub fn of(results: Results, left_out: [Int]) -> List<Record> {
  // The table and the file have every reading as it was entered, even one that's left out.
  claim result.size == results.slots.size
  claim every position, slot in results.slots { result[position].reading == slot.reading }

  List.filled_by(results.slots.size, position => {
    slot = results.slots[position]
    Record {
      position,
      specimen: results.specimens[slot.specimen],
      measurer: results.measurers[slot.measurer],
      session: slot.session + 1,
      code: slot.code,
      reading: slot.reading,
      status: if left_out.has(position) { "Left out" } else { status(slot) },
    }
  })
}

fn status(slot: Slot) -> Text {
  if slot.reading is none { return "Missing" }
  if slot.was_reentered { "Re-entered" } else { "Measured" }
}

// A missing reading is an empty cell, which spreadsheets and R leave out.
pub fn as_csv(records: [Record], format: Format) -> Text {
  var sheet = csv.Writer.for_people(',', [:words, :words])
  sheet.write_row(["specimen", "measurer", "session", "code", "reading", "unit", "status"])
  for record in records {
    reading = record.reading.map(it => format.reading(it)) else ""
    sheet.write_row([
      record.specimen,
      record.measurer,
      "{record.session}",
      record.code,
      reading,
      format.unit,
      record.status,
    ])
  }

  "\u{feff}{sheet.take_text()}"  // Excel needs this mark to read UTF-8.
}
