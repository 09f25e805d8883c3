// A measurer's answer for one code, as it's saved.
import server/private_rows { Private }

pub type Figure = Decimal(4)

// Zero and negative readings are real ones, as for a temperature or an angle.
pub type Reading = Figure
  where -10_000_000 < it < 10_000_000, "Enter a reading of up to seven digits and four decimals."

// `reading` is none if they skipped the code. `corrections` counts the readings that they took
// back.
pub data Entry { reading: Private<Reading>?, corrections: Int }

// The study's id, the measurer's id and the code. No code is used twice in a study, so there's room
// for just one entry for each measurer, specimen and session.
pub type EntryKey = (Text, Text, Text)
