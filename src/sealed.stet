// Lets a claim say what a key or a reading holds. No code that runs can call these.
import server/private_rows { Private }
import ./entry { Entry, Figure, Reading }
import ./study { Session }

pub spec fn key_of(session: Session) -> [Text] {
  session.key.read(private_rows.read_as(session.key.owner)) else []
}

pub spec fn reading_in(sealed: Private<Reading>) -> Reading? {
  sealed.read(private_rows.read_as(sealed.owner))
}

// This is none for a code that was skipped or never reached.
pub spec fn saved_reading(entry: Entry?) -> Figure? {
  sealed = entry?.reading else return none
  reading_in(sealed)
}
