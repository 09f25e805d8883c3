// A study, as it's saved. A form shows the message that follows each `where`.
import server/private_rows { Private }
import server/store

pub type Title = Text
  where not it.is_blank() and it.char_count() <= 80, "Enter a title of up to 80 characters."

pub type Quantity = Text
  where not it.is_blank() and it.char_count() <= 60, "Say what's measured, in up to 60 characters."

pub type UnitName = Text
  where not it.is_blank() and it.char_count() <= 12, "Enter a unit of up to 12 characters."

pub type Method = Text where it.char_count() <= 1_000, "Keep the method to 1,000 characters."

pub type SpecimenName = Text where not it.is_blank() and it.char_count() <= 40

pub data Details { title: Title, quantity: Quantity, unit: UnitName, method: Method }

// The key has a code for each of the study's specimens, in their order. `codes` has the same ones
// in alphabetical order, which gives nothing away, and is all that a measurer's screen is made
// from.
pub type Session { pub readonly codes: List<Text>, pub readonly key: Private<List<Text>> }

pub Session is store.Row

pub fn Session.new(study_id: Str, key: List<Text>) -> Session {
  claim is_permutation(result.codes, key) and result.codes.is_sorted()
  claim result.key == Private(study_id, key)

  Session { codes: key.sorted(), key: Private(study_id, key) }
}

pub data Study {
  helper_id: Text,
  details: Details,
  created_at: Moment,
  invitation: Text,
  measurer_ids: List<Text> = [],  // in the order that they joined
  waiting_ids: List<Text> = [],   // those who have asked to join, in the order that they asked
  specimens: List<SpecimenName> = [],
  sessions: List<Session> = [],  // those that have been opened to the measurers
  upcoming: Session? = none,     // the one that the helper is labeling for
  closed_at: Moment? = none,
}

pub type Stage = listing | labeling | measuring | closed

pub fn Study.stage(self) -> Stage {
  if @closed_at is not none { return :closed }
  if @upcoming is not none { return :labeling }
  if @sessions.is_empty() { :listing } else { :measuring }
}

// Measuring begins when the first session is opened.
pub fn Study.has_begun(self) -> Bool { not @sessions.is_empty() }

// The session that's being labeled for or measured.
pub fn Study.latest_session(self) -> Session? {
  if @upcoming is not none { @upcoming } else { @sessions.last() }
}

// The one before that. The first session has none.
pub fn Study.previous_session(self) -> Session? {
  number = @session_number() - 1
  if number < 1 { none } else { @sessions[number - 1] }
}

// The latest session's number. The first is 1.
pub fn Study.session_number(self) -> Int {
  if @upcoming is none { @sessions.size } else { @sessions.size + 1 }
}

pub fn Study.used_codes(self) -> List<Text> {
  claim every session in @sessions {
    every code in session.codes { result.has(code) }
  }

  @sessions.flat_map(session => session.codes)
}

pub fn Study.codes_being_measured(self) -> List<Text> {
  // A sheet and its claim both call this, so only this claim would notice a mistake in it.
  claim if @closed_at is none and @upcoming is none and @sessions.last() is some(session) {
    result == session.codes
  } else {
    result.is_empty()
  }

  if @stage() is :measuring { @sessions[@sessions.size - 1].codes } else { [] }
}
