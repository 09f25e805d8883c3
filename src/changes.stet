// How a study may change. `State.rules` asks these about every row that a mutation touches. They
// don't use access.stet, so a mistake there isn't repeated here.
import ./codes
import ./study { Study }

pub fn keeps_helper(user_id: Str, was: Study?, now: Study?) -> Bool {
  study = now else return true
  study.helper_id == (was?.helper_id else user_id)
}

pub fn is_by_helper_or_joining(user_id: Str, was: Study?, now: Study?) -> Bool {
  earlier = was else return true
  if earlier.helper_id == user_id { return true }
  var joined = copy earlier
  joined.measurer_ids.push(user_id)
  now == joined
}

// The upcoming session has one unused code for each specimen. That's tested again whenever it, the
// specimens or the earlier sessions change.
pub fn has_fresh_codes(was: Study?, now: Study?) -> Bool {
  study = now else return true
  next = study.upcoming else return true
  if was is some(earlier)
      and earlier.upcoming == next
      and earlier.specimens == study.specimens
      and earlier.sessions == study.sessions {
    return true
  }

  next.codes.size == study.specimens.size and codes.are_fresh(next.codes, study.used_codes())
}

// The only way for the sessions to change is that the upcoming one is opened.
pub fn keeps_sessions(was: Study?, now: Study?) -> Bool {
  earlier = was else return now?.sessions.is_empty() != false
  study = now else return earlier.sessions.is_empty()
  if study.sessions.is_empty() { return earlier.sessions.is_empty() }

  is_opening = earlier.upcoming is some(next) and study.sessions == earlier.sessions + [next]
  (study.sessions == earlier.sessions or is_opening)
    and study.specimens == earlier.specimens
    and study.details.unit == earlier.details.unit
}

pub fn is_being_measured(saved: Study?, measurer_id: Str, code: Str) -> Bool {
  study = saved else return false
  study.measurer_ids.has(measurer_id)
    and study.closed_at is none
    and study.upcoming is none
    and study.sessions.last()?.codes.has(code) == true
}
