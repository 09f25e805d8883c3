// How a study may change. `State.rules` and `State.invariants` ask these about every row that a
// mutation touches. They don't use access.stet, so a mistake there isn't repeated here.
import ./codes
import ./study { Details, Study }

pub fn keeps_helper(user_id: Str, was: Study?, now: Study?) -> Bool {
  study = now else return true
  study.helper_id == (was?.helper_id else user_id)
}

pub fn is_by_helper_or_joining(user_id: Str, was: Study?, now: Study?) -> Bool {
  earlier = was else return true
  if earlier.helper_id == user_id { return true }
  var joined = copy earlier, asked = copy earlier
  joined.measurer_ids.push(user_id)
  asked.waiting_ids.push(user_id)
  now == joined or now == asked
}

// Once measuring has begun, a new measurer is someone who had asked, and is the helper's doing.
pub fn lets_in_by_helper(user_id: Str, was: Study?, now: Study?) -> Bool {
  (some(earlier), some(study)) = (was, now) else return true
  study.sessions.is_empty() or study.measurer_ids.all(id => {
    earlier.measurer_ids.has(id) or (earlier.waiting_ids.has(id) and user_id == earlier.helper_id)
  })
}

// The upcoming session has one unused code for each specimen. That's tested again whenever it, the
// specimens or the earlier sessions change.
pub fn has_fresh_codes(was: Study?, now: Study?) -> Bool {
  study = now else return true
  next = study.upcoming else return true
  if was is some(earlier)
      and earlier.upcoming == next
      and earlier.specimens == study.specimens
      and earlier.sessions == study.sessions {
    return true
  }

  next.codes.size == study.specimens.size and codes.are_fresh(next.codes, study.used_codes())
}

// The only way for the sessions to change is that the upcoming one is opened.
pub fn keeps_sessions(was: Study?, now: Study?) -> Bool {
  earlier = was else return now?.sessions.is_empty() != false
  study = now else return earlier.sessions.is_empty()
  if study.sessions.is_empty() { return earlier.sessions.is_empty() }

  is_opening = earlier.upcoming is some(next) and study.sessions == earlier.sessions + [next]
  (study.sessions == earlier.sessions or is_opening)
    and study.specimens == earlier.specimens
    and only_rewords(earlier.details, study.details)
}

// Any other detail says what the readings mean.
fn only_rewords(was: Details, now: Details) -> Bool {
  now == Details { ..was, title: now.title, method: now.method }
}

pub fn is_being_measured(saved: Study?, measurer_id: Str, code: Str) -> Bool {
  study = saved else return false
  study.measurer_ids.has(measurer_id)
    and study.closed_at is none
    and study.upcoming is none
    and study.sessions.last()?.codes.has(code) == true
}

// The next two let off a study that was already wrong, since a proof starts from any rows at all.
// No such study is ever served, because they're invariants.

pub fn keeps_own_keys(id: Str, was: Study?, now: Study?) -> Bool {
  study = now else return true
  owns_its_keys(id, study) or (was is some(earlier) and not owns_its_keys(id, earlier))
}

fn owns_its_keys(id: Str, study: Study) -> Bool {
  study.sessions.all(session => session.key.owner == id)
    and (study.upcoming?.key.owner else id) == id
}

pub fn lists_nobody_twice(was: Study?, now: Study?) -> Bool {
  not has_repeats(now?.measurer_ids else []) or has_repeats(was?.measurer_ids else [])
}

fn has_repeats(ids: [Text]) -> Bool {
  any i, id in ids { ids[..i].has(id) }
}
