// How a study may change. `State.rules` asks these about every row that a mutation touches. They
// don't use access.stet, so a mistake there isn't repeated here.
import ./study { Study }

pub fn keeps_helper(user_id: Str, was: Study?, now: Study?) -> Bool {
  study = now else return true
  study.helper_id == (was?.helper_id else user_id)
}

pub fn is_by_helper_or_joining(user_id: Str, was: Study?, now: Study?) -> Bool {
  earlier = was else return true
  if earlier.helper_id == user_id { return true }
  var joined = copy earlier
  joined.measurer_ids.push(user_id)
  now == joined
}
