// What the helper sees of an open study.
import fields
import server/backend { User }
import ./access
import ./sealed { key_of }
import ./sessions { Standing }
import ./sheet
import ./state { State }
import ./study { Study }
import ./team

pub data Desk {
  standing: Standing,
  session_number: Int,
  why_not_draw: Text?,
  key_rows: List<KeyRow>,
  measurers: List<Measurer>,
  missing: Int,  // readings, in the session that's being measured
  waiting: List<Newcomer>,
  invitation: Text,
}

// `old_code` is from the session before. The specimen wears it until the helper has relabeled it.
pub data KeyRow { specimen: Text, key code: Text, old_code: Text? }

pub KeyRow is fields.Fields

// The counts are for the session that's being measured.
pub data Measurer { key id: Text, name: Text, sealed: Int, skipped: Int, may_remove: Bool }

// Someone who has asked to join.
pub data Newcomer { key id: Text, name: Text }

pub fn of(db: State, user: User, id: Str) -> Desk {
  claim if succeeds {
    db.studies.row(id) is some(study) and show_the_key(result.key_rows, study)
  }

  study = access.study_to_manage(db, user, id)
  names = team.names(db, study)
  Desk {
    standing: Standing(id, study),
    session_number: study.session_number(),
    why_not_draw: sessions.why_not_draw(study),
    key_rows: key_rows(db, user, study),
    measurers: List.filled_by(
      names.size,
      i => progress(db, id, study, study.measurer_ids[i], names[i]),
    ),
    missing: sessions.count_missing(db, id, study),
    waiting: newcomers(db, study),
    invitation: study.invitation,
  }
}

// The helper labels each specimen with the code that the results will look it up by. Until the next
// codes are drawn, they can also find it by the one that it wore in the session before.
pub spec fn show_the_key(rows: [KeyRow], study: Study) -> Bool {
  latest = if study.upcoming is none { study.sessions.last() } else { study.upcoming }
  session = latest else return rows.is_empty()
  earlier = if study.upcoming is none { study.sessions.size - 1 } else { study.sessions.size }
  rows.size == key_of(session).size and every i, row in rows {
    i < study.specimens.size
      and row.specimen == study.specimens[i]
      and row.code == key_of(session)[i]
      and if earlier > 0 {
        row.old_code == key_of(study.sessions[earlier - 1]).get(i)
      } else {
        row.old_code is none
      }
  }
}

fn progress(db: State, id: Str, study: Study, measurer_id: Str, name: Str) -> Measurer {
  turns = sheet.of(db, id, study, measurer_id).turns
  Measurer {
    id: measurer_id,
    name,
    sealed: turns.count(turn => turn.status is :sealed),
    skipped: turns.count(turn => turn.status is :skipped),
    may_remove: not sheet.has_answered(db, id, measurer_id),
  }
}

fn newcomers(db: State, study: Study) -> List<Newcomer> {
  names = team.waiting_names(db, study)
  List.filled_by(names.size, i => Newcomer { id: study.waiting_ids[i], name: names[i] })
}

fn key_rows(db: State, user: User, study: Study) -> List<KeyRow> {
  session = study.latest_session() else return []
  key = access.key(db, user, session)
  old_key = if study.previous_session() is some(ended) { access.key(db, user, ended) } else { [] }

  List.filled_by(key.size, i => KeyRow {
    specimen: study.specimens[i],
    code: key[i],
    old_code: old_key.get(i),
  })
}
