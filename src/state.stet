// What the server saves, and the rules that it follows. Rows are held in memory, and each change is
// synced to a log on disk before the reply is sent.
import server/members
import server/saved_state
import server/store
import ../share/limits { max_studies }
import ./changes
import ./entry { Entry, EntryKey }
import ./keys
import ./roles { Role }
import ./study { Study }

// A form shows the message that follows each `where`.
pub type UserName = Text
  where not it.is_blank() and it.char_count() <= 100, "Enter a name of up to 100 characters."

pub data StudyIndexes {
  helper: store.Index<Text>,
  member: store.Index<Text>,
  waiting: store.Index<Text>,
  invitation: store.Index<Text>,
}

pub StudyIndexes is store.Indexes<Text, Study> {
  fn add_keys(edit self, _id: Text, study: Study) {
    @helper.add(study.helper_id)
    @member.add(study.helper_id)
    for id in study.measurer_ids { @member.add(id) }
    for id in study.waiting_ids { @waiting.add(id) }
    @invitation.add_unique(study.invitation)
  }
}

pub type State {
  // By user id. Show these to others, and not email addresses.
  pub names: store.Table<Text, UserName> = store.Table(),
  pub studies: store.Table<Text, Study, store.InMemory, StudyIndexes> = store.Table(),
  pub entries: store.Table<EntryKey, Entry> = store.Table(),
}

pub State is store.Tables

pub const database = saved_state.Database<State>.new()

// Users sign in with an email address that they've shown is theirs. Their session is in a cookie.
pub const store_options: saved_state.Options = saved_state.Options {
  members: members.Options {
    token_transport: :cookie,
    names: :confirmed_emails,
    // So that an admin who leaves can be removed by another. Any admin can then demote or disable
    // the rest, so say that in your README.
    top_role: Role.admin.rank(),
  },
}

pub State is saved_state.Stored {
  keeps_members = true
  keeps_jobs = true
  staff_role = Role.staff.rank()  // The lowest rank for an export that takes `Staff`.

  // This runs after every change, whichever mutation, job or sign-up made it. If a rule is broken,
  // nothing is saved. state.tests breaks each one on purpose.
  fn rules(before: State, after: State, edit tx: saved_state.Tx) {
    // A new table won't compile until it's listed here. Give it a rule, or write `name: _`.
    State { names, studies, entries } = after

    only_own_name = names.all_changes(before.names, (member_id, _, _) => member_id == tx.user_id)
    tx.guard_rule(
      "only staff can set someone else's name",
      only_own_name or tx.role >= Role.staff.rank(),
    )

    same_helper = studies.all_changes(
      before.studies,
      (_, was, now) => changes.keeps_helper(tx.user_id, was, now),
    )
    kept_helper = tx.keeps_rule("a study's helper is whoever started it", same_helper)
    proved require kept_helper

    // This looks only at new studies, so an account that already has more keeps them.
    within_limit = studies.all_new_values(
      before.studies,
      study => study.helper_id,
      id => studies.count_by(it => it.helper, id) <= max_studies,
    )
    kept_within_limit = tx.keeps_rule("nobody starts a study beyond their limit", within_limit)
    proved require kept_within_limit

    by_helper = studies.all_changes(
      before.studies,
      (_, was, now) => changes.is_by_helper_or_joining(tx.user_id, was, now),
    )
    kept_by_helper =
      tx.keeps_rule("only the helper changes a study, but others may join", by_helper)
    proved require kept_by_helper

    let_in = studies.all_changes(
      before.studies,
      (_, was, now) => changes.lets_in_by_helper(tx.user_id, was, now),
    )
    kept_let_in = tx.keeps_rule("once measuring begins, only the helper lets someone in", let_in)
    proved require kept_let_in

    apart = studies.all_new_values(
      before.studies,
      study => study.measurer_ids.has(study.helper_id),
      measures => not measures,
    )
    kept_apart = tx.keeps_rule("the helper never measures", apart)
    proved require kept_apart

    fresh = studies.all_changes(before.studies, (_, was, now) => changes.has_fresh_codes(was, now))
    kept_fresh = tx.keeps_rule("each session gives each specimen one new code", fresh)
    proved require kept_fresh

    fixed = studies.all_changes(before.studies, (_, was, now) => changes.keeps_sessions(was, now))
    kept_fixed = tx.keeps_rule("what's being measured is fixed once measuring begins", fixed)
    proved require kept_fixed

    stays_closed = studies.all_old_rows(before.studies, study => study.closed_at is none)
    kept_closed = tx.keeps_rule("a closed study never changes", stays_closed)
    proved require kept_closed

    none_left_waiting = studies.all_new_values(
      before.studies,
      study => study.closed_at is none or study.waiting_ids.is_empty(),
      is_answered => is_answered,
    )
    kept_none_left_waiting = tx.keeps_rule("nobody waits for a closed study", none_left_waiting)
    proved require kept_none_left_waiting

    in_session = entries.all_changes(before.entries, ((id, measurer_id, code), _, _) => {
      measurer_id == tx.user_id and changes.is_being_measured(studies.get(id), measurer_id, code)
    })

    kept_in_session =
      tx.keeps_rule("a measurer enters only their own readings, in the open session", in_session)
    proved require kept_in_session

    none_dropped = studies.all_changes(before.studies, (id, was, now) => {
      (was?.measurer_ids else []).all(
        it => now?.measurer_ids.has(it) == true or entries.count_under((id, it)) == 0
      )
    })

    kept_none_dropped = tx.keeps_rule("nobody who has answered is removed", none_dropped)
    proved require kept_none_dropped

    if not tx.skips_proof {
      proved require if keys.are_sound(before) { keys.are_sound(after) }
    }
  }

  // These run after every change too. A new release first runs them on all the saved rows, as if
  // each were new, and doesn't start if one fails.
  fn invariants(before: State, after: State, edit checks: saved_state.Checks) {
    State { names: _, studies, entries } = after

    // The study that a key or a reading is sealed under decides who can open it.
    own_keys =
      studies.all_changes(before.studies, (id, was, now) => changes.keeps_own_keys(id, was, now))
    kept_own_keys = checks.keeps_rule("a key is sealed under its own study", own_keys)
    proved require kept_own_keys

    own_readings = entries.all_changes(before.entries, ((id, _, _), _, now) => {
      (now?.reading?.owner else id) == id
    })

    kept_own_readings = checks.keeps_rule("a reading is sealed under its own study", own_readings)
    proved require kept_own_readings

    listed_once =
      studies.all_changes(before.studies, (_, was, now) => changes.lists_nobody_twice(was, now))
    kept_listed_once = checks.keeps_rule("a measurer is listed once", listed_once)
    proved require kept_listed_once
  }
}
