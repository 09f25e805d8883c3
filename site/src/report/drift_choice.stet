// The box that takes drift out of the report, or else why that can't be done.
import ../analysis/drift { Allowance, Hindrance }
import ../analysis/findings { Finding }
import ./format { Format }

// `sessions` is what the drift chart shows.
pub view DriftChoice(
  allowance: Allowance,
  sessions: List<Finding>,
  format: Format,
  edit allow_drift: Bool,
) {
  match allowance {
    :possible(_) => <div class="drift">
      <label><input type="checkbox" checked={edit @allow_drift}/>"Allow for drift"</label>
      if @allow_drift {
        <p>
          "The gap between the highest and lowest session is {format.amount(gap(sessions))}. That drift has been taken out, and is nobody's share. If everyone's technique changed between sessions, that also counts as drift."
        </p>
      } else {
        <p>"Any drift between sessions is being counted against the people."</p>
      }
    </div>
    :hindered(hindrance) => <div class="drift">
      <p>
        "Drift couldn't be taken out, because {reason(hindrance)}. So any drift is counted against the people."
      </p>
    </div>
    :needless => {}
  }
}

fn gap(sessions: [Finding]) -> F64 {
  shifts = sessions.filter_map(session => session.estimate)
  (some(lowest), some(highest)) =
    (shifts.min(), shifts.max()) else panic("two sessions have shifts")
  highest - lowest
}

fn reason(hindrance: Hindrance) -> Text {
  match hindrance {
    :unrepeated(session) =>
      "nobody measured a specimen both in session {session + 1} and in another session"
    :unlinked =>
      "the sessions fall into groups, and nobody measured the same specimen in two of those groups"
    :too_few_repeats => "there are too few repeats to tell it from inconsistency"
    :too_many_slips => "too many of the repeats that would show it could be slips"
  }
}
