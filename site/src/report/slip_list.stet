// Offers to leave out the readings that look like slips. That changes only this view of the study.
import /src/results { Results }
import ../analysis/slips { Slip }
import ./format { Format }

pub view SlipList(suspects: List<Slip>, results: Results, format: Format, edit without: List<Int>) {
  fn choose(position: Int, is_left_out: Bool) {
    @without.retain(other => other != position)
    if is_left_out { @without.push(position) }
  }

  <div class="card stack slips">
    <h2>"{suspects.size.with_noun("reading looks like a slip", "readings look like slips")}"</h2>
    <p>"Leaving one out changes only your view. If you do, say so in your write-up."</p>
    for slip in suspects {
      slot = results.slots[slip.position]
      reading = slot.reading else continue
      <label>
        <input
          type="checkbox"
          checked={@without.has(slip.position)}
          on.change={choose(slip.position, checked)}
        />
        <span>
          "Leave out {results.measurers[slot.measurer]}'s "
          <b>"{format.reading(reading)} {format.unit}"</b>
          " for {results.specimens[slot.specimen]} in session {slot.session + 1}. That specimen's median is {format.amount(slip.usual)}."
        </span>
      </label>
    }
  </div>
}
