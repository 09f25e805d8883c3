// Offers to leave out the readings that look like slips. That changes only this view of the study.
import ../analysis/slips { Grouped, Slip }
import ./context { Context }

pub view SlipList(flagged: List<Slip>, context: Context, edit without: List<Int>) {
  live grouped = slips.group(context.results, flagged)

  Context { results, format, is_drift_out } = context

  <div class="card stack slips">
    <h2>{heading(@grouped)}</h2>
    <p>
      if is_drift_out {
        "Readings were compared with drift taken out, but are quoted as entered. "
      }
      "Leaving one out changes only your view. If you do, say so in your write-up."
    </p>
    for slip in @grouped.lone {
      slot = results.slots[slip.position]
      <Choice position={slip.position} context={context} without={edit @without}>
        " for {results.specimens[slot.specimen]} in session {slot.session + 1}. That specimen's median is {format.amount(slip.usual)}."
      </Choice>
    }
    for pair in @grouped.pairs {
      <fieldset>
        <legend>
          "The only two readings of {results.specimens[pair.specimen]} disagree, and the report can't tell which is wrong."
        </legend>
        for position in pair.positions {
          <Choice position={position} context={context} without={edit @without}>
            " in session {results.slots[position].session + 1}."
          </Choice>
        }
      </fieldset>
    }
  </div>
}

fn heading(grouped: Grouped) -> Text {
  lone = grouped.lone.size.with_noun("reading looks like a slip", "readings look like slips")
  pairs = grouped.pairs.size.with_noun("pair of readings disagrees", "pairs of readings disagree")
  if grouped.pairs.is_empty() { return lone }
  if grouped.lone.is_empty() { pairs } else { "{lone}, and {pairs}" }
}

// A box that leaves out one reading. The children end its sentence.
view Choice(position: Int, context: Context, edit without: List<Int>, children: view()) {
  fn choose(is_left_out: Bool) {
    @without.retain(other => other != position)
    if is_left_out { @without.push(position) }
  }

  Context { results, format, .. } = context
  slot = results.slots[position]
  reading = slot.reading else return

  <label>
    <input type="checkbox" checked={@without.has(position)} on.change={choose(checked)}/>
    <span>
      "Leave out {results.measurers[slot.measurer]}'s "
      <b>"{format.reading(reading)} {format.unit}"</b>
      children()
    </span>
  </label>
}
