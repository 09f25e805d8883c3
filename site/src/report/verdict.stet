// The answer to the study's question: how much of the variation comes from the people.
import ../analysis/range
import ../analysis/rating { Rating }
import ../analysis/variation { Obstacle, Outcome, Source, Split }
import ./format { Format }

// The children say what was done about drift.
pub view Verdict(outcome: Outcome, format: Format, children: view()) {
  <div class="card stack verdict">
    match outcome {
      :split(split) => <Breakdown split={split} format={format}/>
      :blocked(obstacle) => {
        <h2>
          if obstacle is :only_drift {
            "Nothing varies but drift"
          } else {
            "These readings can't say where the variation comes from"
          }
        </h2>
        <p>{explanation(obstacle)}</p>
      }
    }
    children()
  </div>
}

view Breakdown(split: Split, format: Format) {
  live people = variation.people_share(split.parts)
  live rated = rating.of(@people)

  <h2>
    <span class="headline">"{@people}%"</span> " of the variation comes from the people measuring"
  </h2>
  <Uncertainty split={split}/>
  <p>
    "{@rated.title}: {judgment(@rated)}"
    if split.is_one_person() {
      " Only one person's readings count here, so this leaves out any difference between people."
    } else if split.parts.all(part => part.source is not :disagreement | :either) {
      " People have too few specimens in common, so this leaves out any disagreement about particular ones."
    }
  </p>
  <div class="split-bar" aria-hidden="true">
    for part in split.parts {
      <span class="source-{part.source.name}" style.width="{F64(part.percent)}%"></span>
    }
  </div>
  <ul class="parts">
    for part in split.parts {
      <li>
        <h3><span class="swatch source-{part.source.name}"></span>{title(part.source)}</h3>
        <p class="share">"{part.percent}%"</p>
        <p class="deviation">"Standard deviation {format.amount(part.variance.sqrt())}"</p>
        <p class="muted">{meaning(part.source)}</p>
      </li>
    }
  </ul>
}

view Uncertainty(split: Split) {
  live span = range.of(split)
  live best = rating.of(@span.low)
  live worst = rating.of(@span.high)

  <p class="range">
    <b>"90% range: {@span.low}% to {@span.high}%."</b>
    " That's for {if split.is_one_person() { "this same person" } else { "these same people" }}, measuring other specimens like these."
    if @best != @worst {
      " It runs from {@best.title} to {@worst.title}, and more specimens would narrow it."
    }
  </p>
}

table judgment(rated: Rating) -> Str {
  :excellent => "these readings reflect the specimens."
  :good      => "the readings mostly reflect the specimens, but treat small differences with care."
  :moderate  => "only large differences between specimens can be trusted. Agree on a tighter method."
  :poor      => "the readings say at least as much about the measuring as about the specimens."
}

table title(source: Source) -> Str {
  :specimens     => "The specimens"
  :tendency      => "Reading high or low"
  :disagreement  => "Disagreement"
  :inconsistency => "Inconsistency"
  :either        => "Disagreement or inconsistency"
}

table meaning(source: Source) -> Str {
  :specimens     => "Real differences from one specimen to the next."
  :tendency      => "Some people read everything higher than others do."
  :disagreement  => "People see particular specimens differently."
  :inconsistency => "One person gets different values for one specimen."
  :either        => "To tell these two apart, someone has to measure a specimen twice."
}

table explanation(obstacle: Obstacle) -> Str {
  :too_few_specimens => "Fewer than two specimens have a reading."
  :nothing_shared    => "Some measurers have no specimen in common with the rest, so they can't be compared."
  :nothing_repeated  => "Too few specimens were measured more than once."
  :no_variation      => "Every reading is the same. Try a finer instrument, or more varied specimens."
  :only_drift        => "Within each session, every reading is the same. Try a finer instrument, or more varied specimens."
}
