// What to do next, in words for a first-year student.
import /share/limits { max_measurers }
import ../analysis/advice
import ../analysis/variation { Split }
import ./format { Format }

// `resolution` is the last decimal place of the readings that count.
pub view WhatNext(split: Split, resolution: F64, format: Format, is_drift_out: Bool) {
  live for_one = advice.difference_for_one(split, resolution)
  live for_two = advice.difference_for_two(split, resolution)

  <section id="advice" class="stack">
    <h2>"What to do next"</h2>
    <p>
      "To tell two specimens apart from one reading of each, look for a difference of at least "
      <b>{format.amount(@for_one)}</b>
      " if one person measured both"
      if not split.is_one_person() {
        ", or " <b>{format.amount(@for_two)}</b> " if different people did"
      }
      ". You can trust that at 95%, and anything smaller could be just the measuring."
      if is_drift_out {
        " Take both readings in the same session, since this leaves out drift."
      }
    </p>
    if not split.is_one_person() {
      <p>
        match advice.people_to_average(split) {
          some(1) => {
            <b>"One reading is enough."</b>
            " It already rates Excellent, so there's no need to average."
          }
          some(people) => {
            <b>"Average {people} people's readings."</b>
            " That's the fewest people, each measuring a specimen once, whose average would rate Excellent."
          }
          none => {
            <b>"Tighten the method."</b>
            " Even the average of {max_measurers} people wouldn't rate Excellent. Agree on exactly where and how to measure, and try again."
          }
        }
      </p>
    }
  </section>
}
