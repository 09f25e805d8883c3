// What to do next, in words for a first-year student.
import /share/limits { max_measurers }
import ../analysis/advice { Advice }
import ./context { Context }

pub view WhatNext(advice: Advice, context: Context) {
  <section id="advice" class="stack">
    <h2>"What to do next"</h2>
    <p>
      "To tell two specimens apart from one reading of each, look for a difference of at least "
      <b>{context.format.amount(advice.difference_for_one)}</b>
      " if one person measured both"
      if not advice.is_one_person {
        ", or " <b>{context.format.amount(advice.difference_for_two)}</b> " if different people did"
      }
      ". You can trust that at 95%, and anything smaller could be just the measuring."
      if context.is_drift_out {
        " Take both readings in the same session, since this leaves out drift."
      }
    </p>
    if not advice.is_one_person {
      <p>
        match advice.people_to_average {
          some(1) => {
            <b>"One reading is enough."</b>
            " It already rates Excellent, so there's no need to average."
          }
          some(people) => {
            <b>"Average {people} people's readings."</b>
            " That's the fewest people, each measuring a specimen once, whose average would rate Excellent."
          }
          none => {
            <b>"Tighten the method."</b>
            " Even the average of {max_measurers} people wouldn't rate Excellent. Agree on exactly where and how to measure, and try again."
          }
        }
      </p>
    }
  </section>
}
