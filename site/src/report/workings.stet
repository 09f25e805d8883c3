// How the figures were worked out, for a lab report's methods section.
import ../analysis/range

const heading = "How these figures were worked out"

// Paper can't be unfolded, so a printout gets an open copy.
pub view Workings(is_drift_out: Bool) {
  <details class="screen-only">
    <summary>{heading}</summary>
    <Methods is_drift_out={is_drift_out}/>
  </details>
  <section class="on-paper">
    <h2>{heading}</h2>
    <Methods is_drift_out={is_drift_out}/>
  </section>
}

view Methods(is_drift_out: Bool) {
  <div class="stack">
    if is_drift_out {
      <p>
        "First, each session's shift is subtracted from its readings. The shifts add up to zero, and are fitted by least squares from repeats, where one person measured one specimen in several sessions, without any reading that's flagged as a slip. They use up one fewer of the repeats' degrees of freedom than there are sessions with readings. Pooled inconsistency allows for that, and each person's is scaled by the same factor."
      </p>
    }
    <p>
      "Each reading is modeled as its specimen's size, plus its measurer's tendency, plus their own view of that specimen, plus chance. That's a two-way analysis of variance with random effects, as in a gauge R&R study. Each percentage is a share of the variance, and each standard deviation is the square root of a variance. The ± on a person's inconsistency is one standard deviation."
    </p>
    <p>
      "Missing readings are left out, and never filled in. Sizes and tendencies are fitted by least squares, and variances by Henderson's method III, so someone who skipped a large specimen doesn't seem to read low. A variance that comes out below zero is shown as zero."
    </p>
    <p>
      "The specimens' share is the intraclass correlation for a single reading, rated here by Koo and Li's (2016) bands. It depends on how varied your specimens are."
    </p>
    <p>
      "The 90% range is a generalized confidence interval (Weerahandi, 1993), from {range.draws.with_commas()} simulated draws with a fixed seed, and is widened if need be to include the headline. It treats the specimens as a sample and the people as fixed, so it says nothing of other people. It assumes that sizes and errors are roughly normal."
      if is_drift_out {
        " It takes the shifts as known, so it can be too narrow if very few repeats link the sessions."
      }
    </p>
    <p>
      "A smallest difference is 2.77 times the square root of the people's variance, less the part for reading high or low if one person measured both. It's never less than one in the last decimal place of the readings that count. Averaging divides the people's variance by their number."
    </p>
  </div>
}
