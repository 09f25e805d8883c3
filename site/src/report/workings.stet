// How the figures were worked out, for a lab report's methods section.

pub view Workings() {
  <details>
    <summary>"How these figures were worked out"</summary>
    <div class="stack">
      <p>
        "Each reading is modeled as its specimen's size, plus its measurer's tendency, plus their own view of that specimen, plus chance. That's a two-way analysis of variance with random effects, as in a gauge R&R study. Each percentage is a share of the variance, and each ± is a standard deviation."
      </p>
      <p>
        "Missing readings are left out, and never filled in. Sizes and tendencies are fitted by least squares, and variances by Henderson's method III, so someone who skipped a large specimen doesn't seem to read low. A variance that comes out below zero is shown as zero."
      </p>
      <p>
        "The specimens' share is the intraclass correlation for a single reading, rated here by Koo and Li's (2016) bands. It depends on how varied your specimens are, and it's rough when there are only a few people."
      </p>
    </div>
  </details>
}
