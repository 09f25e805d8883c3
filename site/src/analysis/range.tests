import ./advice
import ./analysis { conclusions_of, drift_free }
import ./findings
import ./grid {
  Sample, plus_a_half, results_by, results_from, results_with_gaps, shifted, to_two_decimals,
  untidy_study,
}

// How to draw studies. The sizes are standard deviations, and `missing` is a chance.
data Design {
  leaves: Int = 10,
  sessions: Int = 2,
  tendencies: List<F64> = [-1.0, 0.0, 1.0],
  specimens: F64 = 3.0,
  disagreement: F64 = 0.5,
  inconsistency: F64 = 0.75,
  missing: F64 = 0.0,
}

// The leaves shrink by 1 mm in each session, and are read to two decimals.
fn Design.draw(self, edit rng: Rng) -> Sample {
  seen_as = List.filled_by(@leaves, _ => {
    size = 60.0 + @specimens * rng.normal()
    @tendencies.map(tendency => size + tendency + @disagreement * rng.normal())
  })

  results_by(@leaves, @tendencies.size, @sessions, (specimen, measurer, session) => {
    if rng.chance(@missing) { return none }
    to_two_decimals(seen_as[specimen][measurer] - F64(session) + @inconsistency * rng.normal())
  })
}

fn Design.true_share(self) -> F64 {
  tendency = numbers.pooled_variance([@tendencies]) else 0.0
  people = tendency + squared(@disagreement) + squared(@inconsistency)
  100.0 * people / (people + squared(@specimens))
}

// The ranges that the report shows at first, for 1,000 studies.
fn Design.ranges(self) -> List<Range> {
  var rng = random.new(8)
  List.filled_by(1_000, _ => {
    found = conclusions_of(@draw(edit rng)).findings
    :split(split) = found.variation else panic("there are plenty of readings")
    of(split)
  })
}

fn holding(ranges: [Range], share: F64) -> Int {
  ranges.count(it => F64(it.low) <= share <= F64(it.high))
}

fn median_width(ranges: [Range]) -> F64 {
  sorted.quantiles(ranges.map(it => F64(it.high - it.low)), [0.5])?.first()
    else panic("there are some")
}

test "the range holds the true share about nine times in ten, and narrows with more leaves" {
  set_time_limit(2m)
  expect Design {}.true_share().to_fixed(1) == "16.8"
  (ten, forty) = (Design {}.ranges(), Design { leaves: 40 }.ranges())
  for ranges in [ten, forty, Design { missing: 0.1 }.ranges()] {
    expect 830 <= holding(ranges, Design {}.true_share()) <= 970
  }

  expect median_width(ten) < 30.0 and median_width(forty) < 15.0
}

// In these, some source is absent, can't be told apart or swamps the rest.
test "the range holds the true share as often in other kinds of study" {
  set_time_limit(2m)
  design = each(
    Design { leaves: 4, tendencies: [-0.6, 0.6] },
    Design { sessions: 1 },
    Design { tendencies: [0.0], disagreement: 0.0 },
    Design { leaves: 6, tendencies: List.filled(12, 0.0), disagreement: 0.0 },
    Design { specimens: 0.5 },
    Design { tendencies: [-4.0, 4.0] },
    Design { leaves: 20, specimens: 1.0, tendencies: [-0.5, 0.5], inconsistency: 1.5 },
  )

  expect 830 <= holding(design.ranges(), design.true_share()) <= 970
}

test "with any gaps, the range includes the headline, and adding to a session doesn't move it" (
  seed: u32,
  tenths: i16,
) {
  set_time_limit(2m)
  var rng = random.new(seed)
  results = untidy_study(edit rng)
  outcomes = [some(findings.of(results).variation), drift_free(results)?.variation]
  for outcome in outcomes {
    some(:split(split)) = outcome else continue
    found = of(split)
    expect 0 <= found.low <= variation.people_share(split.parts) <= found.high <= 100
  }

  if outcomes[1] is some(:split(split)) {
    expect drift_free(shifted(results, rng.below(4), tenths))?.variation is some(:split(moved))
      and of(moved) == of(split)
  }
}

fn range_of(rows: [Text]) -> Range {
  :split(split) = findings.of(results_from(rows)).variation else panic("they can be split")
  of(split)
}

test "readings in which just one thing varies have a range, with no width" {
  expect range_of(["1 1 | 1 1", "9999999 9999999 | 9999999 9999999"]) == Range { low: 0, high: 0 }
  expect range_of(["0.1 0.1 | 0.3 0.3", "0.1 0.1 | 0.3 0.3"]) == Range { low: 100, high: 100 }
}

test "the draws have a chi-squared's mean and variance" {
  var rng = random.new(2)
  freedom = each(1, 2, 3, 9, 10_800)
  values = List.filled_by(40_000, _ => chi_squared(freedom, edit rng))
  expect (math.sum(values) / 40_000.0 / F64(freedom) - 1.0).abs() < 0.03
  expect (numbers.scatter(values) / 40_000.0 / F64(2 * freedom) - 1.0).abs() < 0.06
}

// With so few values, sums of squares are often zero, or a rounding error either side of it. A
// wobble is one step among whole numbers, but among halves it's ten, and can be flagged.
test "coarse readings with any gaps give a range and advice that agree with the headline" (
  seed: u32,
) {
  set_time_limit(2m)
  var rng = random.new(seed)
  (sizes, tendencies, shifts) = (rng.below(2), rng.below(2), rng.below(2))
  wobbles = List.filled_by(60, _ => if rng.chance(0.03) { 1 } else { 0 })
  drawn = results_with_gaps(
    edit rng,
    (specimen, measurer, session) => sizes * specimen
      + tendencies * measurer
      + shifts * session
      + wobbles[12 * specimen + 4 * measurer + session],
  )
  coarse = if each(false, true) { plus_a_half(drawn) } else { drawn }
  results = shifted(coarse, rng.below(4), tenths: shifts)
  for outcome in [some(findings.of(results).variation), drift_free(results)?.variation] {
    some(:split(split)) = outcome else continue
    headline = variation.people_share(split.parts)
    expect of(split).low <= headline
    advised = advice.of(split, 0.1)
    expect (advised.people_to_average == 1) == (headline < 10)
    expect 0.1 <= advised.difference_for_one <= advised.difference_for_two
  }
}
