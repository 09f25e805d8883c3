// What the variances mean for the next measurements.
import math
import /share/limits { max_measurers }
import ./rating
import ./variation { Source, Split }

// Two readings of one size differ by less than this many standard deviations, 95 times in 100.
const deviations_apart = 2.77

// If only one person's readings count, only their difference means anything.
pub data Advice {
  is_one_person: Bool,
  difference_for_one: F64,
  difference_for_two: F64,
  people_to_average: Int?,
}

// `resolution` is the last decimal place of the readings that count. No difference is less.
pub fn of(split: Split, resolution: F64) -> Advice {
  Advice {
    is_one_person: split.is_one_person(),
    difference_for_one: difference_for_one(split, resolution),
    difference_for_two: difference_for_two(split, resolution),
    people_to_average: people_to_average(split),
  }
}

// The smallest difference to trust between two specimens, if one person measured both.
fn difference_for_one(split: Split, resolution: F64) -> F64 {
  difference(split, resolution, source => source is not :specimens | :tendency)
}

// The same, if different people measured the two.
fn difference_for_two(split: Split, resolution: F64) -> F64 {
  difference(split, resolution, source => source is not :specimens)
}

fn difference(split: Split, resolution: F64, counts: fn(Source) -> Bool) -> F64 {
  variance = math.sum_of(split.parts.filter(part => counts(part.source)), part => part.variance)
  max(deviations_apart * variance.sqrt(), resolution)
}

// The fewest people whose average would rate Excellent, or none if a full study's wouldn't. Each
// average is rounded and rated as the headline is, so one will do just when that's Excellent.
fn people_to_average(split: Split) -> Int? {
  for people in 1..=max_measurers {
    averaged = split.parts.map(part => {
      (
        part.source,
        if part.source is :specimens { part.variance } else { part.variance / F64(people) },
      )
    })

    parts = variation.as_parts(averaged) else panic("some variance is positive")
    if rating.of(variation.people_share(parts)) is :excellent { return people }
  }

  none
}
