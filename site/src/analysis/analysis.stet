// Takes a closed study's results, and the reader's two choices, to what the report says.
//
// That has three stages, each of which adds one thing. The page keeps each stage's answer, so a
// choice redoes only the stages that it can change.
import /src/results { Results }
import ./advice { Advice }
import ./drift { Allowance, Drift }
import ./findings { Findings }
import ./grid
import ./precision
import ./slips { Slip }

// ## What the readings alone decide

pub data Survey { resolution: F64, allowance: Allowance }

pub fn survey(results: Results) -> Survey {
  resolution = precision.resolution(grid.taken(results.slots))
  Survey { resolution, allowance: drift.of(results, resolution) }
}

// ## What "Allow for drift" decides

// `drift` is none unless it's taken out.
pub data Screening { drift: Drift?, flagged: List<Slip> }

pub fn screen(results: Results, surveyed: Survey, allow_drift: Bool) -> Screening {
  if allow_drift and surveyed.allowance is :possible(it) {
    return Screening { drift: it, flagged: it.flagged }
  }

  Screening { drift: none, flagged: slips.find(results, surveyed.resolution) }
}

pub fn Screening.is_drift_out(self) -> Bool { @drift is not none }

// ## What leaving readings out decides

// `left_out` has positions among the slots. There's advice just if the variation could be split.
pub data Conclusions { left_out: List<Int>, findings: Findings, advice: Advice? }

// `without` has the positions that the reader has asked to leave out. Only flagged ones are.
pub fn conclude(results: Results, screening: Screening, without: [Int]) -> Conclusions {
  left_out = screening.flagged.map(slip => slip.position).filter(it => without.has(it))
  counted = slips.without(results, left_out)
  found = match screening.drift {
    some(taken_out) => findings.without_drift(counted, taken_out)
    none => findings.of(counted)
  }

  advised = match found.variation {
    :split(split) => some(advice.of(split, precision.resolution(grid.taken(counted.slots))))
    :blocked(_) => none
  }

  Conclusions { left_out, findings: found, advice: advised }
}
