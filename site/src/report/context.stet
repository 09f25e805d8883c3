import /src/results { Results }
import ./format { Format }

// What a part of the report needs to put its figures into words. None of it depends on which
// readings are left out, so leaving one out redraws only the parts whose figures change.
pub data Context { results: Results, format: Format, is_drift_out: Bool }
