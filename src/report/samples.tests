// Readings that several of these files pass to `lab_with`.
import ../lab { Round }

// The leaves are Torn, Spotted and Curled, as in the study that README.md walks through.
pub const three_leaves: List<(Round, Round)> = [
  ([61.4, 54.8, 58.2], [62.7, 55.8, 60.0]),
  ([56.9, 51.4, 53.6], [58.6, 51.9, 56.2]),
]

pub const anns_first: Round = [61.4, 54.8, 58.2, 64.3]
pub const anns_second: Round = [56.9, 51.4, 53.6, 60.7]
pub const bos_first: Round = [62.7, 55.8, 60.0, 65.0]
pub const bos_second: Round = [58.6, 51.9, 56.2, 60.9]

// The four leaves shrink by about 4 mm between the sessions.
pub const drying_leaves: List<(Round, Round)> = [(anns_first, bos_first), (anns_second, bos_second)]

// The leaves are 22, 12 and 32 mm. Bo reads 4 mm higher than Ann, and wobbles twice as much.
pub const wobbly: List<(Round, Round)> = [([19, 9, 29], [22, 12, 32]), ([21, 11, 31], [26, 16, 36])]
