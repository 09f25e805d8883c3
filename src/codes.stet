// The codes that specimens are labeled with, and the order in which a measurer gets them.
import sha256

// These leave out the characters that are easily mistaken for others.
const letters = "ACDEFHJKLMNPRTUVWXY"
const digits = "2346789"

// A code looks like M4UJ. Its last letter follows from the rest, so any two codes differ in at
// least two places, and one smudged character never turns a label into another's.
const all_codes: List<Text> = list_codes()

fn list_codes() -> List<Text> {
  var codes = List<Text>()
  for i, first in letters.bytes {
    for j, digit in digits.bytes {
      for k, second in letters.bytes {
        last = letters[(i + j + k) % letters.size]
        codes.push("{Char(first)}{Char(digit)}{Char(second)}{Char(last)}")
      }
    }
  }

  codes
}

// The order depends only on the seed and on which codes there are. So it can be worked out again
// whenever it's needed, and it says nothing about the order in which they were passed.
pub fn shuffled(codes: [Text], seed: Str) -> List<Text> {
  claim is_permutation(result, codes)

  codes.sorted_by(code => place_of(code, seed))
}

fn place_of(code: Str, seed: Str) -> [u8; 32] { sha256.sha256("{seed} {code}") }

// Draws `count` different codes that haven't been used, or none if too few are left.
pub fn draw(count: Size, used: [Text], seed: Str) -> List<Text>? {
  claim if result is some(codes) { codes.size == count and are_fresh(codes, used) }

  var drawn = List<Text>()
  for code in shuffled(all_codes, seed) {
    invariant are_fresh(drawn, used)  // The test below keeps this true.

    if drawn.size == count { break }
    if not used.has(code) and not drawn.has(code) { drawn.push(code) }
  }

  if drawn.size == count { drawn } else { none }
}

pub fn are_fresh(codes: [Text], used: [Text]) -> Bool {
  every i, code in codes { not used.has(code) and not codes[..i].has(code) }
}
