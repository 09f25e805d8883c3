import ../share/limits { max_sessions, max_specimens }

test "no single wrong character turns a code into another" {
  smudged = each(0..4)
  rests = Set.of(all_codes.map(code => "{code[..smudged]}?{code[smudged + 1..]}"))
  expect rests.size == all_codes.size
}

test "the largest study doesn't run out of codes" {
  var used = List<Text>()
  for session in 0..max_sessions {
    used.append(draw(max_specimens, used, "seed {session}") else panic("it ran out"))
  }

  expect Set.of(used).size == 1_000
  expect draw(1, all_codes, "seed") is none
}

test "a measurer's order doesn't give away the order of the key" (seed: Text) {
  key = all_codes[..12].list()
  expect shuffled(key, seed) == shuffled(key.reversed(), seed)
}

test "each code comes first about as often as any other" {
  codes = all_codes[..4].list()
  firsts = List.filled_by(1_000, i => copy shuffled(codes, "measurer {i}")[0])
  for code in codes { expect 200 < firsts.count(first => first == code) < 300 }
}
