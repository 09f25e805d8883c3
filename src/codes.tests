import ../share/limits { max_sessions, max_specimens }

test "no single wrong character turns a code into another" {
  smudged = each(0..4)
  rests = Set.of(all_codes.map(code => "{code[..smudged]}?{code[smudged + 1..]}"))
  expect rests.size == all_codes.size
}

test "the largest study doesn't run out of codes" {
  var used = List<Text>()
  for session in 0..max_sessions {
    used.append(draw(max_specimens, used, "seed {session}") else panic("it ran out"))
  }

  expect Set.of(used).size == 1_000
  expect draw(1, all_codes, "seed") is none
}

test "a measurer's order doesn't give away the order of the key" (seed: Text) {
  key = all_codes[..12].list()
  expect shuffled(key, seed) == shuffled(key.reversed(), seed)
}

test "each code comes first about as often as any other" {
  codes = all_codes[..4].list()
  firsts = List.filled_by(1_000, i => copy shuffled(codes, "measurer {i}")[0])
  for code in codes { expect 200 < firsts.count(first => first == code) < 300 }
}

// Each count is 50 on average, give or take 6.
test "a specimen is as likely to come at one place in a measurer's order as at another" {
  set_time_limit(2m)
  places = List.filled_by(200, i => {
    key = draw(4, [], "seed {i}") else panic("it ran out")
    shuffled(key.sorted(), "ann").find(key[0])
  })

  for place in 0..4 { expect 30 < places.count(it => it == place) < 70 }
}
