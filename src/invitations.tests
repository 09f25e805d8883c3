// By chance, a character would miss one of its places about once in 10^14 runs.
test "an invitation is too hard to guess" {
  allowed = Set.of("ACDEFHJKLMNPRTUVWXY2346789".bytes)
  expect allowed.size == 26

  drawn = List.filled_by(1_000, _ => draw())
  expect drawn.all(invitation => invitation.size == 12)
  expect Set.of(drawn).size == 1_000
  for place in 0..12 {
    expect Set.of(drawn.map(invitation => invitation[place])) == allowed
  }
}
