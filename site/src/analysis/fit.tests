import ./grid { grid_from, is_close }

test "someone who skipped the largest leaf doesn't seem to read low" {
  grid = grid_from(["10 | 12 | -", "20 | 22 | -", "90 | - | -"])
  fit = of_measurers(grid) else panic("they share two leaves")
  expect is_close(fit.offsets[0], -1.0) and is_close(fit.offsets[1], 1.0)
  expect is_close(mean(fit.corrected(grid.of_specimen(2))), 91.0)
}

test "people are compared through a partner, but not if nothing links them" {
  fit = of_measurers(grid_from(["10 | 13 | -", "- | 20 | 23"]))
    else panic("the second links the others")
  expect is_close(fit.offsets[0], -3.0) and is_close(fit.offsets[2], 3.0)
  expect of_measurers(grid_from(["10 | 13 | -", "- | - | 23"])) is none
}
