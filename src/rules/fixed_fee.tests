test "a finished project's fee is shared to the cent, whatever its estimate was" {
  expect earnings(100, [60, 0, 60, 60], 6000, true) == [33.33, 0, 33.33, 33.34]
}

test "an unfinished project earns by its estimate, until it overruns" {
  expect earnings(1000, [60, 120], 600, false) == [100, 200]
  expect earnings(1000, [300, 900], 600, false) == [250, 750]
}

test "a project with no billable time earns its fee when it finishes" {
  expect earnings(1000, [0, 0], 600, false) == [0, 0]
  expect earnings(1000, [0, 0], 600, true) == [0, 1000]
}
