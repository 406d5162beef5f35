test "an exact fit takes no more strips, and an eighth more takes another" {
  expect strips_needed(320, 320, 4) == 1 and strips_needed(321, 320, 4) == 2
  expect strips_needed(636, 320, 4) == 2 and strips_needed(637, 320, 4) == 3
}

test "a length that's shorter than one join still takes a strip" {
  expect strips_needed(1, 320, 160) == 1
}
