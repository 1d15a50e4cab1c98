test "the server holds ten towns for each MB of its memory, up to 10,000" {
  expect [16, 256, 999, 1000, 1 << 20].map(megabytes => towns_that_fit(megabytes << 20))
    == [160, 2560, 9990, 10_000, 10_000]
  expect towns_that_fit(none) == 10_000
}
