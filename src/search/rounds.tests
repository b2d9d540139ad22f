test "rounds grow to the games that were asked for, unless those wouldn't fit in memory" {
  expect batch_count(8192, 0.0, bytes_per_batch(48, 20)) == 32
  expect batch_count(8192, 1.0, bytes_per_batch(48, 20)) == 256
  expect batch_count(1, 0.0, bytes_per_batch(48, 20)) == 1
  expect batch_count(8192, 1.0, bytes_per_batch(65_534, 65_535)) == 42
}
