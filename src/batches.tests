test "a full reply leaves enough customers for the next batch" {
  expect batch_size(10_050, minimum: 100, space: 10_000) == 9_950
  expect batch_size(150, minimum: 100, space: 120) == 0
}
