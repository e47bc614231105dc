fn eased_share_left(whole: u32, duration: Millis, time_left: Millis) -> Int {
  Ramp { duration, time_left }.share_left(whole, :eased)
}

test "the longest eased change is exact for a whole day" {
  day = 86_400_000
  expect eased_share_left(100_000, day, day - 1) == 100_000
  expect eased_share_left(100_000, day, day / 4 * 3) == 87_500
  expect eased_share_left(100_000, day, day / 2 + 1) == 50_001
  expect eased_share_left(100_000, day, day / 2) == 50_000
  expect eased_share_left(100_000, day, day / 4) == 12_500
  expect eased_share_left(100_000, day, 1) == 1
  expect eased_share_left(100_000, day, 0) == 0
}
