test reading_time {
  5, 0         => 0s
  5, 60        => 5s
  7, 7         => 1m
  9_000, 9_000 => 1m
}
