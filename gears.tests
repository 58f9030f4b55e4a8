test in_gear {
  10_000, 1  => 2500
  10_000, 13 => 10_000
  10_000, 21 => 25_000
  3, 1       => 0
  999, 14    => 1118
}
