expect average_multiplier(16, 1e-4).is_near(12.452, 0.001)

// Rohling's table has 14.4 for the 24th of 32 cells, and 20.9 for the 12th of 16.
expect ranked_multiplier(32, 24, 1e-6).is_near(14.4, 0.1)
expect ranked_multiplier(16, 12, 1e-6).is_near(20.9, 0.1)

test "a ranked multiplier gives back its rate" {
  rate = each(0.9, 1e-3, 1e-12, 1e-45)
  for count in [1, 2, 7, 144, 2000] {
    for rank in [1, count.ceil_div(2), count] {
      multiplier = ranked_multiplier(count, rank, rate)
      var product = 1.0
      for i in 0..rank { product *= F64(count - i) / (F64(count - i) + multiplier) }
      expect (product / rate).is_near(1.0, 1e-8)
    }
  }
}
