expect ["1", " 500 ", "1,000", "1000000", "1,000,000"].map(read_limit)
  == [1, 500, 1000, 1_000_000, 1_000_000]

expect not is_refused("") and not is_refused(" ")
expect ["0", "-5", "2.5", "2,5", "1,000,001", "five", "99999999999999999999"].all(is_refused)
