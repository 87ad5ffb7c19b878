import ./records { Adjustment }

const over_25: Clause = :adjust(Adjustment { threshold: 25 })

test "a final sale stands, whatever the bills say" {
  expect decide(:final, none) == :final
  expect decide(:final, each(-1_000_000, 0, 1_000_000)) == :final
}

test "a difference is paid in full from the threshold up, in either direction" {
  expect decide(over_25, 24.99) == :below_threshold(24.99, 25)
  expect decide(over_25, -24.99) == :below_threshold(-24.99, 25)
  expect decide(over_25, 25) == :seller_pays(25)
  expect decide(over_25, -25) == :buyer_pays(25)
  expect decide(:adjust(Adjustment {}), 0.01) == :seller_pays(0.01)
}

test "nothing is paid on an exact estimate, or before the bills are in" {
  expect decide(each(over_25, :adjust(Adjustment {})), 0) == :exact
  expect decide(over_25, none) == :awaiting_bills
}
