import ./records { Usd }

// Divides an amount in proportion to stakes, or equally if no stake is above zero. A place that has
// no stake gets nothing.
pub fn spread(amount: Usd, stakes: [Usd?]) -> List<Usd> {
  require stakes.any(stake => stake is not none)
  claim result.size == stakes.size and result.sum() == amount
  claim every at, part in result {
    if stakes[at] is none { part == 0 }
  }

  claim if amount >= 0 {
    every part in result { part >= 0 }
  }

  // Stakes that add up to the amount are each met in full.
  spec is_exact = (every stake in stakes { (stake else 0) >= 0 })
    and stakes.sum(stake => (stake else 0).units) == amount.units
  claim if is_exact {
    every at, part in result { part == (stakes[at] else 0) }
  }

  is_equal = not stakes.any(stake => stake is some(size) and size > 0)
  weights = stakes.map(stake => weight(stake, is_equal))
  parts =
    amount.split_by_weights(weights) else panic("some weight is positive, and none is negative")

  prove if is_exact and not is_equal {
    every at, size in weights { size == (stakes[at] else 0).units }
  }

  parts
}

fn weight(stake: Usd?, is_equal: Bool) -> Int {
  size = stake else return 0
  if is_equal { 1 } else { max(size.units, 0) }
}

test "an amount goes only to the places that have a stake" {
  expect spread(10, [3, none, 1, 0, -5]) == [7.50, 0, 2.50, 0, 0]
  expect spread(10, [0, none, -5]) == [5, 0, 5]
}
