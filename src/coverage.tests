import ./helpers { bill, elm, split }
import ./records { Records }

// Elm becomes east and west, and then east becomes a and b.
fn unbilled(lot: Name, bills: [Bill]) -> List<Name> {
  splits = [
    split("elm", "2025-06-01", [("east", 1), ("west", 1)]),
    split("east", "2025-07-01", [("a", 1), ("b", 1)]),
  ]
  land = Land.new(Records { parcels: [elm], splits })
  Coverage.new(land, bills).unbilled(land, land.find(lot), 2025)
}

test "a lot is billed by its own bill, or by one for land that includes it" {
  expect unbilled("a", [bill(each("a", "east", "elm"), 2025, 1)]) == []
  expect unbilled("a", [bill("b", 2025, 1), bill("elm", 2024, 1)]) == ["a"]
}

test "a parcel that was split is billed once all of its lots are" {
  expect unbilled("elm", []) == ["elm"]
  expect unbilled("elm", [bill("west", 2025, 1)]) == ["east"]
  expect unbilled("elm", [bill("a", 2025, 1)]) == ["b", "west"]
  expect unbilled("elm", ["a", "b", "west"].map(lot => bill(lot, 2025, 1))) == []
}

test "no land is billed twice for one year" {
  of_a = Bill { ..bill("a", 2025, 1), id: "small" }
  other = Bill { ..bill(each("a", "east", "elm"), 2025, 1), id: "other" }
  expect unbilled("a", [of_a, other]) fails :billed_twice("small", "other")
  expect unbilled("a", [other, of_a]) fails :billed_twice("other", "small")
}
