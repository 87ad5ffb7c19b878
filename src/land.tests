import ./records
import ./helpers { day, elm, sale, split }

fn halved() -> Split { split("elm", "2025-06-01", [("east", 1), ("west", 1)]) }

fn elm_after(splits: [Split], sales: [Sale] = []) -> Land {
  Land.new(Records { parcels: [elm], splits, sales })
}

fn Land.owners(self, lot: Name) -> List<Name> {
  @lots[@find(lot)].title.tenures.map(tenure => tenure.owner)
}

fn Land.taxes(self, tax: Usd, as_of: Str) -> List<Text> {
  @apportion(@find("elm"), tax, day(as_of))
    .map(portion => "{@lots[portion.lot].name} {portion.tax}")
}

test "a new lot inherits its parent's owners, and is then sold by itself" {
  // A parcel can be bought, split and resold on one day.
  land = elm_after(
    [halved()],
    [sale("east", "2025-06-01", "Bo", "Cy"), sale("elm", "2025-06-01", "Ann", "Bo")],
  )
  expect land.owners("east") == ["Ann", "Bo", "Cy"]
  expect land.owners("west") == ["Ann", "Bo"]
}

test "tax follows the weights down through each split made so far" {
  land = elm_after([split("east", "2026-01-01", [("a", 0.25), ("b", 0.5)]), halved()])
  expect land.taxes(100.01, "2025-05-31") == ["elm 100.01"]
  expect land.taxes(100.01, "2025-06-01") == ["east 50.01", "west 50.00"]
  expect land.taxes(100.01, "2026-01-01") == ["a 16.67", "b 33.34", "west 50.00"]
}

test "the largest weights don't overflow" {
  most: records.Weight = 9_223_372_036_854.775807
  expect elm_after([split("elm", "2025-06-01", [("a", most), ("b", most)])]).taxes(10, "2026-01-01")
    == ["a 5.00", "b 5.00"]
}

test "a lot can only be sold or split while it exists" {
  expect elm_after(
    [halved()],
    [sale("east", "2025-05-31", "Ann", "Bo")],
  ) fails :sold_before_it_exists("Ann>Bo", "east")
  expect elm_after([halved()], [sale("elm", "2025-06-02", "Ann", "Bo")]) fails :sold_after_split(
    "Ann>Bo",
    "elm",
  )
  expect elm_after([
    halved(),
    split("east", "2025-05-31", [("a", 1)]),
  ]) fails :split_before_it_exists("east")
  expect elm_after([halved(), split("elm", "2026-01-01", [("a", 1)])]) fails :split_twice("elm")
}

test "each lot has its own id, and comes from a parcel" {
  expect Land.new(Records { parcels: [elm, elm] }) fails :repeated_id(:lot, "elm")
  expect elm_after([split("elm", "2025-06-01", [("elm", 1)])]) fails :repeated_id(:lot, "elm")
  expect elm_after([], [sale("oak", "2025-06-01", "Ann", "Bo")]) fails :unknown_lot("oak")

  circle = [split("a", "2025-06-01", [("b", 1)]), split("b", "2025-06-01", [("a", 1)])]
  expect elm_after(circle) fails :unknown_lot("a")
}
