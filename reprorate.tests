const example: Str = embed "examples/elm-street.json"

test "a caller can read records, settle them, and write a letter and a statement" {
  report = settle(read(example))
  expect letter(report.settlements[0]).contains("Bo Diaz owes Ann Lee $200.00.")
  expect statement(report.divisions[0]).contains("Lot field: $1,725.00")
  expect settle(Records { ..read(example), parcels: [] }) fails :unknown_lot("elm-street")
}

test "a caller gets each sale's balance and waiting years, and the list of open sales" {
  report = settle(read(example))
  expect report.settlements.map(settlement => settlement.balance) == [-200, 0, 0, 0]
  expect report.settlements.map(settlement => settlement.waiting_years) == [[], [], [], [2026]]
  expect open_sales(report).lines().size == 3
}
