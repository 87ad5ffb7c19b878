const example: Str = embed "examples/elm-street.json"

test "a caller can read records, settle them, and write a letter and a statement" {
  report = settle(read(example))
  expect letter(report.settlements[0]).contains("Bo Diaz owes Ann Lee $200.00.")
  expect statement(report.divisions[0]).contains("Lot field: $1,725.00")
  expect settle(Records { ..read(example), parcels: [] }) fails :unknown_lot("elm-street")
}
