import ./helpers { bill, elm, sale }
import ./land { Land }
import ./records { Records }

test "a statement shows whoever had a day or paid, and nobody else" {
  land = Land.new(Records {
    parcels: [elm],
    sales: [sale("elm", "2025-01-01", "Ann", "Bo"), sale("elm", "2026-02-01", "Bo", "Cy")],
  })

  expect write(bills.divide(land, bill("elm", 2025, 365))) == `
    Bill elm-2025 for elm, tax year 2025: $365.00

    Lot elm: $365.00
    Owner  From        Days      Tax  Exemption    Share     Paid
    Bo     2025-01-01   365  $365.00      $0.00  $365.00    $0.00
    Cy                    0    $0.00      $0.00    $0.00  $365.00

    `
}
