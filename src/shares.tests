import ./days
import ./helpers { sale }

// Ann sells to Bo, who sells to Cy.
fn divided(tax: Usd, year: Int, first_closing: Str, second_closing: Str) -> LotTax {
  var title = Title.new("Ann")
  title.record_sales([
    sale("elm", first_closing, "Ann", "Bo"),
    sale("elm", second_closing, "Bo", "Cy"),
  ])
  LotTax.divide("elm", title, days.tax_year(year, 1), tax)
}

test "tax is divided by the day" {
  shares = divided(3650, 2025, "2025-04-11", "2025-09-01").shares
  expect shares.map(share => share.days.size()) == [100, 143, 122]
  expect shares.map(share => share.tax) == [1000, 1430, 1220]
}

test "odd cents are neither lost nor made up" {
  thirds = divided(1000, 2024, "2024-05-02", "2024-09-01").shares
  expect thirds.map(share => share.days.size()) == [122, 122, 122]
  expect thirds.map(share => share.tax) == [333.33, 333.34, 333.33]
  expect divided(0.01, 2024, "2024-05-02", "2024-09-01").shares.map(share => share.tax)
    == [0, 0.01, 0]
}

test "owners from other years have no share" {
  expect divided(500, 2025, "2025-01-01", "2026-01-01").shares.map(share => share.tax)
    == [0, 500, 0]
  expect divided(500, 2025, "9998-01-01", "9998-12-31").shares.map(share => share.tax)
    == [500, 0, 0]
}
