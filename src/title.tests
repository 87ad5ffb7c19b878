import ./days
import ./helpers { day, sale }

fn anns_lot_after(sales: [Sale]) -> Title {
  var title = Title.new("Ann")
  title.record_sales(sales)
  title
}

fn Title.deed_holder(self, date: Str) -> Text { @tenures[@deed_holder_on(day(date))].owner }

test "the day of closing is the buyer's, unless the sale says otherwise" {
  to_bo = sale("elm", "2025-04-11", "Ann", "Bo")
  usual = anns_lot_after([to_bo])
  expect usual.deed_holder("2025-04-10") == "Ann" and usual.deed_holder("2025-04-11") == "Bo"

  agreed = anns_lot_after([Sale { ..to_bo, closing_day: :seller }])
  expect agreed.deed_holder("2025-04-11") == "Ann" and agreed.deed_holder("2025-04-12") == "Bo"
}

test "sales may be listed in any order, even on one day" {
  var sales = [
    sale("elm", "2025-04-11", "Ann", "Bo"),
    sale("elm", "2025-04-11", "Bo", "Cy"),
    sale("elm", "2025-09-01", "Cy", "Ann"),
  ]
  sales.swap(0, each(0..3))
  sales.swap(1, each(1..3))
  title = anns_lot_after(sales)
  expect title.tenures.map(tenure => tenure.owner) == ["Ann", "Bo", "Cy", "Ann"]

  year = days.tax_year(2025, 1)
  expect [0, 1, 2, 3].map(at => title.days_of_tax(at, year).size()) == [100, 0, 143, 122]
}

test "only the owner can sell, and only to someone else" {
  to_bo = sale("elm", "2025-04-11", "Ann", "Bo")
  expect anns_lot_after([
    to_bo,
    sale("elm", each("2025-04-11", "2025-05-01"), "Ann", "Cy"),
  ]) fails :seller_is_not_owner("Ann>Cy", "Ann", "Bo")
  expect anns_lot_after([to_bo, sale("elm", "2025-04-10", "Bo", "Cy")]) fails :seller_is_not_owner(
    "Bo>Cy",
    "Bo",
    "Ann",
  )
  expect anns_lot_after([sale("elm", "2025-04-11", "Ann", "Ann")]) fails :sold_to_self("Ann>Ann")
}

test "two sales on one day can't give that day to two owners" {
  first = Sale { ..sale("elm", "2025-04-11", "Ann", "Bo"), closing_day: :seller }
  expect anns_lot_after([
    first,
    sale("elm", "2025-04-11", "Bo", "Cy"),
  ]) fails :closing_day_claimed_twice("Bo>Cy")
}
