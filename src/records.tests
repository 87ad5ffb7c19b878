const sample = `
  {
    "parcels": [{"id": "elm", "owner": "Ann"}],
    "sales": [{
      "id": "s1", "lot": "elm", "closing": "2025-04-11", "seller": "Ann", "buyer": "Bo",
      "clause": {"type": "adjust", "threshold": 25},
      "estimates": [{"year": 2025, "credit": 900.10}]
    }],
    "bills": [{"id": "b1", "lot": "elm", "year": 2025, "due": "2026-03-01", "amount": 3650}]
  }
  `

// Returns why the sample can't be read once `bad` takes the place of `good`.
fn reading_error(good: Str, bad: Str) -> Text {
  _ = read(sample.replace(good, bad)) catch e { return "{e}" }
  "accepted"
}

test "records are read exactly, with their defaults" {
  records = read(sample)
  expect records.parcels == [Parcel { id: "elm", owner: "Ann", tax_year_starts: 1 }]
  expect records.sales[0].closing_day == :buyer
  expect records.sales[0].clause == :adjust(Adjustment { threshold: 25 })
  expect records.sales[0].estimates == [Estimate { year: 2025, credit: 900.10 }]
  expect records.bills[0].amount == 3650
}

test "a bad value is refused, with its place" {
  expect reading_error("3650", "-1") == `"bills[0].amount": can't be negative`
  expect reading_error("900.10", "900.101")
    == `"sales[0].estimates[0].credit": must have at most 2 digits after the point`
  expect reading_error("2025-04-11", "2025-02-29")
    == `"sales[0].closing": must be a date, such as 2026-01-02`
  expect reading_error("2025-04-11", "9999-12-31")
    == `"sales[0].closing": must be in the years 1000 to 9998`
  expect reading_error(`"year": 2025`, `"year": 25`)
    == `"sales[0].estimates[0].year": must be 1000 to 9998`
  expect reading_error("threshold", "treshold")
    == `"sales[0].clause": line 5: treshold isn't allowed here. Did you mean threshold?`
  expect reading_error(`"clause": {"type": "adjust", "threshold": 25},`, "")
    == `"sales[0].clause": is needed`
}

test "a name can't be blank or forge a line of a letter" {
  expect reading_error("Bo", each("", " ", `Bo\nAnn owes`, `Bo\r`, `\u001b[2J`, `\u202eBo`))
    == `"sales[0].buyer": must be one line of text that isn't blank`
  expect reading_error("Bo", "Zoë O'Neil & 李明") == "accepted"
}

fn with_transfer(amount: Str) -> Text {
  `"transfers": [{"by": "Ann", "date": "2026-09-01", "amount": ` + amount + `}], "estimates"`
}

test "a transfer needs no year, and has to be of more than 0" {
  date = time.Date { year: 2026, month: 9, day: 1 }
  expect read(sample).sales[0].transfers == []
  expect read(sample.replace(`"estimates"`, with_transfer("0.01"))).sales[0].transfers
    == [Transfer { by: "Ann", date, amount: 0.01, year: none }]
  expect reading_error(`"estimates"`, with_transfer(each("0", "-0.01")))
    == `"sales[0].transfers[0].amount": must be more than 0`
}

test "an adjusting clause settles its years together, unless it says yearly" {
  expect read(sample.replace("25}", `25, "settle": "together"}`)) == read(sample)
  expect read(sample.replace("25}", `25, "settle": "yearly"}`)).sales[0].clause
    == :adjust(Adjustment { threshold: 25, settle: :yearly })
  expect reading_error("25}", `25, "settle": "monthly"}`)
    == `"sales[0].clause.settle": must be together or yearly`
  expect reading_error(`"adjust", "threshold": 25`, `"final", "settle": "yearly"`)
    == `"sales[0].clause": line 5: the name at column 33 isn't allowed here`
}

test "a sale may have a possession, which is a date like any other" {
  expect read(sample).sales[0].possession is none
  expect read(
    sample.replace(`"seller"`, `"possession": "2025-05-01", "seller"`)
  ).sales[0].possession == time.Date { year: 2025, month: 5, day: 1 }
  expect reading_error(`"seller"`, `"possession": "9999-01-01", "seller"`)
    == `"sales[0].possession": must be in the years 1000 to 9998`
}
