import ./answers { all_letters, bad_guess, refusal, verdict_in }
import ./helpers { bill, p, sale, split }
import ./records { Amount, Bill, Estimate, Exemption, Name, Payment, Records, Sale }

fn pays(by: Name, amount: Amount, lot: Name? = none) -> Payment { Payment { by, amount, lot } }

// Ann sells lots a and b to Bo. Her credits are exact if the payments come to $730.
fn both_kept(payments: [Payment]) -> Records {
  to_bo = Sale {
    ..sale("a", "2025-04-11", "Ann", "Bo"),
    estimates: [Estimate { year: 2025, credit: 100 }],
  }

  Records {
    parcels: [p],
    splits: [split("p", "2024-06-01", [("a", 1), ("b", 1)])],
    sales: [Sale { ..to_bo, id: "S1", clause: :final }, Sale { ..to_bo, id: "S2", lot: "b" }],
    bills: [Bill { ..bill("p", 2025, payments.sum(paid => paid.amount)), id: "T", payments }],
  }
}

// Bo then sells lot a to Cy, between the tax year and the due date.
fn one_resold(payments: [Payment]) -> Records {
  kept = both_kept(payments)
  Records { ..kept, sales: kept.sales + [Sale { ..sale("a", "2026-01-01", "Bo", "Cy"), id: "S3" }] }
}

// Returns the verdicts that ask for money, each after its sale's id.
fn demands(of: Records) -> List<Text> {
  verdicts = all_letters(of).map(verdict_in)
  List
    .filled_by(verdicts.size, at => "{of.sales[at].id}: {verdicts[at]}")
    .filter(verdict => verdict.contains(" owes "))
}

test "a payment for two lots is refused if it would all go to the one that wasn't resold" {
  expect refusal(one_resold([pays("Bo", 730)])) == bad_guess("T", "Bo")
  expect refusal(one_resold([pays("Bo", 730, "p")])) == bad_guess("T", "Bo")
  expect demands(one_resold([pays("Bo", 365, "a"), pays("Bo", 365, "b")])) == []
}

test "a payment is refused if part of it would go to a lot that's already paid for" {
  expect refusal(both_kept([pays("Bo", 365), pays("Bo", 365, "a")])) == bad_guess("T", "Bo")
  expect demands(both_kept([pays("Bo", 730)])) == []
}

test "everyone's payments count toward a lot, but only a guessed one is blamed" {
  expect demands(one_resold([pays("Cy", 365), pays("Bo", 365)])) == ["S3: Bo owes Cy $365.00."]
  expect refusal(one_resold([pays("Cy", 182.50), pays("Bo", 547.50)])) == bad_guess("T", "Bo")
}

test "payments that aren't guessed needn't match their lots' parts" {
  expect demands(both_kept([pays("Bo", 400, "a"), pays("Bo", 330, "b")]))
    == ["S2: Bo owes Ann $35.00."]
}

test "a lot may be out by a cent for each guessed payment that could be for it" {
  expect demands(both_kept([pays("Bo", 0.02, "a"), pays("Bo", 730)])) == ["S2: Bo owes Ann $0.01."]
  expect demands(both_kept([pays("Ann", 365.01), pays("Bo", 365.01)]))
    == ["S2: Bo owes Ann $182.51."]
  expect refusal(both_kept([pays("Bo", 0.04, "a"), pays("Bo", 729.98)])) == bad_guess("T", "Bo")
}

test "payments that are added up count as one guess, and others each count" {
  first: List<Payment> = [pays("Bo", 365), pays("Bo", 0.04, "a")]
  expect refusal(both_kept(first + [pays("Bo", 364.98)])) == bad_guess("T", "Bo")
  expect demands(both_kept(first + [pays("Bo", 364.98, "p")])) == ["S2: Bo owes Ann $0.02."]
}

test "the first guess that could be for a lot that's out is blamed, and not an earlier one" {
  // Cy's guess for lots c and d adds up. Bo's, for a and b, doesn't.
  kept = both_kept([pays("Cy", 730), pays("Bo", 365), pays("Bo", 365, "a")])
  to_cy = sale("c", "2025-04-11", "Ann", "Cy")
  expect refusal(Records {
    ..kept,
    splits: [split("p", "2024-06-01", [("a", 1), ("b", 1), ("c", 1), ("d", 1)])],
    sales: kept.sales + [to_cy, Sale { ..to_cy, id: "S4", lot: "d" }],
  }) == bad_guess("T", "Bo")

  (first, second) = each(("Ann", "Bo"), ("Bo", "Ann"))
  expect refusal(one_resold([pays(first, 365), pays(second, 365)])) == bad_guess("T", first)
}

test "a payment is guessed too if its payer only owned the lots at some other time" {
  payments: List<Payment> = [pays("Bo", 365, "a"), pays("Ann", 365)]
  years_later = Bill { ..bill("p", 2030, 730), id: "T", payments }
  expect refusal(Records { ..both_kept([]), bills: [years_later] }) == bad_guess("T", "Ann")
}

test "a guess has to meet each lot's part after exemptions, which it can't if one is below zero" {
  exempted: Amount = each(65, 365, 400)
  var records = both_kept([pays("Bo", 730 - exempted)])
  records.bills[0].exemptions = [Exemption { holder: "Bo", amount: exempted, lot: "a" }]
  if exempted == 400 {
    expect refusal(records) == bad_guess("T", "Bo")
  } else {
    expect demands(records) == []
  }
}
