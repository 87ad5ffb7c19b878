// Generated histories of one parcel, checked against a slow model that goes a day at a time. The
// model is written from the spec, and calls none of the library's code.
import time
import ./helpers { date }
import ./letters
import ./proration { Report }
import ./records {
  Adjustment, Bill, Clause, Date, Estimate, Exemption, Name, NewLot, Parcel, Party, Payment,
  Records, Sale, Split, Usd,
}

type Person = ann | bo | cy | di
type Pick = Int where 0 <= it <= 11
type Cents = Int where 0 <= it <= 1_000_000
type Gap = Int where 0 <= it <= 150
type Event = sell(Deal) | subdivide(lot: Pick, gap: Gap, first: Pick, second: Pick)

data Deal {
  lot: Pick,
  gap: Gap,
  buyer: Person,
  closing_day: Party,
  credit: Cents,
  threshold: Cents?,
}

// One year's bills, which are for the whole parcel or for each of its last lots.
data Levy {
  is_by_lot: Bool,
  amount: Cents,
  due: Pick,
  exemptions: [(Pick, Cents); 2],
  payer: Pick?,
}

data Story { events: Events, first_month: time.Month, levies: [Levy; 3] }
type Events = List<Event> where it.size <= 8

// What the model knows of a lot: the lots that it came from, and its fraction of the parcel.
data Plot { name: Name, lineage: List<Name>, fraction: F64, made: Date, ended: Date? = none }

data World { records: Records, plots: List<Plot> }

const first_year = 2023

fn later(from: Date, days: Int) -> Date { from.plus_days(days) else panic("stories are short") }

fn World.owner_on(self, plot: Plot, day: Date) -> Name {
  var owner: Name = "ann"
  for sale in @records.sales {
    has_closed = if sale.closing_day is :buyer { sale.closing <= day } else { sale.closing < day }
    if plot.lineage.has(sale.lot) and has_closed { owner = sale.buyer }
  }

  owner
}

fn World.days_of(self, year: Int) -> List<Date> {
  month = @records.parcels[0].tax_year_starts
  first = date("{year}-{month.zero_pad(2)}-01")
  first.through(later(date("{year + 1}-{month.zero_pad(2)}-01"), -1)).map(day => day)
}

fn World.plot(self, name: Name) -> Plot {
  @plots.first_where(plot => plot.name == name) else panic("no plot is named {name}")
}

// Returns the lots that a bill is divided among.
fn World.plots_of(self, lot: Name, year: Int, due: Date) -> List<Plot> {
  as_of = max(due, @days_of(year).last() else panic("a year has days"))
  @plots.filter(plot => {
    has_begun = plot.name == lot or plot.made <= as_of
    has_ended = plot.ended is some(ended) and ended <= as_of
    plot.lineage.has(lot) and has_begun and not has_ended
  })
}

fn World.pick_lot(self, pick: Pick) -> Plot {
  current = @plots.filter(plot => plot.ended is none)
  current[pick % current.size]
}

fn World.sell(edit self, deal: Deal, closing: Date) {
  plot = @pick_lot(deal.lot)
  seller = @owner_on(plot, later(closing, 1))
  if seller == deal.buyer.name { return }

  // A day that one sale gave to its seller can't go to another sale's buyer.
  is_day_taken = seller != @owner_on(plot, closing)
    or @records.sales.any(sale => sale.closing == closing and sale.closing_day is :seller)
  clause: Clause = if deal.threshold is some(cents) {
    :adjust(Adjustment { threshold: Usd.units(cents) })
  } else {
    :final
  }

  @records.sales.push(Sale {
    id: "sale {@records.sales.size}",
    lot: plot.name,
    closing,
    seller,
    buyer: deal.buyer.name,
    closing_day: if is_day_taken { :seller } else { deal.closing_day },
    clause,
    estimates: [Estimate { year: first_year + 1, credit: Usd.units(deal.credit - 1000) }],
  })
}

fn World.subdivide(edit self, pick: Pick, on: Date, weights: [Int]) {
  parent = @pick_lot(pick)
  var into = List<NewLot>()
  for at, weight in weights {
    name: Name = "{parent.name}.{at}"
    fraction = parent.fraction * F64(weight) / F64(weights.sum())
    @plots.push(Plot { name, lineage: parent.lineage + [name], fraction, made: on })
    into.push(NewLot { id: name, weight: records.Measure(weight) })
  }

  for edit plot in @plots {
    if plot.name == parent.name { plot.ended = on }
  }

  @records.splits.push(Split { lot: parent.name, date: on, into })
}

fn World.levy(edit self, year: Int, levy: Levy) {
  days = @days_of(year)
  due = later(days[0], levy.due * 70)
  for billed in @plots.filter(plot => if levy.is_by_lot {
    plot.ended is none
  } else {
    plot.name == "elm"
  }) {
    plots = @plots_of(billed.name, year, due)
    owners = List.filled_by(12, pick => @owner_on(plots[pick % plots.size], days[pick * 33]))
    amount = Usd.units(levy.amount)
    exemptions = levy.exemptions.map(((pick, cents)) => Exemption {
      holder: owners[pick],
      amount: Usd.units(cents),
    })

    var bill = Bill { id: "{billed.name} {year}", lot: billed.name, year, due, amount, exemptions }
    if levy.payer is some(pick) {
      half = amount.div(2, :down)
      bill.payments = [
        Payment { by: owners[pick], amount: half },
        Payment { by: owners[11 - pick], amount: amount - half },
      ]
    }

    @records.bills.push(bill)
  }
}

fn world_of(story: Story) -> World {
  var today = date("{first_year + 1}-01-01")
  var world = World {
    records: Records {
      parcels: [Parcel { id: "elm", owner: "ann", tax_year_starts: story.first_month }],
    },
    plots: [Plot { name: "elm", lineage: ["elm"], fraction: 1.0, made: today }],
  }

  for event in story.events {
    match event {
      :sell(deal) => {
        today = later(today, deal.gap)
        world.sell(deal, today)
      }
      :subdivide(lot, gap, first, second) => {
        today = later(today, gap)
        world.subdivide(lot, today, [first + 1, second + 1])
      }
    }
  }

  // Every year up to the last event is billed.
  for year in first_year..=today.year { world.levy(year, story.levies[year % 3]) }
  world
}

fn reopened_in_full(original: Records) -> Records {
  Records {
    ..original,
    sales: original.sales.map(sale => Sale { ..sale, clause: :adjust(Adjustment {}) }),
  }
}

fn payments(report: Report) -> Map<Name, Usd> {
  Map.of(report.settlements, settled => (settled.sale.id, settled.outcome.payment()))
}

test "each day on each lot is its owner's, at the lot's daily rate before exemptions" (
  story: Story,
) {
  world = world_of(story)
  for division in proration.settle(world.records).divisions {
    bill = division.bill
    days = world.days_of(bill.year)
    plots = world.plots_of(bill.lot, bill.year, bill.due)
    expect division.lots.map(lot => lot.lot).sorted() == plots.map(plot => plot.name).sorted()

    full_cents = F64((bill.amount + bill.exemptions.sum(exemption => exemption.amount)).units)
    for lot in division.lots {
      plot = world.plot(lot.lot)
      expect lot.shares.sum(share => share.days.end - share.days.start) == days.size
      for day in days {
        covering = lot.shares.filter(share => share.days.start <= day.day_number() < share.days.end)
        expect covering.map(share => share.owner) == [world.owner_on(plot, day)]
      }

      // Each split, and the division by days, may be off by less than a cent.
      daily = full_cents * plot.fraction / world.plot(bill.lot).fraction / F64(days.size)
      for share in lot.shares {
        exact = daily * F64(share.days.end - share.days.start)
        expect (F64(share.tax.units) - exact).abs() < F64(plot.lineage.size)
      }
    }
  }
}

test "once every sale is reopened in full, each owner has paid just their own share" (
  story: Story,
) {
  report = proration.settle(reopened_in_full(world_of(story).records))
  var spent = Map<Name, Usd>()
  for division in report.divisions {
    for payment in division.bill.payments { spent.get_or_insert(payment.by, 0) += payment.amount }
    for exemption in division.bill.exemptions {
      spent.get_or_insert(exemption.holder, 0) += exemption.amount
    }

    for share in division.lots.flat_map(lot => lot.shares) {
      if division.bill.payments.is_empty() { spent.get_or_insert(share.owner, 0) += share.paid }
      spent.get_or_insert(share.owner, 0) -= share.tax
    }
  }

  for settled in report.settlements {
    to_buyer = settled.sale.estimates.sum(estimate => estimate.credit) + settled.outcome.payment()
    spent.get_or_insert(settled.sale.seller, 0) += to_buyer
    spent.get_or_insert(settled.sale.buyer, 0) -= to_buyer
  }

  expect spent.all((_, beyond_share) => beyond_share == 0)
}

test "a clause holds back its own sale's payment and no other, and the letter agrees" (
  story: Story,
) {
  world = world_of(story)
  in_full = payments(proration.settle(reopened_in_full(world.records)))
  for settled in proration.settle(world.records).settlements {
    sale = settled.sale
    difference = in_full.get(sale.id) else panic("every sale is settled")
    is_due = sale.clause is :adjust(terms) and difference.abs() >= terms.threshold
    expect settled.outcome.payment() == if is_due { difference } else { 0 }

    demands =
      letters.write(settled).lines().filter(line => line.contains(" owes ")).map(line => "{line}")
    (debtor, creditor) = if difference > 0 {
      (sale.seller, sale.buyer)
    } else {
      (sale.buyer, sale.seller)
    }

    if is_due and difference != 0 {
      expect demands == ["{debtor} owes {creditor} ${difference.abs().text().with_commas()}."]
    } else {
      expect demands == []
    }
  }
}

test "listing the records newest first changes no payment" (story: Story) {
  original = reopened_in_full(world_of(story).records)
  newest_first = Records {
    ..original,
    splits: original.splits.reversed(),
    sales: original.sales.sorted_by(sale => -sale.closing.day_number()),
    bills: original.bills.reversed(),
  }

  expect payments(proration.settle(newest_first)) == payments(proration.settle(original))
}

test "a missing bill stops a payment, unless nothing said to expect it" (
  story: Story,
  missing: u8,
) {
  complete = reopened_in_full(world_of(story).records)
  var partial = copy complete
  absent = partial.bills.remove(missing % partial.bills.size)
  in_full = proration.settle(complete).settlements
  for at, early in proration.settle(partial).settlements {
    if early.outcome is :awaiting_bills { continue }

    // The bill can only add its own year, and only if the sale has no estimate for that year.
    added = in_full[at].accounts.filter(account => not early.accounts.has(account))
    expect added.all(account => account.year == absent.year)
    expect added.is_empty() or early.sale.estimates.all(estimate => estimate.year != absent.year)
    expect in_full[at].outcome.payment()
      == early.outcome.payment() + added.sum(account => account.difference())
  }
}
