// Turns generated values into histories of a few parcels, with their splits, sales and bills. It
// asks the model who owns what, so that the records agree with one another.
import time
import ../helpers { date }
import ../records {
  Adjustment, Bill, Clause, Date, Estimate, Exemption, Name, NewLot, Parcel, Party, Payment,
  Records, Sale, Settling, Split, Transfer, Usd,
}
import ./model { Plot, World, cuts_a_stay_short, first_day_of_tax, first_year, later, unpaid }

pub type Person = ann | bo | cy | di
pub type Pick = Int where 0 <= it <= 11
pub type Cents = Int where 0 <= it <= 1_000_000
type Gap = Int where 0 <= it <= 150
type Stay = Int where 0 <= it <= 400
type Weights = List<Pick> where 1 <= it.size <= 4
type Event = sell(Deal) | subdivide(lot: Pick, gap: Gap, weights: Weights)

data Deal {
  lot: Pick,
  gap: Gap,
  stay: Stay?,  // The days from closing to possession.
  buyer: Person,
  closing_day: Party,
  credits: [Cents?; 3],  // The estimates for the year after closing, its own and the one before.
  threshold: Cents?,
}

// One year's bills, which are for the lots that `depth` splits make, or else for the last ones.
data Levy {
  depth: Pick,
  amount: Cents,
  due: Pick,
  exemptions: Entries,
  payments: Entries,
  rest: Rest,
}

// How the rest of a bill is paid. Lot by lot, the first lot gets a few cents too many or too few.
type Rest = with_last_payment | lot_by_lot(Slip)
type Slip = Int where -3 <= it <= 3

// An exemption or a payment. `named` picks a lot that shares ground with the owner's.
data Entry { owner: Pick, cents: Cents, named: Pick? }
type Entries = List<Entry> where it.size <= 3

pub data Story { parcels: Beginnings, events: Events, levies: [Levy; 3] }
type Beginnings = List<(Person, time.Month)> where 1 <= it.size <= 3
type Events = List<Event> where it.size <= 10

fn pick_lot(world: World, pick: Pick) -> Plot {
  current = world.plots.filter(plot => plot.ended is none)
  current[pick % current.size]
}

fn sell(edit world: World, deal: Deal, closing: Date) {
  plot = pick_lot(world, deal.lot)
  seller = world.deed_holder_on(plot, later(closing, 1))
  if seller == deal.buyer.name { return }

  // A day that one sale gave to its seller can't go to another sale's buyer.
  is_day_taken = seller != world.deed_holder_on(plot, closing)
    or world.records.sales.any(sale => sale.closing == closing and sale.closing_day is :seller)
  clause: Clause = if deal.threshold is some(cents) {
    :adjust(Adjustment { threshold: Usd.units(cents) })
  } else {
    :final
  }

  var estimates = List<Estimate>()
  for at, credit in deal.credits {
    cents = credit else continue
    estimates.push(Estimate { year: closing.year + 1 - at, credit: Usd.units(cents - 1000) })
  }

  var sold = Sale {
    id: "sale {world.records.sales.size}",
    lot: plot.name,
    closing,
    possession: deal.stay.map(days => later(closing, days)),
    seller,
    buyer: deal.buyer.name,
    closing_day: if is_day_taken { :seller } else { deal.closing_day },
    clause,
    estimates,
  }

  // Nobody takes over while an earlier seller stays on.
  earlier = world.chain(plot)
  if cuts_a_stay_short(sold, earlier) { sold.possession = earlier.map(first_day_of_tax).max() }
  world.records.sales.push(sold)
}

fn subdivide(edit world: World, pick: Pick, on: Date, weights: [Int]) {
  parent = pick_lot(world, pick)
  var into = List<NewLot>()
  for at, weight in weights {
    name: Name = "{parent.name}.{at}"
    fraction = parent.fraction * F64(weight) / F64(weights.sum())
    world.plots.push(Plot { ..parent, name, lineage: parent.lineage + [name], fraction, made: on })
    into.push(NewLot { id: name, weight: records.Measure(weight) })
  }

  for edit plot in world.plots {
    if plot.name == parent.name { plot.ended = on }
  }

  world.records.splits.push(Split { lot: parent.name, date: on, into })
}

fn add_bills(edit world: World, year: Int, levy: Levy) {
  depth = levy.depth % 4
  for at, plot in world.plots {
    splits = plot.lineage.size - 1
    if splits == depth or (splits < depth and plot.ended is none) {
      world.records.bills.push(bill_for(world, plot, year, levy, levy.amount * (at % 3 + 1)))
    }
  }
}

fn bill_for(world: World, billed: Plot, year: Int, levy: Levy, cents: Int) -> Bill {
  days = billed.days_of(year)
  due = later(days[0], levy.due * 70)
  plots = world.plots_of(billed.name, year, due)
  exemptions = levy.exemptions.map(entry => {
    (plot, lot) = plot_and_named(world, entry, plots)
    holder = world.bearer_on(plot, days[entry.owner * 33])
    Exemption { holder, amount: Usd.units(entry.cents), lot }
  })

  // A payer may have sold before the year began, or bought after the bill was due.
  var payments = List<Payment>(), left = cents
  for at, entry in levy.payments {
    (plot, lot) = plot_and_named(world, entry, plots)
    payer = world.deed_holder_on(plot, later(days[0], (entry.owner - 2) * 100))
    pays_rest = at == levy.payments.size - 1 and levy.rest is :with_last_payment
    part = if pays_rest { left } else { min(entry.cents, left / 2) }
    payments.push(Payment { by: payer, amount: Usd.units(part), lot })
    left -= part
  }

  id: Name = "{billed.name} {year}"
  bill = Bill { id, lot: billed.name, year, due, amount: Usd.units(cents), exemptions, payments }
  if levy.rest is :lot_by_lot(slip) and not payments.is_empty() {
    paid_up(world, bill, slip)
  } else {
    bill
  }
}

// Adds a payment for what's left of each lot's part, as far as the bill's amount allows.
fn paid_up(world: World, bill: Bill, slip: Slip) -> Bill {
  var payments = copy bill.payments
  lots = world.stints_by_lot(bill)
  for at, lot in lots {
    left = bill.amount.units - payments.sum(paid => paid.amount.units)
    wanted = unpaid(lot) + if at == 0 { slip } else { 0 }
    cents = if at == lots.size - 1 { left } else { wanted.clamp(0, left) }
    by = world.deed_holder_on(world.plot(lot[0].lot), bill.due)
    payments.push(Payment { by, amount: Usd.units(cents), lot: lot[0].lot })
  }

  Bill { ..bill, payments }
}

fn plot_and_named(world: World, entry: Entry, plots: [Plot]) -> (Plot, Name?) {
  plot = plots[entry.owner % plots.size]
  related = world.plots.filter(other => other.shares_ground(plot)).reversed()
  (plot, entry.named.map(pick => related[pick % related.size].name))
}

// Returns a history as it was drawn. Its bills may be refused for a guessed payment.
pub fn possibly_refused_world(story: Story) -> World {
  var today = date("{first_year + 1}-01-01")
  var world = World { records: Records { parcels: [] }, plots: [] }
  for at, (owner, tax_year_starts) in story.parcels {
    name: Name = ["elm", "oak", "yew"][at]
    parcel = Parcel { id: name, owner: owner.name, tax_year_starts }
    world.records.parcels.push(parcel)
    world.plots.push(Plot { name, parcel, lineage: [name], fraction: 1.0, made: today })
  }

  for event in story.events {
    match event {
      :sell(deal) => {
        today = later(today, deal.gap)
        sell(edit world, deal, today)
      }
      :subdivide(lot, gap, weights) => {
        today = later(today, gap)
        subdivide(edit world, lot, today, weights.map(weight => weight + 1))
      }
    }
  }

  // Every year that a sale could wait for is billed.
  for sale in world.records.sales { today = max(today, sale.possession else today) }
  for year in first_year..=today.year + 1 { add_bills(edit world, year, story.levies[year % 3]) }
  world
}

// Returns a history that's accepted. Where a drawn bill would be refused, it does as the refusal
// says, and names the lot of each of that person's payments.
pub fn accepted_world(story: Story) -> World {
  drawn = possibly_refused_world(story)
  var world = copy drawn
  for edit bill in world.records.bills {
    while drawn.misplaced_payer(bill) is some(payer) {
      lots = drawn.stints_by_lot(bill)
      bill.payments = bill.payments.map(paid => {
        (at, _) = drawn.paid_for(lots, paid, bill)[0]
        if paid.by == payer { Payment { ..paid, lot: lots[at][0].lot } } else { paid }
      })
    }
  }

  world
}

pub fn reopened_in_full(original: Records) -> Records {
  Records {
    ..original,
    sales: original.sales.map(sale => Sale { ..sale, clause: :adjust(Adjustment {}) }),
  }
}

// What a sale goes on to record. `year` picks one of its estimates.
data Sequel { settle: Settling, transfers: DrawnTransfers }
data DrawnTransfer { by: Party, gap: Gap, cents: Cents, year: Pick? }
type DrawnTransfers = List<DrawnTransfer> where it.size <= 3
pub type Sequels = [Sequel; 3]

pub fn with_sequels(original: Records, sequels: Sequels) -> Records {
  var followed = copy original
  for at, edit sale in followed.sales {
    sequel = sequels[at % 3]
    if sale.clause is :adjust(terms) {
      sale.clause = :adjust(Adjustment { ..terms, settle: sequel.settle })
    }

    sale.transfers = sequel.transfers.map(drawn => Transfer {
      by: if drawn.by is :seller { sale.seller } else { sale.buyer },
      date: later(sale.closing, drawn.gap),
      amount: Usd.units(drawn.cents + 1),
      year: if drawn.year is some(pick) { sale.estimates.get(pick % 3)?.year } else { none },
    })
  }

  followed
}

pub fn without_late_bills(original: Records, is_late: [Bool; 7]) -> Records {
  all = original.bills
  bills = List.filled_by(all.size, at => at).filter(at => not is_late[at % 7]).map(at => all[at])
  Records { ..original, bills }
}

// A history that's caught partway: some bills are still to come, and its sales have their sequels.
pub data StoryInProgress { story: Story, sequels: Sequels, is_late: [Bool; 7] }

// Returns a history that's accepted.
pub fn world_in_progress(drawn: StoryInProgress) -> World {
  var world = accepted_world(drawn.story)
  world.records = with_sequels(without_late_bills(world.records, drawn.is_late), drawn.sequels)
  world
}
