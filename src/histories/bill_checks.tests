// On drawn histories, each bill's shares and payments are the model's.
import ../answers { bad_guess, refusal }
import ../proration
import ../records { Bill, Exemption, Payment, Records, Usd }
import ./drawing { Cents, Person, Story, accepted_world, possibly_refused_world }
import ./model { Stint }

test "each day on each lot is its owner's, at the lot's daily rate before exemptions" (
  story: Story,
) {
  world = accepted_world(story)
  for division in proration.settle(world.records).divisions {
    bill = division.bill
    days = world.plot(bill.lot).days_of(bill.year)
    plots = world.plots_of(bill.lot, bill.year, bill.due)
    expect division.lots.map(lot => lot.lot).sorted() == plots.map(plot => plot.name).sorted()

    full_cents = F64((bill.amount + bill.exemptions.sum(exemption => exemption.amount)).units)
    for lot in division.lots {
      plot = world.plot(lot.lot)
      expect lot.shares.sum(share => share.days.end - share.days.start) == days.size
      for day in days {
        covering = lot.shares.filter(share => share.days.start <= day.day_number() < share.days.end)
        expect covering.map(share => share.owner) == [world.bearer_on(plot, day)]
      }

      // Each split, and the division by days, may be off by less than a cent.
      daily = full_cents * plot.fraction / world.plot(bill.lot).fraction / F64(days.size)
      for share in lot.shares {
        exact = daily * F64(share.days.end - share.days.start)
        expect (F64(share.tax.units) - exact).abs() < F64(plot.lineage.size)
      }
    }
  }
}

test "each owner's tax, exemption and payment are the model's, to the cent" (story: Story) {
  world = accepted_world(story)
  for division in proration.settle(world.records).divisions {
    found = division.lots.flat_map(lot => List.filled_by(lot.shares.size, turn => {
      share = lot.shares[turn]
      Stint {
        lot: lot.lot,
        turn,
        owner: share.owner,
        days: share.days.end - share.days.start,
        tax: share.tax.units,
        exemption: share.exemption.units,
        paid: share.paid.units,
      }
    }))

    expect found == world.stints(division.bill)
  }
}

test "a bill is refused just when a guessed payment leaves a lot overpaid or underpaid" (
  story: Story,
) {
  world = possibly_refused_world(story)
  for bill in world.records.bills {
    expect refusal(Records { ..world.records, bills: [bill] })
      == world.misplaced_payer(bill).map(payer => bad_guess(bill.id, payer))
  }
}

test "entering a payment or an exemption in two parts changes nobody's figures" (
  story: Story,
  cents: Cents,
) {
  original = accepted_world(story).records
  first_part = Usd.units(cents)
  in_parts = original.bills.map(bill => Bill {
    ..bill,
    exemptions: bill.exemptions.map(held => Exemption {
      ..held,
      amount: min(held.amount, first_part),
    })
      + bill.exemptions.map(held => Exemption { ..held, amount: max(held.amount - first_part, 0) }),
    payments: bill.payments.map(paid => Payment { ..paid, amount: min(paid.amount, first_part) })
      + bill.payments.map(paid => Payment { ..paid, amount: max(paid.amount - first_part, 0) }),
  })

  expect proration.settle(Records { ..original, bills: in_parts }).divisions
      .map(division => division.lots)
    == proration.settle(original).divisions.map(division => division.lots)
}

test "taking away a person's exemptions changes nobody else's share" (
  story: Story,
  holder: Person,
) {
  original = accepted_world(story).records
  without = original.bills.map(bill => Bill {
    ..bill,
    amount: bill.amount
      + bill.exemptions.filter(held => held.holder == holder.name).sum(held => held.amount),
    exemptions: bill.exemptions.filter(held => held.holder != holder.name),
    payments: [],
  })

  expect others_shares(Records { ..original, bills: without }, holder)
    == others_shares(original, holder)
}

fn others_shares(of: Records, holder: Person) -> List<List<Usd>> {
  lots = proration.settle(of).divisions.flat_map(division => division.lots)
  lots.map(
    lot => lot.shares.filter(share => share.owner != holder.name).map(share => share.amount())
  )
}
