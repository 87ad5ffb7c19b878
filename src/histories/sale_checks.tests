// On drawn histories, each sale's figures and balance are the model's.
import ../answers { verdict_in }
import ../letters
import ../open_sales
import ../proration { Report }
import ../records { Name, Party, Records, Transfer, Usd }
import ./drawing {
  Sequels, Story, StoryInProgress, accepted_world, reopened_in_full, with_sequels,
  without_late_bills, world_in_progress,
}
import ./model { Reckoning, Standing, called_for, parties, standing }

// Only the payments between owners come from the library.
test "once every sale is reopened in full, each owner has paid just their own share" (
  story: Story,
  sequels: Sequels,
) {
  world = accepted_world(story)
  reopened = reopened_in_full(world.records)
  report = proration.settle(each(reopened, with_sequels(reopened, sequels)))
  var spent = Map<Name, Usd>()
  for bill in world.records.bills {
    for payment in bill.payments { spent.get_or_insert(payment.by, 0) += payment.amount }
    for exemption in bill.exemptions {
      spent.get_or_insert(exemption.holder, 0) += exemption.amount
    }

    for stint in world.stints(bill) {
      if bill.payments.is_empty() { spent.get_or_insert(stint.owner, 0) += Usd.units(stint.paid) }
      spent.get_or_insert(stint.owner, 0) -= Usd.units(stint.tax)
    }
  }

  for settled in report.settlements {
    to_buyer = settled.sale.estimates.sum(estimate => estimate.credit) + settled.balance
    spent.get_or_insert(settled.sale.seller, 0) += to_buyer
    spent.get_or_insert(settled.sale.buyer, 0) -= to_buyer
    for transfer in settled.sale.transfers {
      payee = if transfer.by == settled.sale.buyer {
        settled.sale.seller
      } else {
        settled.sale.buyer
      }

      spent.get_or_insert(transfer.by, 0) += transfer.amount
      spent.get_or_insert(payee, 0) -= transfer.amount
    }
  }

  expect spent.all((_, beyond_share) => beyond_share == 0)
}

test "with any bills still to come, each sale's figures and payment are the model's" (
  story: Story,
  is_late: [Bool; 7],
) {
  var world = accepted_world(story)
  world.records = without_late_bills(world.records, is_late)
  stints = world.records.bills.map(bill => world.stints(bill))
  for settled in proration.settle(world.records).settlements {
    expected = world.reckonings(settled.sale, stints)
    expect expected == settled.accounts.map(account => Reckoning {
      year: account.year,
      estimate: account.estimate.units,
      true_credit: account.true_credit().units,
      unbilled: world.ground(account.unbilled),
    })

    // These sales have no transfers, so the balance is all that the contract calls for.
    expect settled.outcome.payment().units == standing(settled.sale, expected).balance
  }
}

fn row(bill: Name, lot: Name, side: Party, owner: Name, figures: [Int]) -> Text {
  "{bill} {lot} {side.name} {owner} {figures}"
}

test "an account lists each owner of the land that was sold, on the right side" (story: Story) {
  world = accepted_world(story)
  stints = world.records.bills.map(bill => world.stints(bill))
  for settled in proration.settle(world.records).settlements {
    for account in settled.accounts {
      var expected = List<Text>()
      for at, bill in world.records.bills {
        if bill.year != account.year { continue }
        for stint in stints[at].filter(stint => stint.days > 0 or stint.paid != 0) {
          sellers_turn = world.chain(world.plot(stint.lot)).find(settled.sale) else continue
          side: Party = if stint.turn > sellers_turn { :buyer } else { :seller }
          figures = [stint.days, stint.tax, stint.exemption, stint.paid]
          expected.push(row(bill.id, stint.lot, side, stint.owner, figures))
        }
      }

      expect expected == account.lines.map(line => {
        share = line.share
        figures = [share.days.size(), share.tax.units, share.exemption.units, share.paid.units]
        row(line.bill, line.lot, line.side, share.owner, figures)
      })
    }
  }
}

test "an account gives each of its bills and lots once, with just that lot's lines" (story: Story) {
  for settled in proration.settle(accepted_world(story).records).settlements {
    for account in settled.accounts {
      expect account.bills().map(bill => "{bill.id}")
        == Set.of(account.lines.map(line => line.bill)).keys()
      expect account.lots().map(billed => "{billed.lot}")
        == Set.of(account.lines.map(line => line.lot)).keys()
      for billed in account.lots() {
        expect billed.lines == account.lines.filter(line => line.lot == billed.lot)
        expect billed.lines.all(line => line.bill == billed.bill)
      }
    }
  }
}

fn payments_called_for(report: Report) -> Map<Name, Usd> {
  Map.of(report.settlements, settled => (settled.sale.id, settled.outcome.payment()))
}

test "a clause holds back its own sale's payment and no other, and the letter agrees" (
  story: Story,
) {
  world = accepted_world(story)
  in_full = payments_called_for(proration.settle(reopened_in_full(world.records)))
  for settled in proration.settle(world.records).settlements {
    sale = settled.sale
    difference = in_full.get(sale.id) else panic("every sale is settled")
    expected = Standing { balance: called_for(sale.clause, difference.units) }
    expect settled.outcome.payment().units == expected.balance
    expect verdict_in(letters.write(settled)) == expected.verdict(sale)
  }
}

test "listing the records newest first changes no payment" (story: Story) {
  original = reopened_in_full(accepted_world(story).records)
  newest_first = Records {
    ..original,
    splits: original.splits.reversed(),
    sales: original.sales.sorted_by(sale => -sale.closing.day_number()),
    bills: original.bills.reversed(),
  }

  expect payments_called_for(proration.settle(newest_first))
    == payments_called_for(proration.settle(original))
}

test "a missing bill stops a payment, unless nothing said to expect it" (
  story: Story,
  missing: u8,
) {
  complete = reopened_in_full(accepted_world(story).records)
  var partial = copy complete
  absent = partial.bills.remove(missing % partial.bills.size)
  in_full = proration.settle(complete).settlements
  for at, early in proration.settle(partial).settlements {
    if early.outcome is :awaiting_bills { continue }

    // The bill can only add its own year, and only if the sale has no estimate for that year.
    added = in_full[at].accounts.filter(account => not early.accounts.has(account))
    expect added.all(account => account.year == absent.year)
    expect added.is_empty() or early.sale.estimates.all(estimate => estimate.year != absent.year)
    expect in_full[at].outcome.payment()
      == early.outcome.payment() + added.sum(account => account.difference())
  }
}

test "each sale's balance, waiting years, letter and row are the model's" (drawn: StoryInProgress) {
  world = world_in_progress(drawn)
  stints = world.records.bills.map(bill => world.stints(bill))
  report = proration.settle(world.records)
  var list = "sale,lot,payer,payee,amount,waiting_for\n"
  for settled in report.settlements {
    sale = settled.sale
    expected = standing(sale, world.reckonings(sale, stints))
    expect expected == Standing {
      balance: settled.balance.units,
      waiting: settled.waiting_years,
      uncounted: sale.transfers.filter(transfer => not settled.counts(transfer)),
    }

    letter = letters.write(settled)
    expect verdict_in(letter) == expected.verdict(sale)
    expect letter.count("not counted") == expected.uncounted.size
    list.add(expected.row(sale))
  }

  expect open_sales.write(report.settlements) == list
}

test "entering a sale's balance as a transfer makes it 0, and changes no other balance or share" (
  drawn: StoryInProgress,
) {
  var followed = world_in_progress(drawn).records
  first = proration.settle(followed)
  var balances = first.settlements.map(settled => settled.balance)
  for at, settled in first.settlements {
    if settled.balance == 0 { continue }
    (by, _) = parties(settled.sale, settled.balance.units)
    followed.sales[at].transfers.push(Transfer {
      by,
      date: settled.sale.closing,
      amount: settled.balance.abs(),
    })

    balances[at] = 0

    after = proration.settle(followed)
    expect after.settlements.map(other => other.balance) == balances
    expect after.divisions == first.divisions
  }
}

test "a sale's balance is the same whatever the other sales' clauses and transfers are" (
  drawn: StoryInProgress,
) {
  entered = world_in_progress(drawn).records
  followed = proration.settle(entered)
  for at, settled in followed.settlements {
    var alone = reopened_in_full(entered)
    for edit other in alone.sales { other.transfers = [] }
    alone.sales[at] = settled.sale
    report = proration.settle(alone)
    expect report.settlements[at].balance == settled.balance
    expect report.divisions == followed.divisions
  }
}
