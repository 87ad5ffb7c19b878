// Money that a sale's seller and buyer have paid each other since closing.
import ./problems { Problem }
import ./records { Sale }

pub spec fn are_valid(sale: Sale) -> Bool {
  every transfer in sale.transfers {
    (transfer.by == sale.seller or transfer.by == sale.buyer)
      and transfer.date >= sale.closing
      and (transfer.year is none
        or any estimate in sale.estimates { transfer.year == estimate.year })
  }
}

pub fn check(sale: Sale) {
  claim succeeds == are_valid(sale)

  for transfer in sale.transfers {
    if transfer.by != sale.seller and transfer.by != sale.buyer {
      fail Problem.transfer_by_outsider(sale.id, transfer.by)
    }

    if transfer.date < sale.closing { fail Problem.transfer_before_closing(sale.id, transfer.date) }
    if transfer.year is some(year) and not sale.estimates.any(estimate => estimate.year == year) {
      fail Problem.transfer_without_estimate(sale.id, year)
    }
  }
}
