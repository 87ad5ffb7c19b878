// An index of where each sale falls in the divided bills.
part of accounts

// Where a sale falls in a divided bill: the positions of the bill, the lot and the buyer's share.
data Boundary { division: Size, lot: Size, buyer: Size, is_owed_across: Bool }

type Index = Map<Name, List<Boundary>>

fn index_bill(edit index: Index, divisions: [Division], division: Size) {
  proved require division < divisions.size and is_sound(index, divisions)
  claim is_sound(index, divisions)
  claim every sale: Name {
    adds(
      listed(index, sale),
      listed(old index, sale),
      divisions,
      division,
      owing.on_bill(divisions[division], sale),
      any tax in divisions[division].lots { owing.crosses(tax, sale) },
    )
  }

  lots = divisions[division].lots
  for lot in 0..lots.size {
    invariant every sale: Name {
      adds(
        listed(index, sale),
        listed(old index, sale),
        divisions,
        division,
        lots[..lot].sum(tax => owing.on_lot(tax, sale)),
        any tax in lots[..lot] { owing.crosses(tax, sale) },
      )
    }

    index_lot(edit index, divisions, division, lot)
  }
}

fn index_lot(edit index: Index, divisions: [Division], division: Size, lot: Size) {
  proved require division < divisions.size and lot < divisions[division].lots.size
  proved require is_sound(index, divisions)
  claim is_sound(index, divisions)
  claim every sale: Name {
    adds(
      listed(index, sale),
      listed(old index, sale),
      divisions,
      division,
      owing.on_lot(divisions[division].lots[lot], sale),
      owing.crosses(divisions[division].lots[lot], sale),
    )
  }

  tax = divisions[division].lots[lot]
  var overpaid: Usd = 0
  for buyer, share in reverse tax.shares {
    invariant overpaid.units == owing.overpaid(tax, buyer)
    invariant is_sound(index, divisions)
    invariant every sale: Name {
      adds(
        listed(index, sale),
        listed(old index, sale),
        divisions,
        division,
        range_list(buyer, tax.shares.size).sum(at => owing.across(tax, at, sale)),
        any at in buyer..tax.shares.size { owing.across(tax, at, sale) != 0 },
      )
    }

    overpaid += share.paid - share.amount()
    sale = share.sale else continue
    add(edit index, sale, Boundary { division, lot, buyer, is_owed_across: overpaid != 0 })
  }
}

fn add(edit index: Index, sale: Name, boundary: Boundary) {
  claim every other: Name {
    listed(index, other)
      == if other == sale {
        listed(old index, other) + [boundary]
      } else {
        listed(old index, other)
      }
  }

  index.get_or_insert(sale, []).push(boundary)
}

spec fn listed(index: Index, sale: Name) -> [Boundary] { index.get(sale) else [] }

spec fn Boundary.is_in(self, divisions: [Division]) -> Bool {
  @division < divisions.size
    and @lot < divisions[@division].lots.size
    and @buyer < divisions[@division].lots[@lot].shares.size
}

spec fn is_sound(index: Index, divisions: [Division]) -> Bool {
  every sale: Name {
    every boundary in listed(index, sale) { boundary.is_in(divisions) }
  }
}

spec fn Boundary.is_for(self, divisions: [Division], year: Int) -> Bool {
  @is_in(divisions) and divisions[@division].bill.year == year
}

spec fn Boundary.cents(self, divisions: [Division]) -> Int {
  if @is_in(divisions) { owing.overpaid(divisions[@division].lots[@lot], @buyer) } else { 0 }
}

spec fn cents_at(boundaries: [Boundary], divisions: [Division], year: Int) -> Int {
  boundaries.sum(boundary => if boundary.is_for(divisions, year) {
    boundary.cents(divisions)
  } else {
    0
  })
}

spec fn is_crossed(boundaries: [Boundary], divisions: [Division], year: Int) -> Bool {
  any boundary in boundaries { boundary.is_for(divisions, year) and boundary.is_owed_across }
}

// Says that one bill added these cents to a sale's boundaries, and perhaps a crossing, in its year.
spec fn adds(
  after: [Boundary],
  before: [Boundary],
  divisions: [Division],
  division: Int,
  cents: Int,
  crosses: Bool,
) -> Bool {
  0 <= division < divisions.size and every year: Int {
    cents_at(after, divisions, year)
        == cents_at(before, divisions, year)
          + (if divisions[division].bill.year == year { cents } else { 0 })
      and is_crossed(after, divisions, year)
        == (is_crossed(before, divisions, year)
          or (divisions[division].bill.year == year and crosses))
  }
}
