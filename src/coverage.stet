// Which land has been billed for which years.
import ./land { Land, LotId }
import ./problems { Problem }
import ./records { Bill, Name }

pub type Coverage {
  billed: Map<(LotId, Int), Name>,         // The bill for a lot and a year.
  billed_within: Map<(LotId, Int), Name>,  // One of the bills for that lot or a part of it.
}

// Fails if two bills tax the same land for the same year.
pub fn Coverage.new(land: Land, bills: [Bill]) -> Coverage {
  var coverage = Coverage { billed: Map(), billed_within: Map() }
  for bill in bills {
    lot = land.find(bill.lot)
    lineage = land.lineage(lot)
    earlier =
      coverage.bill_on_any(lineage, bill.year) else coverage.billed_within.get((lot, bill.year))
    if earlier is some(other) { fail Problem.billed_twice(other, bill.id) }

    coverage.billed[(lot, bill.year)] = bill.id
    for whole in lineage { coverage.billed_within[(whole, bill.year)] = bill.id }
  }

  coverage
}

// Returns the names of the lots that make up the unbilled part of `lot`.
pub fn Coverage.unbilled(self, land: Land, lot: LotId, year: Int) -> List<Name> {
  if @bill_on_any(land.lineage(lot), year) is not none { return [] }

  var names = List<Name>()
  var waiting: List<LotId> = [lot]
  while waiting.pop() is some(part) {
    if @billed.has((part, year)) { continue }

    if @billed_within.has((part, year)) and land.lots[part].subdivision is some(split) {
      waiting.append(split.lots.reversed())
    } else {
      names.push(land.lots[part].name)
    }
  }

  names
}

fn Coverage.bill_on_any(self, lots: [LotId], year: Int) -> Name? {
  for lot in lots {
    if @billed.get((lot, year)) is some(bill) { return bill }
  }

  none
}
