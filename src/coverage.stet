// Which land has been billed for which years.
part proofs/coverage

import ./land { Land, LotId, are_nested, ground_has_no_parts, has_ground, in_one_part, within_both }
import ./problems { Problem }
import ./records { Bill, Name }

pub type Coverage {
  pub readonly bills: ProofOnly<List<Bill>>,  // The bills that were added.
  billed: Map<(LotId, Int), Name>,            // The bill for a lot and a year.
  billed_within: Map<(LotId, Int), Name>,     // One of the bills for that lot or a part of it.
}

// Says whether a bill taxes all of a lot for a year.
pub spec fn taxes(bill: Bill, land: Land, lot: Int, year: Int) -> Bool {
  bill.year == year and land.contains(land.position(bill.lot), lot)
}

pub spec fn is_billed(land: Land, bills: [Bill], lot: Int, year: Int) -> Bool {
  any bill in bills { taxes(bill, land, lot, year) }
}

// Says whether no land has two bills for one year.
pub spec fn is_billed_once(land: Land, bills: [Bill]) -> Bool {
  opaque
  every later, bill in bills {
    every earlier in 0..later {
      every lot in 0..land.lots.size {
        not (taxes(bill, land, lot, bill.year) and taxes(bills[earlier], land, lot, bill.year))
      }
    }
  }
}

// Says whether the named lots make up just the ground in `lot` that has no bill for the year.
pub spec fn are_unbilled(names: [Name], land: Land, bills: [Bill], lot: Int, year: Int) -> Bool {
  opaque
  (names.size == 0) == (every ground in 0..land.lots.size {
    if land.is_ground(ground) and land.contains(lot, ground) {
      is_billed(land, bills, ground, year)
    }
  })
    and every ground in 0..land.lots.size {
      if land.is_ground(ground) {
        (any name in names { land.contains(land.position(name), ground) })
          == (land.contains(lot, ground) and not is_billed(land, bills, ground, year))
      }
    }
}

// Says whether the maps list just the bills that were added.
pub spec fn Coverage.is_of(self, land: Land) -> Bool {
  (every bill in @bills { 0 <= land.position(bill.lot) < land.lots.size }) and every lot: LotId {
    every year: Int {
      @billed.has((lot, year))
          == (any bill in @bills { bill.year == year and land.position(bill.lot) == Int(lot) })
        and @billed_within.has((lot, year)) == any bill in @bills {
          bill.year == year and land.contains(Int(lot), land.position(bill.lot))
        }
    }
  }
}

// Fails if two bills tax the same land for the same year.
pub fn Coverage.new(land: Land, bills: [Bill]) -> Coverage {
  proved require land.is_forest()
  claim if succeeds {
    result.bills == bills and result.is_of(land) and is_billed_once(land, bills)
  }

  var coverage = Coverage { bills: proof_only([]), billed: Map(), billed_within: Map() }
  for at, bill in bills {
    invariant coverage.bills == bills[..at] and coverage.is_of(land)
    invariant is_billed_once(land, bills[..at])

    lot = land.find(bill.lot)
    lineage = land.lineage(lot)
    earlier =
      coverage.bill_on_any(lineage, bill.year) else coverage.billed_within.get((lot, bill.year))
    if earlier is some(other) { fail Problem.billed_twice(other, bill.id) }

    prove every other in bills[..at] {
      if other.year == bill.year {
        not land.contains(land.position(other.lot), Int(lot))
          and not land.contains(Int(lot), land.position(other.lot))
      }
    }

    prove every other in bills[..at] {
      every inner in 0..land.lots.size {
        not (taxes(bill, land, inner, bill.year) and taxes(other, land, inner, bill.year))
      }
    } by {
      are_nested(land, Int(lot), land.position(other.lot), inner)
    }

    coverage.add(bill, lot, lineage)
  }

  coverage
}

// Returns the names of the lots that make up the unbilled part of `lot`.
pub fn Coverage.unbilled(self, land: Land, lot: LotId, year: Int) -> List<Name> {
  proved require land.is_forest() and Int(lot) < land.lots.size and @is_of(land)
  claim are_unbilled(result, land, @bills, Int(lot), year)

  if @bill_on_any(land.lineage(lot), year) is not none {
    prove is_billed(land, @bills, Int(lot), year)
    proof billed_throughout(land, @bills, Int(lot), year)
    return []
  }

  prove not is_billed(land, @bills, Int(lot), year)
  var names = List<Name>()
  var waiting: List<LotId> = [lot]
  while waiting.pop() is some(part) {
    invariant every left in waiting {
      Int(left) < land.lots.size
        and land.contains(Int(lot), Int(left))
        and (@billed.has((left, year)) or not is_billed(land, @bills, Int(left), year))
    }

    invariant every name in names {
      0 <= land.position(name) < land.lots.size
        and land.contains(Int(lot), land.position(name))
        and is_untouched(land, @bills, land.position(name), year)
    }

    invariant every ground in 0..land.lots.size {
      if land.is_ground(ground)
          and land.contains(Int(lot), ground)
          and not is_billed(land, @bills, ground, year) {
        (any name in names { land.contains(land.position(name), ground) })
          or any left in waiting { land.contains(Int(left), ground) }
      }
    }

    if @billed.has((part, year)) {
      prove is_billed(land, @bills, Int(part), year)
      proof billed_throughout(land, @bills, Int(part), year)
      continue
    }

    if @billed_within.has((part, year)) and land.lots[part].subdivision is some(split) {
      prove every new in split.lots { land.contains(Int(lot), Int(new)) }
      prove every new in split.lots {
        @billed.has((new, year)) or not is_billed(land, @bills, Int(new), year)
      }

      prove every ground in 0..land.lots.size {
        if land.is_ground(ground) and land.contains(Int(part), ground) {
          any new in split.lots { land.contains(Int(new), ground) }
        }
      } by {
        in_one_part(land, Int(part), split.lots, ground)
      }

      waiting.append(split.lots.reversed())
    } else {
      prove every bill in @bills {
        if bill.year == year { not land.contains(Int(part), land.position(bill.lot)) }
      } by {
        if land.is_ground(Int(part)) {
          ground_has_no_parts(land, Int(part), land.position(bill.lot))
        }
      }

      names.push(land.lots[part].name)
    }
  }

  proof make_up_the_unbilled(names, land, @bills, Int(lot), year)
  names
}

fn Coverage.add(edit self, bill: Bill, lot: LotId, lineage: [LotId]) {
  claim @bills == old @bills + [bill]
  claim every other: LotId {
    every year: Int {
      @billed.has((other, year))
          == ((old @billed).has((other, year)) or (year == bill.year and other == lot))
        and @billed_within.has((other, year))
          == ((old @billed_within).has((other, year)) or (year == bill.year and lineage.has(other)))
    }
  }

  @billed[(lot, bill.year)] = bill.id
  for whole in lineage { @billed_within[(whole, bill.year)] = bill.id }
  @bills = proof_only(@bills + [bill])
}

fn Coverage.bill_on_any(self, lots: [LotId], year: Int) -> Name? {
  claim (result is not none) == any lot in lots { @billed.has((lot, year)) }

  for lot in lots {
    if @billed.get((lot, year)) is some(bill) { return bill }
  }

  none
}
