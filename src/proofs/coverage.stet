// Lemmas about which ground a bill reaches.
part of coverage

// Says whether no bill for the year is for a lot, for land that includes it or for a part of it.
spec fn is_untouched(land: Land, bills: [Bill], lot: Int, year: Int) -> Bool {
  every bill in bills {
    if bill.year == year {
      not land.contains(land.position(bill.lot), lot)
        and not land.contains(lot, land.position(bill.lot))
    }
  }
}

proof fn billed_throughout(land: Land, bills: [Bill], lot: Int, year: Int) {
  require is_billed(land, bills, lot, year)
  claim every inner in 0..land.lots.size {
    if land.contains(lot, inner) { is_billed(land, bills, inner, year) }
  }

  if bills.first_where(bill => taxes(bill, land, lot, year)) is some(bill) {
    prove every inner in 0..land.lots.size {
      if land.contains(lot, inner) { taxes(bill, land, inner, year) }
    } by {
      within_both(land, land.position(bill.lot), lot, inner)
    }
  }
}

proof fn unbilled_throughout(
  land: Land,
  bills: [Bill],
  lot: Int,
  part: Int,
  inner: Int,
  year: Int,
) {
  require land.contains(lot, part) and is_untouched(land, bills, part, year)
  claim if land.contains(part, inner) {
    land.contains(lot, inner) and not is_billed(land, bills, inner, year)
  }

  // A bill that reached `inner` would overlap `part`, and so would include it or lie within it.
  if land.contains(part, inner) {
    within_both(land, lot, part, inner)
    prove every bill in bills { not taxes(bill, land, inner, year) } by {
      are_nested(land, part, land.position(bill.lot), inner)
    }
  }
}

proof fn make_up_the_unbilled(names: [Name], land: Land, bills: [Bill], lot: Int, year: Int) {
  require land.is_forest()
  require every name in names {
    0 <= land.position(name) < land.lots.size
      and land.contains(lot, land.position(name))
      and is_untouched(land, bills, land.position(name), year)
  }

  require every ground in 0..land.lots.size {
    if land.is_ground(ground)
        and land.contains(lot, ground)
        and not is_billed(land, bills, ground, year) {
      any name in names { land.contains(land.position(name), ground) }
    }
  }

  claim are_unbilled(names, land, bills, lot, year)

  prove every name in names {
    every inner in 0..land.lots.size {
      if land.contains(land.position(name), inner) {
        land.contains(lot, inner) and not is_billed(land, bills, inner, year)
      }
    }
  } by {
    unbilled_throughout(land, bills, lot, land.position(name), inner, year)
  }

  if names.size > 0 { has_ground(land, land.position(names[0])) }
}
