// Lemmas about how lots lie within one another.
part of land

// Whatever came from a lot that was split lies in just one of that split's lots.
pub proof fn in_one_part(land: Land, whole: Int, parts: [LotId], inner: Int) {
  require land.is_forest() and 0 <= whole < land.lots.size and 0 <= inner < land.lots.size
  require land.lots[whole].subdivision is some(split) and split.lots == parts
  decreases inner
  claim parts.count(part => land.contains(Int(part), inner))
    == if inner != whole and land.contains(whole, inner) { 1 } else { 0 }

  if land.lots[inner].origin is some(origin) {
    if Int(origin.parent) == whole {
      prove every nth, part in parts {
        land.contains(Int(part), inner) == (nth == inner - Int(parts[0]))
      }
    } else {
      in_one_part(land, whole, parts, Int(origin.parent))
    }
  }
}

pub proof fn within_both(land: Land, outer: Int, middle: Int, inner: Int) {
  require land.contains(middle, inner)
  decreases max(inner, 0)
  claim if outer <= middle { land.contains(outer, inner) == land.contains(outer, middle) }

  if inner != middle and land.lots[inner].origin is some(origin) {
    within_both(land, outer, middle, Int(origin.parent))
  }
}

// Two lots only overlap if one lies within the other.
pub proof fn are_nested(land: Land, a: Int, b: Int, inner: Int) {
  claim if land.contains(a, inner) and land.contains(b, inner) {
    land.contains(a, b) or land.contains(b, a)
  }

  // Both are on the one line of parents that leads up from `inner`.
  if land.contains(a, inner) and land.contains(b, inner) {
    within_both(land, b, a, inner)
    within_both(land, a, b, inner)
  }
}

pub proof fn ground_has_no_parts(land: Land, ground: Int, inner: Int) {
  require land.is_forest() and land.is_ground(ground)
  decreases max(inner, 0)
  claim land.contains(ground, inner) == (inner == ground)

  if 0 <= inner < land.lots.size and land.lots[inner].origin is some(origin) {
    ground_has_no_parts(land, ground, Int(origin.parent))
  }
}

pub proof fn has_ground(land: Land, lot: Int) {
  require land.is_forest() and 0 <= lot < land.lots.size
  decreases land.lots.size - lot
  claim any ground in 0..land.lots.size { land.is_ground(ground) and land.contains(lot, ground) }

  if land.lots[lot].subdivision is some(split) {
    first = Int(split.lots[0])
    has_ground(land, first)
    prove every ground in 0..land.lots.size {
      if land.contains(first, ground) { land.contains(lot, ground) }
    }
  }
}

pub proof fn has_first_owner(land: Land, records: Records, whole: Int, part: Int) {
  require land.is_from(records)
    and 0 <= whole
    and part < land.lots.size
    and land.contains(whole, part)
  decreases max(part, 0)
  claim land.lots[part].title.tenures[0].owner == land.lots[whole].title.tenures[0].owner

  if part != whole and land.lots[part].origin is some(origin) {
    has_first_owner(land, records, whole, Int(origin.parent))
  }
}

// Each owner but the first, even an inherited one, came by one of the records' sales.
pub proof fn is_chain_of_sales(land: Land, records: Records, lot: Int) {
  require land.is_from(records) and 0 <= lot < land.lots.size
  decreases lot
  claim land.lots[lot].title.tenures[0].sale is none
  claim every at in 1..land.lots[lot].title.tenures.size {
    any sale in records.sales { land.lots[lot].title.passes_by(at, sale) }
  }

  prove land.begins_right(lot, records.parcels) and land.has_sales(lot, records.sales)

  if land.lots[lot].origin is some(origin) { is_chain_of_sales(land, records, Int(origin.parent)) }
}

// Each of the records' sales is in its own lot's title.
pub proof fn is_in_title(land: Land, records: Records, sale: Sale) {
  require land.is_from(records) and records.sales.has(sale)
  claim land.lots.get(land.position(sale.lot)) is some(lot)
    and any at in 1..lot.title.tenures.size { lot.title.passes_by(at, sale) }
}
