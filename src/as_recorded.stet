// What it means for the land to agree with the records. Only claims use these.
part of land

// Says whether the lots, their splits and their titles are just what the records say.
pub spec fn Land.is_from(self, records: Records) -> Bool {
  opaque
  records.parcels.size <= @lots.size
    and (every at in 0..@lots.size {
      @begins_right(at, records.parcels)
        and @has_sales(at, records.sales)
        and @has_split(at, records.splits)
    })
    and (every sale in records.sales { @position(sale.lot) >= 0 })
    and every split in records.splits { @position(split.lot) >= 0 }
}

// The first lots are the parcels. Each of the others has its parent's owners before its own.
spec fn Land.begins_right(self, at: Int, parcels: [Parcel]) -> Bool {
  0 <= at < @lots.size
    and if at < parcels.size {
      is_parcel(@lots[at], parcels[at])
    } else {
      @lots[at].origin is some(origin)
        and Int(origin.parent) < at
        and @lots[at].title.starts_with(@lots[origin.parent].title)
    }
}

spec fn is_parcel(lot: Lot, parcel: Parcel) -> Bool {
  lot.origin is none
    and lot.name == parcel.id
    and lot.tax_year_starts == parcel.tax_year_starts
    and lot.title.tenures[0].owner == parcel.owner
    and lot.title.tenures[0].sale is none
}

// Returns how many of a lot's tenures come before any sale of its own.
spec fn Land.inherited(self, at: Int) -> Int {
  if 0 <= at < @lots.size and @lots[at].origin is some(origin) and Int(origin.parent) < at {
    @lots[origin.parent].title.tenures.size
  } else {
    1
  }
}

spec fn sales_of(sales: [Sale], lot: Name) -> [Sale] { sales.filter(sale => sale.lot == lot) }

spec fn Land.has_sales(self, at: Int, sales: [Sale]) -> Bool {
  0 <= at < @lots.size
    and @lots[at].title.ends_with(@inherited(at), sales_of(sales, @lots[at].name))
}

spec fn Land.has_split(self, at: Int, splits: [Split]) -> Bool {
  0 <= at < @lots.size
    and (@lots[at].subdivision is not none) == (any split in splits { split.lot == @lots[at].name })
    and every split in splits {
      if split.lot == @lots[at].name { @is_split_by(at, split) }
    }
}

spec fn Land.is_split_by(self, at: Int, split: Split) -> Bool {
  0 <= at < @lots.size
    and @lots[at].subdivision is some(made)
    and made.date == split.date
    and made.lots.size == split.into.size
    and every nth, new in split.into {
      Int(made.lots[nth]) < @lots.size
        and @lots[made.lots[nth]].name == new.id
        and made.weights[nth] == new.weight.units
    }
}

// Says whether the lots before `next` are fully recorded, and the rest have only what they inherit.
spec fn Land.is_recorded_up_to(self, next: Int, records: Records) -> Bool {
  records.parcels.size <= @lots.size and every at, lot in @lots {
    @begins_right(at, records.parcels)
      and (if lot.origin is some(origin) { Int(origin.parent) < next })
      and if at < next {
        @has_sales(at, records.sales) and @has_split(at, records.splits)
      } else {
        lot.subdivision is none and lot.title.tenures.size == @inherited(at)
      }
  }
}
