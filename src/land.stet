// Parcels, the lots that they're split into, and the title to each.
import time
import ./days { Day }
import ./problems { Problem }
import ./records { Date, Name, Records, Sale, Split, Usd }
import ./title { Title }

pub type LotId = index of Land.lots

// A whole parcel is a lot too.
pub data Lot {
  name: Name,
  tax_year_starts: time.Month,
  title: Title,  // It includes the owners of the land before the lot was split off.
  origin: Origin? = none,
  subdivision: Subdivision? = none,
}

pub data Origin { parent: LotId, date: Date }

pub data Subdivision { date: Date, lots: List<LotId>, weights: List<Int> }
  where lots.size == weights.size

// The part of a bill that falls on one lot.
pub data Portion { lot: LotId, tax: Usd }

pub type Land { pub readonly lots: List<Lot>, by_name: Map<Name, LotId> }

pub fn Land.new(records: Records) -> Land {
  var land = Land { lots: [], by_name: Map() }
  for parcel in records.parcels {
    _ = land.add(Lot {
      name: parcel.id,
      tax_year_starts: parcel.tax_year_starts,
      title: Title.new(parcel.owner),
    })
  }

  // New lots join the end of the list, so each is reached once its parent's title is complete.
  sales = records.sales.group_by(sale => sale.lot)
  splits = records.splits.group_by(split => split.lot)
  var next = 0
  while next < land.lots.size {
    id = LotId.at(land.lots, next)
    name = land.lots[id].name
    if splits.get(name) is some(of_lot) {
      [split] = of_lot else fail Problem.split_twice(name)
      land.record_sales(id, sales.get(name) else [], split.date)
      land.record_split(id, split)
    } else {
      land.record_sales(id, sales.get(name) else [], none)
    }

    next += 1
  }

  for name in splits.keys() + sales.keys() { _ = land.find(name) }
  land
}

pub fn Land.find(self, name: Name) -> LotId {
  @by_name.get(name) else fail Problem.unknown_lot(name)
}

// Returns a lot, and then each lot that it came from, back to the parcel.
pub fn Land.lineage(self, lot: LotId) -> List<LotId> {
  var lineage: List<LotId> = [lot]
  while @lots[lineage[lineage.size - 1]].origin is some(origin) { lineage.push(origin.parent) }
  lineage
}

pub fn Land.title(self, lot: Name) -> read Title { @lots[@find(lot)].title }

// The lots that an exemption or a payment may be for.
pub type Scope = any_lot | only(Set<Name>)

pub fn Scope.has(self, lot: Name) -> Bool {
  match self {
    :any_lot => true
    :only(names) => names.has(lot)
  }
}

// Returns the lots that share ground with the named one, or every lot if none is named.
pub fn Land.scope(self, named: Name?) -> Scope {
  lot = @find(named else return :any_lot)
  var names = Set.of(@lineage(lot).map(whole => @lots[whole].name))
  var waiting: List<LotId> = [lot]
  while waiting.pop() is some(part) {
    _ = names.add(@lots[part].name)
    if @lots[part].subdivision is some(split) { waiting.extend(split.lots) }
  }

  :only(names)
}

// Divides the tax on `whole` among the lots that it has become by the end of `as_of`.
pub fn Land.apportion(self, whole: LotId, tax: Usd, as_of: Day) -> List<Portion> {
  claim result.sum(portion => portion.tax) == tax

  var portions = List<Portion>()
  var waiting: List<Portion> = [Portion { lot: whole, tax }]
  while waiting.pop() is some(portion) {
    invariant portions.sum(done => done.tax) + waiting.sum(left => left.tax) == tax

    if @lots[portion.lot].subdivision is some(split) and split.date.day_number() <= as_of {
      waiting.append(split.divide(portion.tax).reversed())
    } else {
      portions.push(portion)
    }
  }

  portions
}

fn Subdivision.divide(self, tax: Usd) -> List<Portion> {
  claim result.sum(portion => portion.tax) == tax

  taxes = tax.split_by_weights(@weights) else panic("a split has a lot, and weights are positive")
  List.filled_by(taxes.size, at => Portion { lot: @lots[at], tax: taxes[at] })
}

fn Land.add(edit self, take lot: Lot) -> LotId {
  if @by_name.has(lot.name) { fail Problem.repeated_id(:lot, lot.name) }

  name = lot.name
  @lots.push(lot)
  id = LotId.at(@lots, @lots.size - 1)
  @by_name[name] = id
  id
}

fn Land.record_sales(edit self, id: LotId, sales: [Sale], split_on: Date?) {
  edit lot = @lots[id]
  for sale in sales {
    if lot.is_made_after(sale.closing) { fail Problem.sold_before_it_exists(sale.id, lot.name) }
    if split_on is some(date) and sale.closing > date {
      fail Problem.sold_after_split(sale.id, lot.name)
    }
  }

  lot.title.record_sales(sales)
}

fn Land.record_split(edit self, id: LotId, split: Split) {
  parent = @lots[id]
  if parent.is_made_after(split.date) { fail Problem.split_before_it_exists(parent.name) }

  origin = Origin { parent: id, date: split.date }
  lots = split.into.map(new => @add(Lot { ..parent, name: new.id, origin }))
  weights = split.into.map(new => new.weight.units)
  @lots[id].subdivision = Subdivision { date: split.date, lots, weights }
}

fn Lot.is_made_after(self, date: Date) -> Bool { @origin is some(origin) and origin.date > date }
