// Parcels, the lots that they're split into, and the title to each.
part as_recorded, proofs/land

import time
import ./days { Day }
import ./problems { Problem }
import ./records { Date, Name, Parcel, Records, Sale, Split, Usd }
import ./title { Title }

pub type LotId = index of Land.lots

// A whole parcel is a lot too.
pub data Lot {
  name: Name,
  tax_year_starts: time.Month,
  title: Title,  // It includes the owners of the land before the lot was split off.
  origin: Origin? = none,
  subdivision: Subdivision? = none,
}

pub data Origin { parent: LotId, date: Date }

pub data Subdivision { date: Date, lots: List<LotId>, weights: List<Int> }
  where lots.size == weights.size

// The part of a bill that falls on one lot.
pub data Portion { lot: LotId, tax: Usd }

pub type Land { pub readonly lots: List<Lot>, by_name: Map<Name, LotId> }
  // Each lot is found by its name, so no two have the same one.
  claim every at, lot in @lots { @by_name.get(lot.name) is some(id) and Int(id) == at }
  claim every name: Name {
    if @by_name.get(name) is some(id) { Int(id) < @lots.size and @lots[id].name == name }
  }

// Says that a split's lots are just those that name it as their origin. They come after their
// parent, next to one another, and have its tax year. It isn't so while a split is half recorded.
pub spec fn Land.is_forest(self) -> Bool {
  (every at, lot in @lots {
    if lot.origin is some(origin) {
      Int(origin.parent) < at
        and lot.tax_year_starts == @lots[origin.parent].tax_year_starts
        and @lots[origin.parent].subdivision is some(split)
        and split.lots.size > 0
        and Int(split.lots[0]) <= at < Int(split.lots[0]) + split.lots.size
    }
  })
    and every at, lot in @lots {
      if lot.subdivision is some(split) {
        split.lots.size > 0 and every nth, part in split.lots {
          Int(part) == Int(split.lots[0]) + nth
            and Int(part) < @lots.size
            and @lots[part].origin is some(origin)
            and Int(origin.parent) == at
        }
      }
    }
}

// Returns the position of the named lot, or -1 if there's none.
pub spec fn Land.position(self, name: Name) -> Int {
  if @by_name.get(name) is some(id) { Int(id) } else { -1 }
}

// Says whether `part` is `whole`, or came from it by any number of splits.
pub spec fn Land.contains(self, whole: Int, part: Int) -> Bool {
  decreases max(part, 0)
  claim if result { whole <= part }

  if part == whole { return true }
  0 <= part < @lots.size
    and @lots[part].origin is some(origin)
    and Int(origin.parent) < part
    and @contains(whole, Int(origin.parent))
}

// Says whether a lot is never split. Such lots don't overlap, and together they're all of the land.
pub spec fn Land.is_ground(self, at: Int) -> Bool {
  0 <= at < @lots.size and @lots[at].subdivision is none
}

// Says whether a lot is one of those that `whole` has become by the end of `day`.
pub spec fn Land.is_piece(self, at: Int, whole: Int, day: Int) -> Bool {
  @is_made(at, whole, day)
    and not (@lots[at].subdivision is some(split) and split.date.day_number() <= day)
}

spec fn Land.is_made(self, at: Int, whole: Int, day: Int) -> Bool {
  0 <= at < @lots.size
    and @contains(whole, at)
    and (at == whole
      or (@lots[at].origin is some(origin)
        and Int(origin.parent) < at
        and @lots[origin.parent].subdivision is some(split)
        and split.date.day_number() <= day))
}

// Says whether `part` is a lot's part of the tax on `whole`, by the weights of each split on the
// way.
pub spec fn Land.is_fair_part(self, part: Usd, at: Int, whole: Int, tax: Usd) -> Bool {
  decreases max(at, 0)

  if at == whole { return part == tax }
  0 <= at < @lots.size
    and @lots[at].origin is some(origin)
    and Int(origin.parent) < at
    and @lots[origin.parent].subdivision is some(split)
    and split.lots.size > 0
    and any parents_part: Usd {
      split.gives(part, at - Int(split.lots[0]), parents_part)
        and @is_fair_part(parents_part, Int(origin.parent), whole, tax)
    }
}

// Says whether `part` is the nth new lot's part of `tax` by weight, to within a cent.
spec fn Subdivision.gives(self, part: Usd, nth: Int, tax: Usd) -> Bool {
  opaque
  total = @weights.sum()
  0 <= nth < @weights.size and -total < part.units * total - tax.units * @weights[nth] < total
}

pub fn Land.new(records: Records) -> Land {
  claim if succeeds { result.is_forest() and result.is_from(records) }

  var land = Land { lots: [], by_name: Map() }
  for at, parcel in records.parcels {
    invariant land.lots.size == at
    invariant every nth, lot in land.lots {
      is_parcel(lot, records.parcels[nth])
        and lot.subdivision is none
        and lot.title.tenures.size == 1
    }

    _ = land.add(Lot {
      name: parcel.id,
      tax_year_starts: parcel.tax_year_starts,
      title: Title.new(parcel.owner),
    })
  }

  // New lots join the end of the list, so each is reached once its parent's title is complete.
  sales = records.sales.group_by(sale => sale.lot)
  splits = records.splits.group_by(split => split.lot)
  var next = 0
  while next < land.lots.size {
    invariant land.is_forest()
    invariant land.is_recorded_up_to(next, records)

    id = LotId.at(land.lots, next)
    name = land.lots[id].name
    land.record(id, sales.get(name) else [], splits.get(name) else [], proof_only(records))
    next += 1
  }

  for split in records.splits { _ = land.find(split.lot) }
  for sale in records.sales { _ = land.find(sale.lot) }
  land
}

pub fn Land.find(self, name: Name) -> LotId {
  claim fails == (@position(name) < 0)
  claim if succeeds { Int(result) == @position(name) and Int(result) < @lots.size }

  @by_name.get(name) else fail Problem.unknown_lot(name)
}

// Returns a lot, and then each lot that it came from, back to the parcel.
pub fn Land.lineage(self, lot: LotId) -> List<LotId> {
  proved require @is_forest() and Int(lot) < @lots.size
  claim every whole: LotId { result.has(whole) == @contains(Int(whole), Int(lot)) }

  var lineage: List<LotId> = [lot]
  while @lots[lineage[lineage.size - 1]].origin is some(origin) {
    invariant every whole: LotId {
      @contains(Int(whole), Int(lot))
        == (lineage.has(whole) or @contains(Int(whole), Int(lineage[lineage.size - 1])))
    }

    lineage.push(origin.parent)
  }

  lineage
}

pub fn Land.title(self, lot: Name) -> read Title { @lots[@find(lot)].title }

// The lots that an exemption or a payment may be for.
pub type Scope = any_lot | only(Set<Name>)

pub fn Scope.has(self, lot: Name) -> Bool {
  match self {
    :any_lot => true
    :only(names) => names.has(lot)
  }
}

// Says whether a lot shares ground with the named one, or none is named.
pub spec fn Land.is_meant(self, named: Name?, at: Int) -> Bool {
  name = named else return true
  @contains(@position(name), at) or @contains(at, @position(name))
}

// Returns the lots that share ground with the named one, or every lot if none is named.
pub fn Land.scope(self, named: Name?) -> Scope {
  proved require @is_forest()
  claim if succeeds {
    every at, other in @lots { result.has(other.name) == @is_meant(named, at) }
  }

  lot = @find(named else return :any_lot)
  var names = Set.of(@lineage(lot).map(whole => @lots[whole].name))
  var waiting: List<LotId> = [lot]
  while waiting.pop() is some(part) {
    invariant every left in waiting { Int(left) < @lots.size }
    invariant every at, other in @lots {
      @is_meant(named, at)
        == (names.has(other.name) or waiting.count(left => @contains(Int(left), at)) > 0)
    }

    _ = names.add(@lots[part].name)
    if @lots[part].subdivision is some(split) {
      prove every at in 0..@lots.size {
        split.lots.count(left => @contains(Int(left), at))
          == if at != Int(part) and @contains(Int(part), at) { 1 } else { 0 }
      } by {
        in_one_part(self, Int(part), split.lots, at)
      }

      waiting.extend(split.lots)
    } else {
      prove every at in 0..@lots.size { @contains(Int(part), at) == (at == Int(part)) } by {
        ground_has_no_parts(self, Int(part), at)
      }
    }
  }

  :only(names)
}

// Divides the tax on `whole` among the lots that it has become by the end of `as_of`.
pub fn Land.apportion(self, whole: LotId, tax: Usd, as_of: Day) -> List<Portion> {
  proved require @is_forest() and Int(whole) < @lots.size
  claim result.sum(portion => portion.tax) == tax
  claim every portion in result { @is_piece(Int(portion.lot), Int(whole), as_of) }

  // Each lot's part goes by the weights.
  claim every portion in result {
    @is_fair_part(portion.tax, Int(portion.lot), Int(whole), tax)
  }

  // All of the ground is there, and none of it twice.
  claim every ground in 0..@lots.size {
    if @is_ground(ground) {
      @times_in(result, ground) == if @contains(Int(whole), ground) { 1 } else { 0 }
    }
  }

  var portions = List<Portion>()
  var waiting: List<Portion> = [Portion { lot: whole, tax }]
  while waiting.pop() is some(portion) {
    invariant portions.sum(done => done.tax) + waiting.sum(left => left.tax) == tax
    invariant every done in portions { @is_piece(Int(done.lot), Int(whole), as_of) }
    invariant every left in waiting { @is_made(Int(left.lot), Int(whole), as_of) }
    invariant every done in portions { @is_fair_part(done.tax, Int(done.lot), Int(whole), tax) }
    invariant every left in waiting { @is_fair_part(left.tax, Int(left.lot), Int(whole), tax) }
    invariant every ground in 0..@lots.size {
      if @is_ground(ground) {
        @times_in(portions, ground) + @times_in(waiting, ground)
          == if @contains(Int(whole), ground) { 1 } else { 0 }
      }
    }

    if @lots[portion.lot].subdivision is some(split) and split.date.day_number() <= as_of {
      parts = split.divide(portion.tax)
      prove every ground in 0..@lots.size {
        if @is_ground(ground) {
          @times_in(parts, ground) == if @contains(Int(portion.lot), ground) { 1 } else { 0 }
        }
      } by {
        in_one_part(self, Int(portion.lot), split.lots, ground)
      }

      prove every nth, part in parts {
        part.lot == split.lots[nth] and @is_fair_part(part.tax, Int(part.lot), Int(whole), tax)
      }

      waiting.append(parts.reversed())
    } else {
      portions.push(portion)
    }
  }

  portions
}

pub spec fn Land.times_in(self, portions: [Portion], ground: Int) -> Int {
  portions.count(portion => @contains(Int(portion.lot), ground))
}

fn Subdivision.divide(self, tax: Usd) -> List<Portion> {
  claim result.map(portion => portion.lot) == @lots
  claim result.sum(portion => portion.tax) == tax
  claim every nth, portion in result { @gives(portion.tax, nth, tax) }

  taxes = tax.split_by_weights(@weights) else panic("a split has a lot, and weights are positive")
  List.filled_by(taxes.size, at => Portion { lot: @lots[at], tax: taxes[at] })
}

fn Land.add(edit self, take lot: Lot) -> LotId {
  claim if succeeds {
    @lots == old @lots + [old lot] and Int(result) == (old @lots).size
  }

  if @by_name.has(lot.name) { fail Problem.repeated_id(:lot, lot.name) }

  name = lot.name
  @lots.push(lot)
  id = LotId.at(@lots, @lots.size - 1)
  @by_name[name] = id
  id
}

// Records one lot's sales and its split, of which it may have only one.
fn Land.record(edit self, id: LotId, sales: [Sale], splits: [Split], records: ProofOnly<Records>) {
  proved require @is_forest() and Int(id) < @lots.size and @is_recorded_up_to(Int(id), records)
  proved require sales == sales_of(records.sales, @lots[id].name)
  proved require splits == records.splits.filter(split => split.lot == @lots[id].name)
  claim if succeeds { @is_forest() and @is_recorded_up_to(Int(id) + 1, records) }

  if splits.size > 1 { fail Problem.split_twice(@lots[id].name) }

  @record_sales(id, sales, splits.first()?.date)
  if splits.first() is some(split) { @record_split(id, split) }

  // The earlier lots keep their splits, and this one now has its own.
  prove every at in 0..Int(id) { @has_split(at, records.splits) }
  prove @has_split(Int(id), records.splits)
}

fn Land.record_sales(edit self, id: LotId, sales: [Sale], split_on: Date?) {
  proved require @is_forest() and Int(id) < @lots.size
  claim @is_forest()
  claim @lots == (old @lots).with_item_at(Int(id), Lot {
    ..(old @lots)[Int(id)],
    title: @lots[Int(id)].title,
  })

  claim if succeeds {
    @lots[id].title.starts_with((old @lots)[Int(id)].title)
      and @lots[id].title.ends_with((old @lots)[Int(id)].title.tenures.size, sales)
  }

  edit lot = @lots[id]
  for sale in sales {
    if lot.is_made_after(sale.closing) { fail Problem.sold_before_it_exists(sale.id, lot.name) }
    if split_on is some(date) and sale.closing > date {
      fail Problem.sold_after_split(sale.id, lot.name)
    }
  }

  lot.title.record_sales(sales)
}

fn Land.record_split(edit self, id: LotId, split: Split) {
  proved require @is_forest()
  proved require Int(id) < @lots.size and @lots[Int(id)].subdivision is none
  claim if succeeds { @is_forest() }
  claim if succeeds { @lots.size == (old @lots).size + split.into.size }
  claim if succeeds {
    every at, before in old @lots {
      @lots[at]
        == if at == Int(id) { Lot { ..before, subdivision: @lots[at].subdivision } } else { before }
    }
  }

  claim if succeeds {
    every at in (old @lots).size..@lots.size {
      @lots[at].subdivision is none
        and @lots[at].title == @lots[id].title
        and @lots[at].origin is some(origin)
        and origin.parent == id
    }
  }

  claim if succeeds { @is_split_by(Int(id), split) }

  parent = @lots[id]
  if parent.is_made_after(split.date) { fail Problem.split_before_it_exists(parent.name) }

  origin = Origin { parent: id, date: split.date }
  var lots = List<LotId>()
  for nth, new in split.into {
    invariant lots.size == nth and @lots.size == (old @lots).size + nth
    invariant every done, part in lots { Int(part) == (old @lots).size + done }
    invariant every at in (old @lots).size..@lots.size {
      @lots[at] == Lot { ..parent, name: split.into[at - (old @lots).size].id, origin }
    }

    lots.push(@add(Lot { ..parent, name: new.id, origin }))
  }

  weights = split.into.map(new => new.weight.units)
  @lots[id].subdivision = Subdivision { date: split.date, lots, weights }
}

fn Lot.is_made_after(self, date: Date) -> Bool { @origin is some(origin) and origin.date > date }
