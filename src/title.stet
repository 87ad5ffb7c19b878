// The chain of title: who holds a lot's deed on each day, and who bears its tax.
import ./days { Day, Span }
import ./problems { Problem }
import ./records { Date, Name, Party, Sale, max_stay }

// One owner's turn, which lasts until the next one starts. It has no days if they resold at once.
pub data Tenure {
  owner: Name,
  sale: Name?,      // The sale that it began with. The first owner has none.
  deed_from: Day,   // Their first day with the deed.
  taxed_from: Day,  // Their first day of tax, which is later if the seller stayed on.
}

pub type Title { pub readonly tenures: List<Tenure> }
  claim @tenures.size > 0 and @tenures[0].deed_from == before_any_bill
  claim @tenures[0].taxed_from == before_any_bill
  claim every i in 0..@tenures.size {
    every j in i..@tenures.size {
      @tenures[i].deed_from <= @tenures[j].deed_from
        and @tenures[i].taxed_from <= @tenures[j].taxed_from
    }
  }

  // Nobody bears tax before they have the deed, and no seller stays on beyond the limit.
  claim every tenure in @tenures { 0 <= tenure.taxed_from - tenure.deed_from <= max_stay }

const before_any_bill: Day = days.all_time.start

pub fn Title.new(owner: Name) -> Title {
  claim result.tenures.size == 1
    and result.tenures[0].owner == owner
    and result.tenures[0].sale is none

  Title {
    tenures: [
      Tenure { owner, sale: none, deed_from: before_any_bill, taxed_from: before_any_bill },
    ],
  }
}

// Says whether the owner at this position holds the deed on `day`.
pub spec fn Title.holds_deed(self, at: Int, day: Int) -> Bool {
  0 <= at < @tenures.size
    and @tenures[at].deed_from <= day
    and (at + 1 == @tenures.size or day < @tenures[at + 1].deed_from)
}

// Says whether the owner at this position bears the tax for `day`.
pub spec fn Title.bears_tax(self, at: Int, day: Int) -> Bool {
  0 <= at < @tenures.size
    and @tenures[at].taxed_from <= day
    and (at + 1 == @tenures.size or day < @tenures[at + 1].taxed_from)
}

// Says whether a person has the deed, even for less than a day, from before `end` until after
// `start`.
pub spec fn Title.is_deeded_to(self, person: Name, start: Int, end: Int) -> Bool {
  any at, tenure in @tenures {
    tenure.owner == person
      and tenure.deed_from < end
      and (at + 1 == @tenures.size or start < @tenures[at + 1].deed_from)
  }
}

// Says whether the lot passed to the owner at this position just as `sale` says.
pub spec fn Title.passes_by(self, at: Int, sale: Sale) -> Bool {
  1 <= at < @tenures.size
    and @tenures[at - 1].owner == sale.seller
    and @tenures[at].owner == sale.buyer
    and @tenures[at].sale == sale.id
    and @tenures[at].deed_from == sellers_last_day_with_deed(sale) + 1
    and @tenures[at].taxed_from == sellers_last_day_of_tax(sale) + 1
}

// Says whether the tenures from position `first` on are just those of these sales, in some order.
pub spec fn Title.ends_with(self, first: Int, sales: [Sale]) -> Bool {
  opaque
  @tenures.size == first + sales.size
    and (every at in first..@tenures.size {
      any sale in sales { @passes_by(at, sale) }
    })
    and every sale in sales {
      any at in first..@tenures.size { @passes_by(at, sale) }
    }
}

pub spec fn Title.starts_with(self, earlier: Title) -> Bool {
  earlier.tenures.size <= @tenures.size
    and every at, tenure in earlier.tenures { @tenures[at] == tenure }
}

// Returns the position of the owner who holds the deed on `day`.
pub fn Title.deed_holder_on(self, day: Day) -> Size {
  claim @holds_deed(result, day)

  @tenures.find_last_where(tenure => tenure.deed_from <= day)
    else panic("the first owner has the deed from before any day")
}

// Of the times that a person has the deed during `period`, returns the position of the latest that
// has begun by `day`, or else of the first.
pub fn Title.tenure_of(self, person: Name, period: Span, day: Day) -> Size? {
  require period.start < period.end
  claim if result is some(at) { at < @tenures.size and @tenures[at].owner == person }
  claim (result is not none) == @is_deeded_to(person, period.start, period.end)

  var found: Size? = none
  for at in @deed_holder_on(period.start)..@deed_holder_on(period.end - 1) + 1 {
    tenure = @tenures[at]
    if tenure.owner == person and (found is none or tenure.deed_from <= day) { found = at }
  }

  found
}

// Says whether a person holds the deed on some day of `year`.
pub fn Title.has_deed_in(self, person: Name, year: Span) -> Bool {
  for at, tenure in @tenures {
    end = @tenures.get(at + 1)?.deed_from else year.end
    if tenure.owner == person and max(tenure.deed_from, year.start) < min(end, year.end) {
      return true
    }
  }

  false
}

// Returns the days of `year` whose tax the owner at this position bears.
pub fn Title.days_of_tax(self, at: Size, year: Span) -> Span {
  require at < @tenures.size
  claim every day: Int { result.has(day) == (year.has(day) and @bears_tax(at, day)) }

  end = if @tenures.get(at + 1) is some(next) { next.taxed_from } else { year.end }
  Span {
    start: @tenures[at].taxed_from.clamp(year.start, year.end),
    end: end.clamp(year.start, year.end),
  }
}

// Adds a lot's sales, which may be listed in any order.
pub fn Title.record_sales(edit self, sales: [Sale]) {
  claim if succeeds {
    @starts_with(old self) and @ends_with((old @tenures).size, sales)
  }

  var waiting = sales.sorted_by(sale => sale.closing).reversed()
  spec first = @tenures.size
  spec var done = sales[..0]
  while waiting.last() is some(earliest) {
    invariant @starts_with(old self) and @tenures.size == first + done.size

    // Each sale that's done has its own tenure, in order.
    invariant every nth, sale in done { @passes_by(first + nth, sale) }

    // The rest are all still waiting.
    invariant done.size + waiting.size == sales.size
    invariant every sale: Sale { sales.has(sale) == (done.has(sale) or waiting.has(sale)) }

    // Dates can't order the sales of one day, so the one that the owner makes comes first.
    closing = earliest.closing
    same_day = waiting.partition_point(sale => sale.closing > closing)
    by_owner = waiting[same_day..].find_last_where(sale => sale.seller == @latest().owner)
    next = waiting.remove(if by_owner is some(at) { same_day + at } else { waiting.size - 1 })
    @record_sale(next)
    spec done = done + [next]
  }

  prove every at in first..@tenures.size {
    @passes_by(at, done[at - first]) and sales.has(done[at - first])
  }
}

fn Title.record_sale(edit self, sale: Sale) {
  claim if succeeds {
    @starts_with(old self)
      and @tenures.size == (old @tenures).size + 1
      and @passes_by(@tenures.size - 1, sale)
  }

  owner = @latest().owner
  if sale.seller != owner {
    fail Problem.seller_is_not_owner(sale.id, sale.seller, owner)
  }

  if sale.buyer == owner { fail Problem.sold_to_self(sale.id) }

  if sale.possession is some(possession) {
    if possession < sale.closing { fail Problem.possession_before_closing(sale.id, possession) }
    if possession.day_number() - sale.closing.day_number() > max_stay {
      fail Problem.possession_too_late(sale.id, possession, sale.closing)
    }
  }

  deed_from = buyers_first_day_with_deed(sale)
  if deed_from < @latest().deed_from { fail Problem.closing_day_claimed_twice(sale.id) }

  taxed_from = buyers_first_day_of_tax(sale)
  if taxed_from < @latest().taxed_from {
    earlier = @latest().sale else panic("the first owner is taxed from before any day")
    fail Problem.sold_during_stay(sale.id, earlier)
  }

  @tenures.push(Tenure { owner: sale.buyer, sale: sale.id, deed_from, taxed_from })
}

fn Title.latest(self) -> read Tenure { @tenures[@tenures.size - 1] }

// Returns the last day whose tax the seller bears.
pub spec fn sellers_last_day_of_tax(sale: Sale) -> Int {
  (sale.possession else sale.closing).day_number() - if sale.closing_day is :seller { 0 } else { 1 }
}

// Returns the last day that the seller holds the deed, which no possession changes.
pub spec fn sellers_last_day_with_deed(sale: Sale) -> Int {
  sellers_last_day_of_tax(Sale { ..sale, possession: none })
}

pub fn buyers_first_day_of_tax(sale: Sale) -> Day {
  claim result == sellers_last_day_of_tax(sale) + 1

  first_day_from(sale.possession else sale.closing, sale.closing_day)
}

pub fn buyers_first_day_with_deed(sale: Sale) -> Day {
  claim result == sellers_last_day_with_deed(sale) + 1

  first_day_from(sale.closing, sale.closing_day)
}

// Returns a buyer's first day with what passes to them on `date`.
fn first_day_from(date: Date, whose_day: Party) -> Day {
  match whose_day {
    :buyer => date.day_number()
    :seller => date.day_number() + 1
  }
}
