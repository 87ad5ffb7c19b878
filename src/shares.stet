// One lot's tax for one year, divided among its owners.
import ./days { Day, Span }
import ./money
import ./records { Exemption, Name, Usd }
import ./title { Title }

pub data Share {
  owner: Name,
  sale: Name?,  // The sale that made them the owner.
  days: Span,   // The days whose tax they bear, which start at possession if their sale has one.
  tax: Usd,     // The tax for those days, before exemptions.
  exemption: Usd = 0,
  paid: Usd = 0,  // What they paid the county toward this lot.
}

// Returns what the owner bears. It's negative if their exemption is more than their tax.
pub fn Share.amount(self) -> Usd { @tax - @exemption }

// The same in cents, for claims.
pub spec fn Share.cents(self) -> Int { @tax.units - @exemption.units }

// Says whether the owner has nothing to do with this bill: no days, and no payment.
pub fn Share.is_idle(self) -> Bool { @days.size() == 0 and @paid == 0 }

// There's a share for each tenure in the lot's title, in order, even those with no day in the year.
pub type LotTax {
  pub readonly lot: Name,
  pub readonly year: Span,
  pub readonly tax: Usd,  // The lot's part of the bill, before exemptions.
  pub readonly shares: List<Share>,
}
  // Each day of the year belongs to exactly one owner, and no other day to anyone.
  claim every day: Int {
    @shares.count(share => share.days.has(day)) == if @year.has(day) { 1 } else { 0 }
  }

  // Everyone pays for their days at the same daily rate, to within a cent.
  claim @shares.sum(share => share.tax.units) == @tax.units
  claim every share in @shares {
    share.tax >= 0 and is_within_a_cent(share.tax, share.days, @tax, @year)
  }

  // An owner with no day in the year has no exemption.
  claim every share in @shares { share.days.start < share.days.end or share.exemption == 0 }

// Says whether each owner has just the days of the year that the title gives them.
internal spec fn LotTax.follows(self, title: Title) -> Bool {
  opaque
  @shares.size == title.tenures.size and every at, share in @shares {
    share.owner == title.tenures[at].owner
      and share.sale == title.tenures[at].sale
      and every day: Int {
        share.days.has(day) == (@year.has(day) and title.bears_tax(at, day))
      }
  }
}

// Says whether two differ in nothing but their exemptions and payments.
pub spec fn LotTax.is_taxed_as(self, other: LotTax) -> Bool {
  @lot == other.lot
    and @year == other.year
    and @tax == other.tax
    and @shares.size == other.shares.size
    and every at, share in @shares {
      share.owner == other.shares[at].owner
        and share.sale == other.shares[at].sale
        and share.days == other.shares[at].days
        and share.tax == other.shares[at].tax
    }
}

pub spec fn LotTax.exempts_only(self, exemptions: [Exemption]) -> Bool {
  every share in @shares {
    share.exemption == 0
      or (share.exemption > 0 and any exemption in exemptions { exemption.holder == share.owner })
  }
}

// Says whether only the holder's exemptions have changed since `before`, and only by growing.
pub spec fn LotTax.exempts_more(self, before: LotTax, holder: Name) -> Bool {
  @shares.size == before.shares.size and every at, share in @shares {
    share.paid == before.shares[at].paid
      and (share.exemption == before.shares[at].exemption
        or (share.owner == holder and share.exemption > before.shares[at].exemption))
  }
}

// Returns what the shares add up to, in cents.
pub spec fn LotTax.total(self) -> Int {
  @shares.sum(share => share.tax.units - share.exemption.units)
}

// Returns the cents that the lot's owners paid the county.
pub spec fn LotTax.paid(self) -> Int { @shares.sum(share => share.paid.units) }

// Returns the cents that one person paid the county.
pub spec fn LotTax.paid_by(self, person: Name) -> Int {
  @shares.sum(share => if share.owner == person { share.paid.units } else { 0 })
}

// Returns the cents that exemptions take off one person's shares.
pub spec fn LotTax.relief(self, person: Name) -> Int {
  @shares.sum(share => if share.owner == person { share.exemption.units } else { 0 })
}

internal fn LotTax.divide(lot: Name, title: Title, year: Span, tax: Usd) -> LotTax {
  require tax >= 0 and year.start < year.end
  claim result.lot == lot and result.year == year and result.tax == tax and result.follows(title)
  claim result.total() == tax.units
  claim every share in result.shares { share.exemption == 0 and share.paid == 0 }

  var shares = List<Share>()
  spec var reached = year.start
  for at, tenure in title.tenures {
    invariant reached
      == if at < title.tenures.size { title.days_of_tax(at, year).start } else { year.end }
    invariant shares.sum(share => share.tax) == accrued(tax, year, reached)
    invariant every day: Int {
      shares.count(share => share.days.has(day)) == if year.start <= day < reached { 1 } else { 0 }
    }

    taxed_days = title.days_of_tax(at, year)
    for_days = accrued(tax, year, taxed_days.end) - accrued(tax, year, taxed_days.start)
    shares.push(Share { owner: tenure.owner, sale: tenure.sale, days: taxed_days, tax: for_days })
    spec reached = taxed_days.end
  }

  LotTax { lot, year, tax, shares }
}

// Returns the lot's part of the bill, after exemptions.
pub fn LotTax.amount(self) -> Usd {
  claim result.units == @total()

  @shares.sum(share => share.amount())
}

// Returns the tax for a person's days, or none if they have no day in the year.
pub fn LotTax.tax_of(self, person: Name) -> Usd? {
  own = @shares.filter(share => share.has_days_of_tax_for(person))
  if own.is_empty() { none } else { own.sum(share => share.tax) }
}

// Takes an exemption off its holder's shares. The holder has to have a day in the year.
internal fn LotTax.exempt(edit self, holder: Name, amount: Usd) {
  claim @total() == (old self).total() - amount.units and @paid() == (old self).paid()
  claim every person: Name {
    @relief(person) == (old self).relief(person) + if person == holder { amount.units } else { 0 }
  }

  // Nobody else's share changes, and nor does anyone's tax before exemptions.
  claim @is_taxed_as(old self)
  claim if amount >= 0 { @exempts_more(old self, holder) }
  claim every at, before in old @shares {
    @shares[at]
      == if before.owner == holder {
        Share { ..before, exemption: @shares[at].exemption }
      } else {
        before
      }
  }

  stakes: List<Usd?> =
    @shares.map(share => if share.has_days_of_tax_for(holder) { share.tax } else { none })
  parts = money.spread(amount, stakes)
  for at, part in parts {
    invariant every person: Name {
      @relief(person)
        == (old self).relief(person) + if person == holder { parts[..at].sum().units } else { 0 }
    }

    @shares[at].exemption += part
  }
}

internal fn LotTax.pay(edit self, tenure: Size, amount: Usd) {
  claim @paid() == (old self).paid() + amount.units and @total() == (old self).total()
  claim every person: Name { @relief(person) == (old self).relief(person) }
  claim @is_taxed_as(old self)
  claim every at, share in @shares {
    share.exemption == (old @shares)[at].exemption
      and (at == tenure or share.paid == (old @shares)[at].paid)
  }

  claim tenure < @shares.size
  claim every person: Name {
    @paid_by(person)
      == (old self).paid_by(person) + if @shares[tenure].owner == person { amount.units } else { 0 }
  }

  @shares[tenure].paid += amount
}

fn Share.has_days_of_tax_for(self, person: Name) -> Bool { @owner == person and @days.size() > 0 }

// Returns the tax for the days before `day`. Rounding this running total, and not each share, gives
// the figure that a closing agent gets by hand, whatever other sales the year has.
fn accrued(tax: Usd, year: Span, day: Day) -> Usd {
  require tax >= 0 and year.start < year.end and year.start <= day <= year.end

  tax.mul_div(day - year.start, year.size(), :half_up) else never
}

spec fn is_within_a_cent(part: Usd, taxed_days: Span, tax: Usd, year: Span) -> Bool {
  length = year.end - year.start
  -length < part.units * length - tax.units * (taxed_days.end - taxed_days.start) < length
}
