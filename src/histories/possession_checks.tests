// On drawn histories, a possession changes only what it should, and is refused just when it should
// be.
import ../answers { refusal }
import ../proration
import ../records { Bill, Date, Records, Sale, Usd }
import ./drawing {
  Pick, Story, accepted_world, possibly_refused_world, reopened_in_full, without_late_bills,
}
import ./model { cuts_a_stay_short, later }

test "possessions change nobody's payments to the county, and no refusal of one" (story: Story) {
  drawn = possibly_refused_world(story).records
  sales = drawn.sales.map(sale => Sale { ..sale, possession: none })
  for bill in drawn.bills {
    // Exemptions follow the days of tax, and so can change each lot's part.
    stayed = Records { ..drawn, bills: [Bill { ..bill, exemptions: [] }] }
    left = Records { ..stayed, sales }
    expect refusal(stayed) == refusal(left)
    if refusal(left) is none { expect county_payments(stayed) == county_payments(left) }
  }
}

fn county_payments(of: Records) -> List<List<Usd>> {
  proration.settle(of).divisions[0].lots.map(lot => lot.shares.map(share => share.paid))
}

type LongStay = Int where 0 <= it <= 1000

test "giving a sale a possession never stops it from waiting for a year" (
  story: Story,
  is_late: [Bool; 7],
  stay: LongStay,
) {
  drawn = reopened_in_full(without_late_bills(accepted_world(story).records, is_late))
  for at, sale in drawn.sales {
    // Changing a possession can clash with another sale or an exemption.
    without = waiting_years(drawn, at, none) else continue
    for possession in [sale.possession, later(sale.closing, stay)] {
      years = waiting_years(drawn, at, possession) else continue
      expect without.all(year => years.has(year))
    }
  }
}

// Returns the years that one sale waits for with this possession, or none if that's refused.
fn waiting_years(of: Records, at: Int, possession: Date?) -> List<Int>? {
  var changed = copy of
  changed.sales[at].possession = possession
  report = proration.settle(changed) catch _ { return none }
  report.settlements[at].waiting_years
}

// The days from closing to possession, which may be a few too few or too many.
type EnteredStay = Int where -2 <= it <= 1002

test "a possession is refused just when it's too early or late, or gives one day to two owners" (
  story: Story,
  pick: Pick,
  stay: EnteredStay?,
) {
  var world = possibly_refused_world(story)
  world.records.bills = []
  if world.records.sales.is_empty() { return }

  at = pick % world.records.sales.size
  closing = world.records.sales[at].closing
  world.records.sales[at].possession = stay.map(days => later(closing, days))
  sales = world.records.sales
  if stay is some(days) and days < 0 {
    expect proration.settle(world.records) fails :possession_before_closing(id, _)
      and id == sales[at].id
    return
  }

  if stay is some(days) and days > 1000 {
    expect refusal(world.records)
      == "sale {sales[at].id}: its possession is on {later(closing, days)}, which is more than 1,000 days after its closing on {closing}"
    return
  }

  clashing = sales.filter(sale => {
    chain = world.chain(world.plot(sale.lot))
    cuts_a_stay_short(sale, chain[..chain.find(sale) else panic("it's in its own chain")])
  })

  if clashing.is_empty() {
    expect refusal(world.records) is none
  } else {
    expect proration.settle(world.records) fails :sold_during_stay(id, _)
      and clashing.any(sale => sale.id == id)
  }
}
