// The ways that records can contradict one another. Each is refused, since any guess would put
// someone's tax on someone else.
import ./records { Date, Name, Usd, max_stay }

pub type Kind = lot | sale | bill

pub type Problem =
  | seller_is_not_owner(sale: Name, seller: Name, owner: Name)
  | sold_to_self(sale: Name)
  | closing_day_claimed_twice(sale: Name)
  | possession_before_closing(sale: Name, possession: Date)
  | possession_too_late(sale: Name, possession: Date, closing: Date)
  | sold_during_stay(sale: Name, earlier: Name)
  | repeated_id(kind: Kind, id: Name)
  | unknown_lot(lot: Name)
  | split_twice(lot: Name)
  | split_before_it_exists(lot: Name)
  | sold_before_it_exists(sale: Name, lot: Name)
  | sold_after_split(sale: Name, lot: Name)
  | due_too_early(bill: Name, due: Date, year: Int)
  | holder_is_not_owner(bill: Name, holder: Name)
  | holder_lacks_possession(bill: Name, holder: Name)
  | payer_is_not_owner(bill: Name, payer: Name)
  | payments_differ(bill: Name, paid: Usd, amount: Usd)
  | payment_cannot_be_placed(bill: Name, payer: Name)
  | billed_twice(first: Name, second: Name)
  | estimated_twice(sale: Name, year: Int)
  | transfer_by_outsider(sale: Name, payer: Name)
  | transfer_before_closing(sale: Name, date: Date)
  | transfer_without_estimate(sale: Name, year: Int)
  | too_much_money

pub Problem is Shown {
  fn text(self) -> Text {
    match self {
      :seller_is_not_owner(sale, seller, owner) =>
        "sale {sale}: the seller is {seller}, but {owner} owns the lot then"
      :sold_to_self(sale) => "sale {sale}: the buyer is also the seller"
      :closing_day_claimed_twice(sale) => "sale {sale}: it gives the buyer the day of closing, which an earlier sale that day gave to its seller"
      :possession_before_closing(sale, possession) =>
        "sale {sale}: its possession is on {possession}, which is before its closing"
      :possession_too_late(sale, possession, closing) => "sale {sale}: its possession is on {possession}, which is more than {max_stay.with_commas()} days after its closing on {closing}"
      :sold_during_stay(sale, earlier) => "sale {sale}: it gives the buyer days of tax that sale {earlier} gives to a seller who stays on, so it needs a later possession"
      :repeated_id(kind, id) => "there's more than one {kind.name} {id}"
      :unknown_lot(lot) => "{lot} isn't a parcel, or a lot that was split from one"
      :split_twice(lot) => "lot {lot} is split more than once"
      :split_before_it_exists(lot) => "lot {lot} is split before the split that made it"
      :sold_before_it_exists(sale, lot) =>
        "sale {sale}: it closes before the split that made lot {lot}"
      :sold_after_split(sale, lot) =>
        "sale {sale}: it closes after lot {lot} was split, so it has to name a new lot"
      :due_too_early(bill, due, year) => "bill {bill}: it's for tax year {year}, so it can't be due on {due}, before the previous tax year began"
      :holder_is_not_owner(bill, holder) => "bill {bill}: {holder} has an exemption, but didn't own that land on any day of the tax year"
      :holder_lacks_possession(bill, holder) => "bill {bill}: {holder} has an exemption, but has no day of that year's tax on that land, as an earlier seller stayed on until possession"
      :payer_is_not_owner(bill, payer) =>
        "bill {bill}: {payer} made a payment, but isn't among that land's owners"
      :payments_differ(bill, paid, amount) =>
        "bill {bill}: its payments add up to {paid}, and not to {amount}"
      :payment_cannot_be_placed(bill, payer) => "bill {bill}: {payer} made a payment that could be for several lots, and guessing leaves one overpaid or underpaid, so name the lot of each of their payments"
      :billed_twice(first, second) =>
        "bills {first} and {second} tax the same land for the same year"
      :estimated_twice(sale, year) => "sale {sale}: it has more than one estimate for {year}"
      :transfer_by_outsider(sale, payer) =>
        "sale {sale}: it has a transfer by {payer}, who is neither its seller nor its buyer"
      :transfer_before_closing(sale, date) =>
        "sale {sale}: it has a transfer on {date}, which is before its closing"
      :transfer_without_estimate(sale, year) =>
        "sale {sale}: it has a transfer for {year}, but no estimate for that year"
      :too_much_money =>
        "the amounts add up to more than can be counted, about 46 quadrillion dollars"
    }
  }
}
