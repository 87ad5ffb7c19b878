// The ways that records can contradict one another. Each is refused, since any guess would put
// someone's tax on someone else.
import ./records { Name }

pub type Problem =
  | seller_is_not_owner(sale: Name, seller: Name, owner: Name)
  | sold_to_self(sale: Name)
  | closing_day_claimed_twice(sale: Name)

pub Problem is Shown {
  fn text(self) -> Text {
    match self {
      :seller_is_not_owner(sale, seller, owner) =>
        "sale {sale}: the seller is {seller}, but {owner} owns the lot then"
      :sold_to_self(sale) => "sale {sale}: the buyer is also the seller"
      :closing_day_claimed_twice(sale) => "sale {sale}: it gives the buyer the day of closing, which an earlier sale that day gave to its seller"
    }
  }
}
