// The message for every Problem, in the order that they're declared.
import ./helpers { date }

fn message(problem: Problem) -> Text { "{problem}" }

test message {
  :seller_is_not_owner("S", "Ann", "Bo")              => "sale S: the seller is Ann, but Bo owns the lot then"
  :sold_to_self("S")                                  => "sale S: the buyer is also the seller"
  :closing_day_claimed_twice("S")                     => "sale S: it gives the buyer the day of closing, which an earlier sale that day gave to its seller"
  :possession_before_closing("S", date("2025-02-13")) => "sale S: its possession is on 2025-02-13, which is before its closing"
  :possession_too_late("S", date("2052-04-01"), date("2025-02-14")) => "sale S: its possession is on 2052-04-01, which is more than 1,000 days after its closing on 2025-02-14"
  :sold_during_stay("S", "R")                         => "sale S: it gives the buyer days of tax that sale R gives to a seller who stays on, so it needs a later possession"
  :repeated_id(:bill, "T")                            => "there's more than one bill T"
  :unknown_lot("elm")                                 => "elm isn't a parcel, or a lot that was split from one"
  :split_twice("elm")                                 => "lot elm is split more than once"
  :split_before_it_exists("elm")                      => "lot elm is split before the split that made it"
  :sold_before_it_exists("S", "elm")                  => "sale S: it closes before the split that made lot elm"
  :sold_after_split("S", "elm")                       => "sale S: it closes after lot elm was split, so it has to name a new lot"
  :due_too_early("T", date("2016-08-01"), 2025)       => "bill T: it's for tax year 2025, so it can't be due on 2016-08-01, before the previous tax year began"
  :holder_is_not_owner("T", "Ann")                    => "bill T: Ann has an exemption, but didn't own that land on any day of the tax year"
  :holder_lacks_possession("T", "Bo")                 => "bill T: Bo has an exemption, but has no day of that year's tax on that land, as an earlier seller stayed on until possession"
  :payer_is_not_owner("T", "Ann")                     => "bill T: Ann made a payment, but isn't among that land's owners"
  :payments_differ("T", 399.99, 400)                  => "bill T: its payments add up to 399.99, and not to 400.00"
  :payment_cannot_be_placed("T", "Ann")               => "bill T: Ann made a payment that could be for several lots, and guessing leaves one overpaid or underpaid, so name the lot of each of their payments"
  :billed_twice("T", "U")                             => "bills T and U tax the same land for the same year"
  :estimated_twice("S", 2025)                         => "sale S: it has more than one estimate for 2025"
  :transfer_by_outsider("S", "Cy")                    => "sale S: it has a transfer by Cy, who is neither its seller nor its buyer"
  :transfer_before_closing("S", date("2025-02-13"))   => "sale S: it has a transfer on 2025-02-13, which is before its closing"
  :transfer_without_estimate("S", 2026)               => "sale S: it has a transfer for 2026, but no estimate for that year"
  :too_much_money                                     => "the amounts add up to more than can be counted, about 46 quadrillion dollars"
}
