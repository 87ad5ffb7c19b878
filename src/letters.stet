// The letter for a sale, in plain text: who owes whom or why the estimate stands, and the figures.
import time
import unicode
import unicode/wrapping
import ./accounts { Account, BillTotals, BilledLot, Line }
import ./records { Sale, Transfer, Usd }
import ./settlements { Settlement }
import ./wording { dollars }

// Lists a letter's parts, in order. Each is none where it doesn't apply.
pub fn write(settlement: Settlement) -> Text {
  sale = settlement.sale
  var page = Page {}
  page.add(heading(sale))
  page.add(greeting(sale))
  page.add(verdict(settlement))
  page.add_wrapped(return_notice(settlement))
  page.add_wrapped(sale_reason(settlement))
  for account in settlement.accounts { page.add_wrapped(year_reason(sale, account)) }

  for account in settlement.accounts {
    for bill in account.bills() { page.add_wrapped(exemptions_caution(bill)) }
  }

  page.add(transfer_table(settlement))
  page.add(balance_table(settlement))
  page.add_wrapped(replacement_notice(sale))
  page.add_wrapped(key_to_shares(settlement))
  page.add_wrapped(negative_share_note(settlement))

  for account in settlement.accounts {
    page.add(year_heading(account))
    for billed in account.lots() { page.add(lot_table(billed)) }
    page.add_wrapped(unbilled_notice(account))
    page.add_wrapped(before_split_note(account))
    page.add(difference_table(account))
  }

  page.text()
}

// A letter is about the balance if its sale is yearly or has transfers. It then shows how that's
// reached, and words its verdict, its reason and its notice on replacing earlier letters to suit.
type Subject = estimate | balance

fn subject_of(sale: Sale) -> Subject {
  if sale.clause.is_yearly() or not sale.transfers.is_empty() { :balance } else { :estimate }
}

fn heading(sale: Sale) -> Text {
  closed =
    "Property tax after closing: sale {sale.id}\nLot {sale.lot}, closed {long_date(sale.closing)}"
  possession = sale.possession else return closed
  "{closed}, possession {long_date(possession)}"
}

fn greeting(sale: Sale) -> Text { "Dear {sale.seller} (seller) and {sale.buyer} (buyer)," }

fn verdict(settlement: Settlement) -> Text {
  sale = settlement.sale
  balance = settlement.balance
  if balance > 0 { return "{sale.seller} owes {sale.buyer} {dollars(balance)}." }
  if balance < 0 {
    return "{sale.buyer} owes {sale.seller} {dollars(-balance)}."
  }

  // A final sale's estimate stands, whatever has been transferred.
  subject: Subject = if sale.clause is :final { :estimate } else { subject_of(sale) }
  nothing_owed(subject, not settlement.waiting_years.is_empty())
}

table nothing_owed(subject: Subject, is_waiting: Bool) -> Str {
  :estimate | true  => "The estimate stands for now, and no payment is due yet."
  :estimate | false => "The estimate stands, and no payment is due."
  :balance  | true  => "No payment is due yet."
  :balance  | false => "Nothing more is due."
}

fn return_notice(settlement: Settlement) -> Text? {
  returned = settlement.returned()
  if returned == 0 { return none }
  if returned == settlement.balance.abs() { return "This returns money that was paid." }
  "Of this, {dollars(returned)} returns money that was paid. The rest is what your contract calls for."
}

const no_difference = "There is no difference."
const difference_is_due = "Your contract calls for the difference to be paid."
const estimate_stands = "So the estimate stands."

fn sale_reason(settlement: Settlement) -> Text {
  accounts = settlement.accounts
  stands = match subject_of(settlement.sale) {
    :estimate => ""  // The verdict has said so.
    :balance => " {estimate_stands}"
  }

  match settlement.outcome {
    :final => "Your contract made the estimate final, whatever the real bills say."
    :awaiting_bills => waiting_reason(settlement)
    :exact => "{comparison(accounts)} {no_difference}{stands}"
    :below_threshold(difference, threshold) =>
      "{comparison(accounts)} {too_small(difference, threshold)}{stands}"
    :seller_pays(_) | :buyer_pays(_) => "{comparison(accounts)} {difference_is_due}"
    :by_year(_) => "Your contract settles each tax year by itself, and calls for their total."
  }
}

fn waiting_reason(settlement: Settlement) -> Text {
  years = settlement.waiting_years.map(year => "{year}").join(" and ")
  settled = if settlement.sale.clause.is_yearly() { "Each year" } else { "This sale" }
  "The real tax for {years} isn't known yet. {settled} will be settled when all of its bills are in."
}

fn year_reason(sale: Sale, account: Account) -> Text? {
  if not sale.clause.is_yearly() { return none }

  (called_for, why) = match settlements.decide_year(sale.clause, account) {
    :awaiting_bills => return "The year {account.year} waits until all of its bills are in."
    :exact => ("nothing", "{no_difference} {estimate_stands}")
    :below_threshold(difference, threshold) =>
      ("nothing", "{too_small(difference, threshold)} {estimate_stands}")
    :seller_pays(amount) => ("{dollars(amount)} from the seller", difference_is_due)
    :buyer_pays(amount) => ("{dollars(amount)} from the buyer", difference_is_due)
    :final | :by_year(_) => panic("only a whole sale has these outcomes")
  }

  "The year {account.year} calls for {called_for}. {comparison([account])} {why}"
}

fn too_small(difference: Usd, threshold: Usd) -> Text {
  "The difference of {dollars(difference.abs())} is below your contract's threshold of {dollars(threshold)}."
}

fn comparison(accounts: [Account]) -> Text {
  estimate = accounts.sum(account => account.estimate)
  real = accounts.sum(account => account.true_credit())
  "At closing there was {credit(estimate)}. The real bills call for {credit(real)}."
}

fn credit(to_buyer: Usd) -> Text {
  if to_buyer == 0 { return "no credit" }
  "a credit of {dollars(to_buyer.abs())} to the {if to_buyer > 0 { "buyer" } else { "seller" }}"
}

// Exemptions can really be more than their bill, but a slip in entering one is likelier.
fn exemptions_caution(bill: BillTotals) -> Text? {
  if bill.exempted <= bill.amount { return none }
  "The exemptions on bill {bill.id}, {dollars(bill.exempted)}, are more than the bill, {dollars(bill.amount)}. Check that they're the tax saved, and not the assessed value."
}

fn transfer_table(settlement: Settlement) -> Text? {
  if settlement.sale.transfers.is_empty() { return none }

  var rows: List<List<Text>> = [["Date", "Paid by", "Amount", "For"]]
  for transfer in settlement.sale.transfers.sorted_by(transfer => transfer.date) {
    year = if transfer.year is some(named) { "{named}" } else { "" }
    mark = uncounted_mark(settlement, transfer)
    rows.push(["{transfer.date}", transfer.by, dollars(transfer.amount), year, mark])
  }

  "Transfers since closing\n{wording.columns(rows, [:left, :left, :right, :left, :left])}"
}

fn uncounted_mark(settlement: Settlement, transfer: Transfer) -> Text {
  if settlement.counts(transfer) { return "" }
  if settlement.outcome is :final { return "not counted, as the sale is final" }
  "not counted while a bill is awaited"
}

fn balance_table(settlement: Settlement) -> Text? {
  if subject_of(settlement.sale) is :estimate { return none }

  wording.columns(
    [
      ["Called for by the contract, in the buyer's favor", dollars(settlement.outcome.payment())],
      ["Less the seller's transfers that count", dollars(settlement.sent_by_seller)],
      ["Plus the buyer's transfers that count", dollars(settlement.sent_by_buyer)],
      ["Balance in the buyer's favor", dollars(settlement.balance)],
    ],
    [:left, :right],
  )
}

// A corrected or unexpected bill changes the letter, and nobody should then pay twice.
fn replacement_notice(sale: Sale) -> Text? {
  if sale.clause is :final { return none }

  caution = match subject_of(sale) {
    :estimate =>
      "It doesn't count money that has changed hands since closing, so allow for any that has."
    :balance => "If money has changed hands since closing that isn't listed here, have it recorded before anyone pays."
  }

  "This letter replaces any earlier one for this sale. {caution}"
}

fn key_to_shares(settlement: Settlement) -> Text? {
  if settlement.accounts.all(account => account.lines.is_empty()) { return none }
  "{whose_days(settlement.sale)} The buyer's side, marked *, is the buyer and any later owners. Other owners settle under their own contracts."
}

fn whose_days(sale: Sale) -> Text {
  rule = "Each owner bears the tax for their own days"
  party = sale.closing_day.name
  if sale.possession is none { return "{rule}, and the day of closing is the {party}'s." }
  "{rule}. The tax is split at possession, and the day of possession is the {party}'s."
}

fn negative_share_note(settlement: Settlement) -> Text? {
  is_needed = settlement.accounts.any(account => account.lines.any(line => line.share.amount() < 0))
  if not is_needed { return none }
  "A share is negative where an exemption is more than its holder's tax, since nobody else may benefit from it."
}

fn year_heading(account: Account) -> Text {
  first = time.Date.from_day_number(account.days.start)
  last = time.Date.from_day_number(account.days.end - 1)
  "Tax year {account.year}: {long_date(first)} to {long_date(last)}"
}

// Shows one lot's part of a bill.
fn lot_table(billed: BilledLot) -> Text {
  rows = billed.lines.map(line => {
    owner = if line.side is :buyer { "{line.share.owner} *" } else { line.share.owner }
    wording.share_cells(owner, line.share)
  })

  var parts: List<Text> = ["Bill {billed.bill}, lot {billed.lot}", wording.share_table(rows)]
  if billed.assumed_paid_on is some(due) {
    parts.push(
      paragraph("We assume that whoever held the deed on the due date, {long_date(due)}, paid.")
    )
  }

  if other_lots_caution(billed.lines) is some(caution) { parts.push(paragraph(caution)) }
  parts.join("\n")
}

// A bill is paid in full, so what one lot's owners pay beyond its part is another lot's tax.
fn other_lots_caution(lines: [Line]) -> Text? {
  overpaid = lines.sum(line => line.share.paid - line.share.amount())
  if overpaid == 0 { return none }
  direction = if overpaid > 0 { "more" } else { "less" }
  "Its owners paid {dollars(overpaid.abs())} {direction} than this lot's part of the bill. The difference belongs to the bill's other lots."
}

fn unbilled_notice(account: Account) -> Text? {
  if account.unbilled.is_empty() { return none }
  "No bill has come yet for: {account.unbilled.join(", ")}. At closing there was {credit(account.estimate)} for this year."
}

// Explains a year that's billed in full, yet has no shares to show.
fn before_split_note(account: Account) -> Text? {
  if not (account.unbilled.is_empty() and account.lines.is_empty()) { return none }
  "This year was over, and its bill was due, before the lot was split off. So it was the seller's side that paid."
}

fn difference_table(account: Account) -> Text? {
  if not account.unbilled.is_empty() { return none }

  wording.columns(
    [
      ["Paid to the county by the buyer's side", dollars(account.buyers_paid())],
      ["Less the buyer's side's own share", dollars(account.buyers_share())],
      ["Credit that the buyer should have had", dollars(account.true_credit())],
      ["Less the credit at closing", dollars(account.estimate)],
      ["Difference in the buyer's favor", dollars(account.difference())],
    ],
    [:left, :right],
  )
}

fn long_date(date: time.Date) -> Text {
  "{time.month_names[date.month - 1]} {date.day}, {date.year}"
}

// Blocks of text, with a blank line between them.
type Page { blocks: List<Text> = [] }

fn Page.add(edit self, take block: Text?) {
  if take block is some(text) { @blocks.push(text) }
}

fn Page.add_wrapped(edit self, sentences: Str?) {
  if sentences is some(text) { @blocks.push(paragraph(text)) }
}

fn Page.text(self) -> Text { @blocks.join("\n\n") + "\n" }

const page_width = 78.0

fn paragraph(text: Str) -> Text {
  wrapping.at_spaces(text, page_width, words => F64(unicode.display_width(words))).join("\n")
}
