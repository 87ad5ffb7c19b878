// The letter for a sale, in plain text: who owes whom or why the estimate stands, and the figures.
import time
import unicode
import unicode/wrapping
import ./accounts { Account, Line }
import ./records { Usd }
import ./settlements { Settlement }
import ./wording { dollars }

const page_width = 78.0

pub fn write(settlement: Settlement) -> Text {
  sale = settlement.sale
  var blocks: List<Text> = [
    "Property tax after closing: sale {sale.id}\nLot {sale.lot}, closed {long_date(sale.closing)}",
    "Dear {sale.seller} (seller) and {sale.buyer} (buyer),",
    verdict(settlement),
    paragraph(reason(settlement)),
  ]

  // A corrected or unexpected bill changes the letter, and nobody should then pay twice.
  if settlement.outcome is not :final {
    blocks.push(
      paragraph(
        "This letter replaces any earlier one for this sale. It doesn't count money that has changed hands since closing, so allow for any that has."
      )
    )
  }

  lines = settlement.accounts.flat_map(account => account.lines)
  if not lines.is_empty() {
    blocks.push(
      paragraph(
        "Each owner bears the tax for their own days, and the day of closing is the {sale.closing_day.name}'s. The buyer's side, marked *, is the buyer and any later owners. Other owners settle under their own contracts."
      )
    )
  }

  if lines.any(line => line.share.amount() < 0) {
    blocks.push(
      paragraph(
        "A share is negative where an exemption is more than its holder's tax, since nobody else may benefit from it."
      )
    )
  }

  for account in settlement.accounts { blocks.append(year_blocks(account)) }
  blocks.join("\n\n") + "\n"
}

fn verdict(settlement: Settlement) -> Text {
  sale = settlement.sale
  match settlement.outcome {
    :seller_pays(amount) => "{sale.seller} owes {sale.buyer} {dollars(amount)}."
    :buyer_pays(amount) => "{sale.buyer} owes {sale.seller} {dollars(amount)}."
    :awaiting_bills => "The estimate stands for now, and no payment is due yet."
    :final | :exact | :below_threshold(_, _) => "The estimate stands, and no payment is due."
  }
}

fn reason(settlement: Settlement) -> Text {
  match settlement.outcome {
    :final => "Your contract made the tax split at closing final, whatever the real bills say."
    :awaiting_bills => {
      waiting = settlement.accounts.filter(account => not account.unbilled.is_empty())
      years = waiting.map(account => "{account.year}").join(" and ")
      "The real tax for {years} isn't known yet. This sale will be settled when all of its bills are in."
    }
    :exact => "{comparison(settlement)} There is no difference."
    :below_threshold(difference, threshold) => "{comparison(settlement)} The difference of {dollars(difference.abs())} is below your contract's threshold of {dollars(threshold)}."
    :seller_pays(_) | :buyer_pays(_) =>
      "{comparison(settlement)} Your contract calls for the difference to be paid."
  }
}

fn comparison(settlement: Settlement) -> Text {
  estimate = settlement.accounts.sum(account => account.estimate)
  real = settlement.accounts.sum(account => account.true_credit())
  "At closing there was {credit(estimate)}. The real bills call for {credit(real)}."
}

fn credit(to_buyer: Usd) -> Text {
  if to_buyer == 0 { return "no credit" }
  "a credit of {dollars(to_buyer.abs())} to the {if to_buyer > 0 { "buyer" } else { "seller" }}"
}

fn year_blocks(account: Account) -> List<Text> {
  first = time.Date.from_day_number(account.days.start)
  last = time.Date.from_day_number(account.days.end - 1)
  var blocks: List<Text> = ["Tax year {account.year}: {long_date(first)} to {long_date(last)}"]
  for lines in account.lines.chunks_by(line => line.lot) { blocks.push(lot_block(lines)) }

  if not account.unbilled.is_empty() {
    blocks.push(
      paragraph(
        "No bill has come yet for: {account.unbilled.join(", ")}. At closing there was {credit(account.estimate)} for this year."
      )
    )
    return blocks
  }

  if account.lines.is_empty() {
    blocks.push(
      paragraph(
        "This year was over, and its bill was due, before the lot was split off. So it was the seller's side that paid."
      )
    )
  }

  blocks.push(
    wording.columns(
      [
        ["Paid to the county by the buyer's side", dollars(account.buyers_paid())],
        ["Less the buyer's side's own share", dollars(account.buyers_share())],
        ["Credit that the buyer should have had", dollars(account.true_credit())],
        ["Less the credit at closing", dollars(account.estimate)],
        ["Difference in the buyer's favor", dollars(account.difference())],
      ],
      [:left, :right],
    )
  )
  blocks
}

// Shows one lot's part of a bill.
fn lot_block(lines: [Line]) -> Text {
  rows = lines.map(line => {
    owner = if line.side is :buyer { "{line.share.owner} *" } else { line.share.owner }
    wording.share_cells(owner, line.share)
  })

  first = lines[0]
  block = "Bill {first.bill}, lot {first.lot}\n{wording.share_table(rows)}"
  due = first.assumed_paid_on else return block
  "{block}\nWe assume that the owner on the due date, {long_date(due)}, paid."
}

fn paragraph(text: Str) -> Text {
  wrapping.at_spaces(text, page_width, words => F64(unicode.display_width(words))).join("\n")
}

fn long_date(date: time.Date) -> Text {
  "{time.month_names[date.month - 1]} {date.day}, {date.year}"
}
