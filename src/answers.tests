// Ways to read the library's answers in tests: its refusals, its letters and its list.
import ./letters
import ./open_sales
import ./proration { settle }
import ./records { Name, Records }

// Returns why the records are refused, or none if they're accepted.
pub fn refusal(of: Records) -> Text? {
  _ = settle(of) catch problem { return "{problem}" }
  none
}

// Returns the message that refuses a payer's guessed payment.
pub fn bad_guess(bill: Name, payer: Name) -> Text {
  "bill {bill}: {payer} made a payment that could be for several lots, and guessing leaves one overpaid or underpaid, so name the lot of each of their payments"
}

pub fn all_letters(of: Records) -> List<Text> { settle(of).settlements.map(letters.write) }

pub fn first_letter(of: Records) -> Text { letters.write(settle(of).settlements[0]) }

pub fn unwrapped(letter: Str) -> Text { letter.replace("\n", " ") }

// Returns a letter's paragraphs and tables, each on one line.
pub fn blocks_of(letter: Str) -> List<Text> { letter.trim_end().split_text("\n\n").map(unwrapped) }

// Returns the line after a letter's greeting, and checks that no later one gives a verdict too.
pub fn verdict_in(letter: Str) -> Text {
  lines = letter.lines()
  expect not lines[6..].any(line => line.contains(" owes ") or line.starts_with("The estimate"))
  lines[5]
}

// Returns the verdict on the first sale.
pub fn verdict(of: Records) -> Text { verdict_in(first_letter(of)) }

// Returns the rows of the list of open sales, and checks its header and its line breaks.
pub fn rows(of: Records) -> List<Text> {
  list = open_sales.write(settle(of).settlements)
  found: List<Text> = list.lines()[1..].map(row => "{row}")
  expect list == "sale,lot,payer,payee,amount,waiting_for\n" + found.map(row => "{row}\n").join("")
  found
}
