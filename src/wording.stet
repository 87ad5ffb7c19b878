// How amounts and shares are shown to people.
import time
import unicode
import ./records { Usd }
import ./shares { Share }

pub fn dollars(amount: Usd) -> Text {
  "{if amount < 0 { "-" } else { "" }}${amount.abs().text().with_commas()}"
}

pub fn columns(rows: [List<Text>], alignments: [unicode.Align]) -> Text {
  unicode.format_table(rows, alignments).trim_end()
}

// Returns a row for `share_table`.
pub fn share_cells(owner: Str, share: Share) -> List<Text> {
  first_day = if share.days.size() > 0 {
    "{time.Date.from_day_number(share.days.start)}"
  } else {
    ""
  }

  [
    owner,
    first_day,
    "{share.days.size()}",
    dollars(share.tax),
    dollars(share.exemption),
    dollars(share.amount()),
    dollars(share.paid),
  ]
}

pub fn share_table(rows: [List<Text>]) -> Text {
  var all: List<List<Text>> = [["Owner", "From", "Days", "Tax", "Exemption", "Share", "Paid"]]
  all.extend(rows)
  columns(all, [:left, :left, :right, :right, :right, :right, :right])
}

expect dollars(-1234.5) == "-$1,234.50" and dollars(0.07) == "$0.07"
