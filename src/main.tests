// These tests run the real main on a simulated machine.
import server/scenarios { CommandResult, run_command, start_command }
import ./answers { all_letters, verdict_in }

const example: Str = embed "../examples/elm-street.json"

fn with_tool(scene: fn()) {
  scenarios.run(main, autostart: false, files: [("in", example)], scene)
}

const between_letters = "\n{"-".repeat(78)}\n\n"

fn letters_from(command: Str, input: Str = "") -> List<Text> {
  run_command(command, input: input).stdout.split_text(between_letters).map(letter => "{letter}")
}

test "there's a letter for each sale, or for the one that's asked for" with scenarios {
  with_tool(() => {
    expect letters_from("letters in").map(verdict_in) == [
      "Bo Diaz owes Ann Lee $200.00.",
      "The estimate stands, and no payment is due.",
      "The estimate stands, and no payment is due.",
      "The estimate stands for now, and no payment is due yet.",
    ]
    expect letters_from("letters - --sale S-1", example).map(verdict_in)
      == ["Bo Diaz owes Ann Lee $200.00."]
  })
}

const bought_back = `
  {"parcels": [{"id": "p", "owner": "Ann"}],
   "sales": [
     {"id": "S1", "lot": "p", "closing": "2025-04-01", "seller": "Ann", "buyer": "Bo", "clause": {"type": "final"}},
     {"id": "S2", "lot": "p", "closing": "2025-07-01", "seller": "Bo", "buyer": "Cy", "clause": {"type": "adjust"}},
     {"id": "S3", "lot": "p", "closing": "2025-10-01", "seller": "Cy", "buyer": "Ann", "clause": {"type": "adjust"}}]}
  `

test "a line of hyphens goes just between letters, and the last --sale counts" with scenarios {
  [s1, s2, s3] = all_letters(records.read(bought_back)) else panic("there are three sales")
  hyphens = "-".repeat(78)
  with_tool(() => {
    expect run_command("letters -", input: bought_back)
      == CommandResult { stdout: "{s1}\n{hyphens}\n\n{s2}\n{hyphens}\n\n{s3}" }
    expect run_command("letters - --sale S1 --sale S2", input: bought_back)
      == CommandResult { stdout: s2 }
    expect run_command("letters -", input: `{"parcels": [{"id": "p", "owner": "Ann"}]}`)
      == CommandResult {}
  })
}

test "the bills' shares are printed in the records' order" with scenarios {
  newest_first = `
    {"parcels": [{"id": "p", "owner": "Ann"}],
     "bills": [{"id": "T25", "lot": "p", "year": 2025, "due": "2026-08-01", "amount": 100},
               {"id": "T24", "lot": "p", "year": 2024, "due": "2025-08-01", "amount": 100}]}
    `
  with_tool(() => {
    output = run_command("shares -", input: newest_first).stdout
    expect output.lines().filter(line => line.starts_with("Bill "))
      == ["Bill T25 for p, tax year 2025: $100.00", "Bill T24 for p, tax year 2024: $100.00"]
  })
}

test "each bill's shares are shown by lot" with scenarios {
  expected = `
    Bill T-2025 for elm-street, tax year 2025: $6,900.00

    Lot house: $5,175.00
    Owner    From        Days        Tax  Exemption      Share       Paid
    Ann Lee  2025-01-01   100  $1,500.00    $300.00  $1,200.00      $0.00
    Bo Diaz  2025-04-11   207  $3,105.00      $0.00  $3,105.00      $0.00
    Di Shah  2025-11-04    58    $870.00      $0.00    $870.00  $5,175.00

    Lot field: $1,725.00
    Owner    From        Days      Tax  Exemption    Share       Paid
    Ann Lee  2025-01-01   100  $500.00    $100.00  $400.00      $0.00
    Bo Diaz  2025-04-11   143  $715.00      $0.00  $715.00      $0.00
    Cy Park  2025-09-01   122  $610.00      $0.00  $610.00  $1,725.00

    `
  with_tool(() => {
    expect run_command("shares in") == CommandResult { stdout: expected }
  })
}

test "the open sales are listed as CSV, under a header that's always there" with scenarios {
  header = "sale,lot,payer,payee,amount,waiting_for\n"
  with_tool(() => {
    expect run_command("open in") == CommandResult {
      stdout: "{header}S-1,elm-street,Bo Diaz,Ann Lee,200.00,\nS-4,field,,,0.00,2026\n",
    }

    expect run_command("open -", input: `{"parcels": []}`) == CommandResult { stdout: header }
  })
}

fn stopped(exit_code: u8, message: Str) -> CommandResult {
  CommandResult { exit_code, stderr: "reprorate: {message}\n" }
}

test "bad records exit with 1 and a bad argument with 2, and no letter is printed" with scenarios {
  with_tool(() => {
    expect run_command("letters -", input: example.replace(`"seller": "Cy Park"`, `"seller": "Cy"`))
      == stopped(1, "sale S-4: the seller is Cy, but Cy Park owns the lot then")
    expect run_command("letters -", input: example.replace("6900.00", "-1"))
      == stopped(1, `"bills[0].amount": can't be negative`)
    expect run_command("{each("letters", "open")} x") == stopped(2, `"x": no such file or folder`)
    expect run_command("letters in --sale S-9") == stopped(2, "there's no sale S-9")
  })
}

test "damaged records are settled or refused, and never cause a panic" (
  position: u16,
  new_byte: u8?,
) {
  var source = copy example.bytes
  at = Int(position) % source.size
  if new_byte is some(byte) { source[at] = byte } else { source.truncate(at) }
  report = proration.settle(records.read(source)) catch _ { return }
  expect report.settlements.map(letters.write).size == 4
}

test "a reader that goes away ends the tool with 141" with scenarios {
  with_tool(() => {
    process = start_command("letters in")
    process.close_output()
    expect process.wait_for_exit(1m) == 141
  })
}

const readme: Str = embed "../README.md"
const first_sale: Str = embed "../examples/first-sale.json"
const oak_lane: Str = embed "../examples/oak-lane.json"

test "README.md opens with a whole record, and the letter that its command prints" with scenarios {
  command = "letters examples/first-sale.json"
  expect readme.contains("```json\n{first_sale}```") and readme.contains("tmp/main {command}\n")
  scenarios.run(main, autostart: false, files: [("examples/first-sale.json", first_sale)], () => {
    expect readme.contains("```text\n{run_command(command).stdout}```")
  })
}

// Adds an entry at the start of one of the records' lists.
fn with_entry(source: Str, list: Str, entry: Str) -> Text {
  start = `"` + list + `": [`
  source.replace(start, "{start}{entry},").replace(",]", "]")
}

test "README.md's sale goes from first letter to paid as its table says" with scenarios {
  section = readme.split_text("\n## ").first_where(text => text.starts_with("A sale from"))
    else panic("README.md has the section")
  steps = section.lines().filter(line => line.starts_with("| "))[1..]
  expect steps.size == 5
  with_tool(() => {
    var source: Text = oak_lane
    for step in steps {
      [_, _, addition, verdict, row, _] =
        step.split('|').map(cell => cell.trim()) else panic("the table has four columns")
      if addition.split('`').list() is [_, list, _, entry, _] {
        source = with_entry(source, list, entry)
      }

      expect letters_from("letters -", source).map(verdict_in) == [verdict]
      expect run_command("open -", input: source).stdout.lines()[1..].join("")
        == row.replace("`", "")
    }
  })
}
