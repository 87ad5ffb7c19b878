// The letters of drawn histories are read back, and what they say is checked against the model.
import time
import ../answers { all_letters, blocks_of, unwrapped }
import ../letters
import ../proration
import ../records { Bill, Name, Records }
import ./drawing {
  Sequels, Story, StoryInProgress, accepted_world, with_sequels, world_in_progress,
}
import ./model { dollars, unpaid }

test "before any table, a letter questions just those of its bills that exemptions outweigh" (
  drawn: StoryInProgress,
) {
  entered = world_in_progress(drawn).records
  for letter in all_letters(entered) {
    expected = entered.bills.filter_map(bill => {
      saved = bill.exemptions.sum(exemption => exemption.amount.units)
      if saved <= bill.amount.units or not letter.contains("Bill {bill.id}, lot ") { return none }
      "The exemptions on bill {bill.id}, {dollars(saved)}, are more than the bill, {dollars(bill.amount.units)}. Check that they're the tax saved, and not the assessed value."
    })

    // Only a table has two spaces in a row.
    blocks = blocks_of(letter)
    before_tables = blocks[..blocks.find_where(block => block.contains("  ")) else blocks.size]
    expect before_tables.filter(block => block.starts_with("The exemptions")) == expected
    expect letter.count("The exemptions") == expected.size
  }
}

// Returns each letter's table for this lot of a bill, with the sentences below it.
fn tables_of(blocks: [Text], bill: Bill, lot: Name) -> List<Text> {
  blocks.filter(block => block.starts_with("Bill {bill.id}, lot {lot} Owner"))
}

fn all_blocks(of: Records) -> List<Text> { all_letters(of).flat_map(blocks_of) }

test "each table of a lot that's overpaid or underpaid says by how much, and no other does" (
  story: Story,
) {
  world = accepted_world(story)
  blocks = all_blocks(world.records)
  for bill in world.records.bills {
    for lot in world.stints_by_lot(bill) {
      cents = unpaid(lot)
      expected = "{dollars(cents.abs())} {if cents < 0 { "more" } else { "less" }} than this lot's part of the bill. The difference belongs to the bill's other lots."
      for shown in tables_of(blocks, bill, lot[0].lot) {
        (_, said) = shown.cut_text("Its owners paid ")
        if cents == 0 { expect said is none } else { expect said == expected }
      }
    }
  }
}

test "a table says that the deed decided who paid, just when its bill lists no payments" (
  story: Story,
) {
  world = accepted_world(story)
  blocks = all_blocks(world.records)
  for bill in world.records.bills {
    due = "{time.month_names[bill.due.month - 1]} {bill.due.day}, {bill.due.year}"
    for plot in world.plots_of(bill.lot, bill.year, bill.due) {
      for shown in tables_of(blocks, bill, plot.name) {
        expect shown.count("due date") == if bill.payments.is_empty() { 1 } else { 0 }
        if not bill.payments.is_empty() { continue }

        expect shown.contains("We assume that whoever held the deed on the due date, {due}, paid.")
      }
    }
  }
}

test "no letter says that the tax is split on any date but the one that it's split on" (
  story: Story,
  sequels: Sequels,
) {
  for settled in proration.settle(
    with_sequels(accepted_world(story).records, sequels)
  ).settlements {
    letter = unwrapped(letters.write(settled))
    wrong = if settled.sale.possession is none { "possession" } else { "closing" }
    expect not letter.contains("split at {wrong}")
  }
}
