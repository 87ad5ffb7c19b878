// Payments and exemptions, as the sums that are spread over lots.
import ./records { Amount, Name }

// One person's money, and the lot that they named for it.
pub data Entry { person: Name, amount: Amount, lot: Name? }

pub spec fn cents_of(entries: [Entry], person: Name) -> Int {
  entries.sum(entry => if entry.person == person { entry.amount.units } else { 0 })
}

// Adds up the entries that have the same person and lot. Each sum is then rounded just once, where
// spreading its parts one by one would give the same lot an odd cent each time.
pub fn pooled(entries: [Entry]) -> List<Entry> {
  claim result.sum(sum => sum.amount.units) == entries.sum(entry => entry.amount.units)
  claim every person: Name { cents_of(result, person) == cents_of(entries, person) }
  claim every sum in result {
    any entry in entries { entry.person == sum.person and entry.lot == sum.lot }
  }

  claim every entry in entries {
    any sum in result { entry.person == sum.person and entry.lot == sum.lot }
  }

  claim result.all_distinct(sum => (sum.person, sum.lot))

  var sums = List<Entry>(), positions = Map<(Name, Name?), Size>()
  for at, entry in entries {
    invariant every key, position in positions {
      position < sums.size and sums[position].person == key.0 and sums[position].lot == key.1
    }

    invariant every position, sum in sums { positions.get((sum.person, sum.lot)) == position }
    invariant every done in entries[..at] { positions.has((done.person, done.lot)) }

    invariant every person: Name { cents_of(sums, person) == cents_of(entries[..at], person) }

    if positions.get((entry.person, entry.lot)) is some(position) {
      sums[position].amount += entry.amount
    } else {
      positions[(entry.person, entry.lot)] = sums.size
      sums.push(entry)
    }
  }

  sums
}

test "entries are added up only if they have the same person and lot" {
  ann = Entry { person: "Ann", amount: 1, lot: none }
  named = Entry { ..ann, lot: "elm" }
  bo = Entry { ..ann, person: "Bo" }
  expect pooled([ann, named, bo, ann, named, ann])
    == [Entry { ..ann, amount: 3 }, Entry { ..named, amount: 2 }, bo]
}
