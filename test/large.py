#!/usr/bin/env python3
"""Runs large records through the built program. SHAPES, at the end, lists each one's size and check."""
import json
import os
import subprocess
import time


def sale(lot, closing, seller, buyer, credit):
    return {"id": f"{lot}/{buyer}", "lot": lot, "closing": closing, "seller": seller, "buyer": buyer,
            "clause": {"type": "adjust"}, "estimates": [{"year": 2025, "credit": credit}]}


def bill(lot, amount, **more):
    return {"id": lot, "lot": lot, "year": 2025, "due": "2026-03-01", "amount": amount, **more}


def split(lot, weights):
    into = [{"id": name, "weight": weight} for name, weight in weights]
    return {"lot": lot, "date": "2025-01-01", "into": into}


# Unless a shape says otherwise, every lot's tax is $10 a day, and Ann credited $900 for her 100 days.
def many_parcels(count):
    lots = [f"p{n}" for n in range(count)]
    return {"parcels": [{"id": lot, "owner": "Ann"} for lot in lots],
            "sales": [sale(lot, "2025-04-11", "Ann", "Bo", 900) for lot in lots],
            "bills": [bill(lot, 3650) for lot in lots]}


def many_stays(count):
    """Ann closes two months early, and stays on. Bo has the deed when the bill is due."""
    records = many_parcels(count)
    for sold, billed in zip(records["sales"], records["bills"]):
        sold.update(closing="2025-02-11", possession="2025-04-11")
        billed["due"] = "2025-03-01"
    return records


def subdivided(count, splits):
    """Each lot's buyer has an exemption, and pays for their own lot."""
    buyers = [(f"lot{n}", f"Bo {n}") for n in range(count)]
    exemptions = [{"holder": buyer, "amount": 50} for _, buyer in buyers]
    payments = [{"by": buyer, "amount": 3600} for _, buyer in buyers]
    return {"parcels": [{"id": "rest0", "owner": "Ann"}], "splits": splits,
            "sales": [sale(lot, "2025-04-11", "Ann", buyer, 900) for lot, buyer in buyers],
            "bills": [bill("rest0", 3600 * count, exemptions=exemptions, payments=payments)]}


def wide_split(count):
    return subdivided(count, [split("rest0", [(f"lot{n}", 1) for n in range(count)])])


def deep_split(count):
    """One lot at a time is split off from the rest."""
    splits = [split(f"rest{n}", [(f"lot{n}", 1), (f"rest{n + 1}", count - n - 1)])
              for n in range(count - 1)]
    return subdivided(count, splits + [split(f"rest{count - 1}", [(f"lot{count - 1}", 1)])])


def many_transfers(count):
    """One yearly sale, which waits for a thousand other years. Half of its transfers are held."""
    records = many_parcels(1)
    sold = records["sales"][0]
    sold["clause"]["settle"] = "yearly"
    sold["estimates"] += [{"year": year, "credit": 0} for year in range(2026, 3026)]
    sold["transfers"] = [{"by": ["Ann", "Bo"][n % 2], "date": f"{3000 - n % 900}-01-01", "amount": 7,
                          "year": 3025 if n % 4 < 2 else 2025} for n in range(count)]
    return records


def longest_stays(count):
    """Ann stays on for 1,000 days, so each sale has four tax years."""
    records = many_parcels(count)
    for sold in records["sales"]:
        sold.update(closing="2025-01-01", possession="2027-09-28")
    return records


def both_cautions(count):
    """The exemptions are more than the bill, and one buyer pays all of it."""
    records = wide_split(count)
    billed = records["bills"][0]
    billed.update(amount=1000 * count, payments=[{"by": "Bo 0", "amount": 1000 * count}])
    for exemption in billed["exemptions"]:
        exemption["amount"] = 2650
    return records


def run(command, records):
    return subprocess.run([os.environ["PROGRAM"], command, "-"], input=json.dumps(records),
                          capture_output=True, text=True, check=True).stdout.splitlines()


def check_each_buyer_is_owed(records, count):
    verdicts = [line for line in run("letters", records) if " owes " in line]
    assert verdicts == [f"Ann owes {sold['buyer']} $100.00." for sold in records["sales"]]
    assert sum(line.startswith("Lot ") for line in run("shares", records)) == count
    assert run("open", records)[1:] == [f"{sold['id']},{sold['lot']},Ann,{sold['buyer']},100.00," for sold in records["sales"]]


def check_half_are_held(records, count):
    letter = run("letters", records)
    assert letter[5] == "Ann owes Bo $100.00."
    assert sum("not counted" in line for line in letter) == count // 2
    assert run("open", records)[1:] == ["p0/Bo,p0,Ann,Bo,100.00," + " ".join(map(str, range(2026, 3026)))]


def check_each_has_four_years(records, count):
    assert sum(line.startswith("Tax year ") for line in run("letters", records)) == 4 * count
    assert run("open", records)[1:] == [f"{sold['id']},{sold['lot']},,,0.00,2024 2026 2027" for sold in records["sales"]]


def check_letters_caution(records, count):
    letters = run("letters", records)
    assert sum(line.startswith("The exemptions on bill rest0") for line in letters) == count
    assert sum(line.startswith("Its owners paid $1,000.00 less") for line in letters) == count - 1


SHAPES = [
    (many_parcels, 20_000, check_each_buyer_is_owed),
    (many_stays, 20_000, check_each_buyer_is_owed),
    (wide_split, 2_000, check_each_buyer_is_owed),
    (deep_split, 2_000, check_each_buyer_is_owed),
    (many_transfers, 20_000, check_half_are_held),
    (longest_stays, 20_000, check_each_has_four_years),
    (both_cautions, 2_000, check_letters_caution),
]


def main():
    # SCALE=5 gives the sizes in README.md's limits.
    scale = int(os.environ.get("SCALE", 1))
    for shape, size, check in SHAPES:
        count = size * scale
        records = shape(count)
        started = time.monotonic()
        check(records, count)
        print(f"{shape.__name__}({count}): {time.monotonic() - started:.1f} s")


if __name__ == "__main__":
    main()
