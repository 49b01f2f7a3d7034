#!/usr/bin/env python3
"""Runs the built program on the longest budgets, with all days left, bounds and steps."""
import csv
import json
import time
from datetime import date, datetime, timedelta, timezone
from decimal import Decimal

from books import write_books
from terminal import Program

CLIENTS, CAMPAIGNS, DAYS = 5, 100, 1096
LARGEST = 1_000_000_000_000

first_day = datetime.now(timezone.utc).date() + timedelta(days=2)
last_day = first_day + timedelta(days=DAYS - 1)
names = [(f"Client {c}", f"Campaign {k}") for c in range(CLIENTS) for k in range(CAMPAIGNS)]

# An average day gets about 100.00, so some of these ceilings bind, and some of the floors. The
# second client's floors add up to more cents than 64 bits can hold.
bounds = {name: {"floor": 40 + i % 100, "ceiling": 70 + i % 100} for i, name in enumerate(names)}
bounds.update({name: {"floor": LARGEST} for name in names if name[0] == "Client 1"})

# The first client has no step.
steps = ["", LARGEST, "5.00", "1.00", "0.01"]

write_books(
    clients=(f"Client {c},9400000,{first_day},{last_day},UTC,{steps[c]}" for c in range(CLIENTS)),
    campaigns=(f"{client},{name},1,mon-fri 9-17; sat 10-14,," for client, name in names),
)
with open("books/locks.json", "w") as file:
    entries = [
        {"client": client, "campaign": campaign, "first_day": str(first_day), "daily": daily}
        for (client, campaign), daily in bounds.items()
    ]
    json.dump({"locks": [], "bounds": entries}, file)

began = time.monotonic()
with Program("books") as program:
    program.wait_for("9,400,000.00 left")
    program.press("c50\rs")
    program.wait_for("9,400,000.00 in all")
    program.press("\x1b[C")
    program.wait_for("is missing for the floors")
    program.press("\x1b[Cs")
    program.wait_for("Saved Client 2's limits")
    program.press("a")
    program.wait_for("No report")
    program.quit()
print(f"start, bound, save and list: {time.monotonic() - began:.2f} s")

bounds[names[0]]["ceiling"] = 50
with open("books/limits.csv") as file:
    rows = list(csv.DictReader(file))
for client in ["Client 0", "Client 2"]:
    assert sum(Decimal(row["limit"]) for row in rows if row["client"] == client) == 9_400_000
assert len(rows) == 2 * CAMPAIGNS * DAYS
for row in rows:
    daily, limit = bounds[row["client"], row["campaign"]], Decimal(row["limit"])
    is_sunday = date.fromisoformat(row["date"]).isoweekday() == 7
    assert limit == 0 if is_sunday else daily["floor"] <= limit <= daily["ceiling"], row

# Other than in the last week, which has to make the total come out, a rounded limit is a multiple
# or is at a bound.
for row in rows:
    if row["client"] == "Client 2" and (last_day - date.fromisoformat(row["date"])).days >= 7:
        limit = Decimal(row["limit"])
        assert limit % 5 == 0 or limit in bounds[row["client"], row["campaign"]].values(), row
