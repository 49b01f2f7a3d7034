#!/usr/bin/env python3
"""Runs the built program on a large agency's folder, with over a million reports."""
import csv
import time
from datetime import datetime, timedelta, timezone
from decimal import Decimal

from books import write_books
from terminal import Program

CLIENTS, CAMPAIGNS, HOURS = 50, 10, 90 * 24
BUDGET = 1_000_000_000_000  # The largest that's allowed.

# Each campaign has spent 1.00 an hour, and its last report is from last midnight.
newest = datetime.now(timezone.utc).replace(hour=0, minute=0, second=0, microsecond=0)
start = newest - timedelta(hours=HOURS)
last_day = (newest + timedelta(days=274)).date()
names = [f"Client {c},Campaign {k}" for c in range(CLIENTS) for k in range(CAMPAIGNS)]

times = {hour: f"{start + timedelta(hours=hour):%Y-%m-%d %H:%M}" for hour in range(1, HOURS + 1)}
write_books(
    clients=(f"Client {c},{BUDGET},{start.date()},{last_day},UTC," for c in range(CLIENTS)),
    campaigns=(f"{name},1,,," for name in names),
    reports=(f"{name},{as_of},{hour}.00" for hour, as_of in times.items() for name in names),
)


def timed(program, title, keys, text):
    began = time.monotonic()
    program.press(keys)
    program.wait_for(text)
    print(f"{title}: {time.monotonic() - began:.2f} s")


with Program("books") as program:
    timed(program, "start", "", "reported 21,600.00")
    with open("books/reports.csv", "a") as file:
        file.write(f"{names[0]},{newest:%Y-%m-%d %H:%M},{HOURS + 100}\n")
    timed(program, "revision", "", "reported 21,700.00")
    timed(program, "lock", "e5000\r", "lock 5,000.00")
    timed(program, "save", "s", "Saved Client 0's limits")
    timed(program, "all clients", "a", "No report")
    program.quit()

with open("books/limits.csv") as file:
    total = sum(Decimal(row["limit"]) for row in csv.DictReader(file))

# Up to a day's spending is estimated on top of what's reported.
assert BUDGET - 21_700 - 260 < total <= BUDGET - 21_700, total
