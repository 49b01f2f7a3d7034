#!/usr/bin/env python3
"""Runs the built program on the longest budgets, with limits saved and years of reports missing."""
import time
from datetime import datetime, timedelta, timezone

from books import write_books, write_csv
from terminal import Program

CLIENTS, CAMPAIGNS, DAYS = 50, 10, 1096

first_day = datetime.now(timezone.utc).date() - timedelta(days=1090)
days = [first_day + timedelta(days=i) for i in range(DAYS)]
names = [f"Client {c},Campaign {k}" for c in range(CLIENTS) for k in range(CAMPAIGNS)]

# Each campaign reported 10.00 for its first day. Its limits then allowed 100.00 a day for 1,000
# days, and it's now on a break, so the figures don't depend on the time of day.
flights = [f",{days[1000]}", f"{days[-1]},"]
write_books(
    clients=(f"Client {c},1096000,{days[0]},{days[-1]},UTC," for c in range(CLIENTS)),
    campaigns=(f"{name},1,,{dates}" for name in names for dates in flights),
    reports=(f"{name},{days[1]} 00:00,10" for name in names),
)
rows = [f"{day},100.00,{day}T00:00:00.000Z,{first_day}T00:00:00.000Z" for day in days]
write_csv(
    "limits.csv",
    "client,campaign,date,limit,counts_from,saved_at",
    (f"{name},{row}" for name in names for row in rows),
)

# The second run has only replaced_limits.csv to go by.
for run in ["first", "second"]:
    began = time.monotonic()
    with Program("books") as program:
        program.wait_for("reported 100.00 - since 1,000,000.00 = 95,900.00 left")
        program.press("s")
        program.wait_for("95,900.00 in all")
        program.press("a")
        program.wait_for("No report")
        program.quit()
    print(f"{run} start, save and list: {time.monotonic() - began:.2f} s")
