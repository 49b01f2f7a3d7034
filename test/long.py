#!/usr/bin/env python3
"""Runs the built program on the longest budgets, with limits saved and years of reports missing."""
import os
import time
from datetime import datetime, timedelta, timezone

from terminal import Program

CLIENTS, CAMPAIGNS, DAYS = 50, 10, 1096

first_day = datetime.now(timezone.utc).date() - timedelta(days=1090)
days = [first_day + timedelta(days=i) for i in range(DAYS)]
names = [f"Client {c},Campaign {k}" for c in range(CLIENTS) for k in range(CAMPAIGNS)]

# Each campaign reported 10.00 for its first day. Its limits then allowed 100.00 a day for 1,000
# days, and it's now on a break, so the figures don't depend on the time of day.
os.mkdir("books")
with open("books/clients.csv", "w") as file:
    file.write("client,budget,first_day,last_day,time_zone\n")
    file.writelines(f"Client {c},1096000,{days[0]},{days[-1]},UTC\n" for c in range(CLIENTS))
with open("books/campaigns.csv", "w") as file:
    file.write("client,campaign,share,schedule,first_day,last_day\n")
    file.writelines(f"{name},1,,,{days[1000]}\n{name},1,,{days[-1]},\n" for name in names)
with open("books/reports.csv", "w") as file:
    file.write("client,campaign,as_of,spent\n")
    file.writelines(f"{name},{days[1]} 00:00,10\n" for name in names)
with open("books/limits.csv", "w") as file:
    file.write("client,campaign,date,limit,counts_from,saved_at\n")
    rows = [f"{day},100.00,{day}T00:00:00.000Z,{first_day}T00:00:00.000Z\n" for day in days]
    file.writelines(f"{name},{row}" for name in names for row in rows)

# The second run has only replaced_limits.csv to go by.
for run in ["first", "second"]:
    began = time.monotonic()
    with Program("books") as program:
        program.wait_for("reported 100.00 - since 1,000,000.00 = 95,900.00 left")
        program.press("s")
        program.wait_for("95,900.00 in all")
        program.press("a")
        program.wait_for("No report")
        program.quit()
    print(f"{run} start, save and list: {time.monotonic() - began:.2f} s")
