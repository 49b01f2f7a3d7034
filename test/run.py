#!/usr/bin/env python3
"""Uses the built program on its sample, as an account manager would."""
import csv
from datetime import datetime, timezone
from decimal import Decimal

from terminal import Program

with Program("--sample", "books") as program:
    program.wait_for("Fleet sales behind")

    # A report arrives, and is then revised.
    as_of = datetime.now(timezone.utc).strftime("%Y-%m-%dT%H:%MZ")
    for total, shown in [("9876.54", "9,876.54"), ("2345.67", "2,345.67")]:
        with open("books/reports.csv", "a") as reports:
            reports.write(f"Alder Bikes,Fleet sales,{as_of},{total}\n")
        program.wait_for(shown)

    # Lock it, and save.
    program.press("\x1b[B\x1b[Be3,000\rs")
    program.wait_for("Saved Alder Bikes's limits")
    program.quit()

with open("books/limits.csv") as file:
    rows = list(csv.DictReader(file))
fleet = sum(Decimal(row["limit"]) for row in rows if row["campaign"] == "Fleet sales")
assert Decimal("644.33") < fleet <= Decimal("654.33"), fleet  # Less a minute or two's estimate.
assert {row["client"] for row in rows} == {"Alder Bikes"}
