#!/usr/bin/env python3
"""Uses the built program on its sample, as an account manager would."""
from datetime import datetime, timezone

from terminal import Program

with Program("--sample", "books") as program:
    program.wait_for("Fleet sales behind")

    # A report arrives, and is then revised.
    as_of = datetime.now(timezone.utc).strftime("%Y-%m-%dT%H:%MZ")
    for total, shown in [("9876.54", "9,876.54"), ("2345.67", "2,345.67")]:
        with open("books/reports.csv", "a") as reports:
            reports.write(f"Alder Bikes,Fleet sales,{as_of},{total}\n")
        program.wait_for(shown)

    program.quit()
