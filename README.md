# Campaign Spending Pace

A full-screen terminal program for account managers. It follows spending reports as they arrive, learns which hours and weekdays cost each campaign most, and charts its spending against that curve. It estimates what's been spent since the last report, and proposes daily limits that spend the rest of the client's budget by its last day.

    stet build                 # writes tmp/main
    tmp/main --sample demo     # fills a new folder with made-up figures, and opens it
    tmp/main demo              # opens a folder

| Key | What it does |
|-|-|
| ↑ ↓, ← →, `a` | Choose a campaign, choose a client, list all of the clients |
| `1` to `4` | Show the campaign's curve (`z` zooms), rhythm, daily limits or reports (PgUp and PgDn scroll) |
| `l` | Lock the campaign at its proposed total, or unlock it |
| `e`, `+`, `-` | Lock it at a total that you type, or higher or lower by 1% of the budget |
| `s` | Save this client's limits |
| `?`, `q` | Explain the columns, quit |

The unlocked campaigns always share what the locks leave. Each is brought as near as it can be to its share, so one that's behind catches up.

## The folder
You provide three files. The screen takes in any change to them within about a second.

**clients.csv** has each budget. Days and hours are on the client's clocks.

    client,budget,first_day,last_day,time_zone
    Acme,3100.00,2027-01-01,2027-01-31,Europe/Berlin

**campaigns.csv** has each campaign's share of the budget, as any numbers in proportion, and the hours in which it runs. A blank schedule means always. The two date columns may be blank or left out. To change a schedule or take a break, end the campaign's line and add another, as Office does here, since editing a schedule applies it to the past too.

    client,campaign,share,schedule,first_day,last_day
    Acme,Search,60,,,
    Acme,Office,40,mon-fri 9-17,,2027-01-14
    Acme,Office,40,mon-fri 9-17; sat 10-14,2027-01-18,

**reports.csv** has what each campaign had spent since the client's first day, as of some time. Add lines as reports come, in any order of time. A later line for the same campaign and time is a revision. Times may have an offset. Reports from before the first day only teach the rhythm.

    client,campaign,as_of,spent
    Acme,Search,2027-01-06 18:00,340.10
    Acme,Office,2027-01-06T17:00Z,190.00
    Acme,Search,2027-01-06 18:00,352.75

The program writes **locks.json** whenever a lock changes, and **limits.csv** at `s`. That has a `limit` for each `client`, `campaign` and `date`, which applies from `counts_from`. So the limit for the day when you save is for the rest of that day, on top of what it had already spent.

## What's proved
- **Never over.** A client's limits, as they're worked out and as they go into the rows of limits.csv, add up to no more than its budget less the reported and estimated spending, to the cent. None is negative, and all are zero once the budget has been passed.
- **Sharing.** While an unlocked campaign can run, the limits add up to exactly what's left. If there's enough for all of the locks, a locked campaign that can still run is brought to exactly its total, or gets nothing if it has passed that. A day with no weight gets nothing. Finding each campaign's lock and days for this is only tested.
- **Revisions.** Recording a report replaces the figure for that time and no other. The figure that's picked from a campaign's reports is that of its newest one, or a higher one from an older report that was revised. It's never a sum.
- **Hours off.** An hour outside a campaign's weekly schedule has no weight in its rhythm. For a given rhythm and goal, such hours add nothing to what's due, and a campaign is behind exactly when it has spent under 95% of that.
- Changing one lock keeps the others, and replacing one client's limits keeps the other clients'.

## What's only tested
Reading and writing the files, including saves that happen at once or are cut short. Turning times, clock changes and a campaign's dates into hours of the week. Passing reports from the file to the rules above. How well the rhythm and the estimate fit, and how the remainder is divided. The screen and its keys.

With a million reports for 500 campaigns, it starts in under a second and uses about 350 MB. The screen pauses for about as long whenever reports.csv changes, since it's read again in full.
