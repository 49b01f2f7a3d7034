# Campaign Spending Pace

This is a full-screen terminal program for account managers, who have to spend each client's advertising budget by a set date without going over. It follows spending reports as they arrive, even late or revised ones. It learns each campaign's *rhythm*, which is how costly each hour of the week normally is, and charts its spending against that. It then estimates what's been spent since the last report, and proposes daily limits that spend the rest of the budget by its last day. You can lock some campaigns at a total, let the others share the remainder, and save the limits to a file.

Three promises are proved for any figures. The limits never add up to more than what's left of the budget, a revised report replaces the earlier figure, and no campaign is called behind for hours in which it wasn't scheduled to run. Reading the files, how good the estimates are, and the screen are only tested. [What's proved](#whats-proved) and [What's only tested](#whats-only-tested) have the details.

## An example
Build the program with `stet build`, which writes tmp/main. Then make a folder with one client and two campaigns. This budget is far in the future, so that you get the same figures whenever you try it.

    mkdir tmp/demo
    cat > tmp/demo/clients.csv <<END
    client,budget,first_day,last_day,time_zone
    Acme,900.00,2999-06-01,2999-06-03,UTC
    END
    cat > tmp/demo/campaigns.csv <<END
    client,campaign,share,schedule
    Acme,Search,2,
    Acme,Video,1,
    END
    echo client,campaign,as_of,spent > tmp/demo/reports.csv

Open the folder with `tmp/main tmp/demo`. Going by their shares, it proposes 600.00 for Search and 300.00 for Video.

1. Search is already chosen. Press `e`, type `150` and press Enter. That locks Search at 150.00, and leaves 750.00 for Video.
2. Press `s` to save. The screen says "Saved Acme's limits for 3 days: 900.00 in all."
3. Press `q` to quit.

The limits are now in limits.csv, and `cut -d, -f1-4 tmp/demo/limits.csv` prints them:

    client,campaign,date,limit
    Acme,Search,2999-06-01,50.00
    Acme,Search,2999-06-02,50.00
    Acme,Search,2999-06-03,50.00
    Acme,Video,2999-06-01,250.00
    Acme,Video,2999-06-02,250.00
    Acme,Video,2999-06-03,250.00

To see budgets that are under way, with reports, paces and charts, run `tmp/main --sample tmp/sample`. That fills a new folder with made-up figures for today's date, and opens it.

## The keys
| Key | What it does |
|-|-|
| ↑ ↓, ← →, `a` | Choose a campaign, choose a client, list all of the clients |
| `1` to `4` | Show the campaign's curve (`z` zooms), rhythm, daily limits or reports (PgUp and PgDn scroll) |
| `l` | Lock the campaign at its proposed total, or unlock it |
| `e`, `+` or `=`, `-` | Lock it at a total that you type, or higher or lower by 1% of the budget |
| `c`, `f` | Set its daily ceiling or floor. An empty entry removes it |
| `s` | Save this client's limits |
| `?`, `q` | Explain the columns, quit |

## The folder
You provide three files. The screen takes in any change to them within about a second.

**clients.csv** has each budget, which runs for at most 1,096 days. Days and hours are on the client's clocks. The step is an amount above 0.00, and may be blank or left out.

    client,budget,first_day,last_day,time_zone,step
    Acme,3100.00,2027-01-01,2027-01-31,Europe/Berlin,1.00

**campaigns.csv** has each campaign's share of the budget, as any numbers in proportion, and the hours in which it runs. A blank schedule means always. The two date columns may be blank or left out. Each line is a *flight*, which is a stretch of dates with one schedule. To change a schedule or take a break, end the campaign's flight and add another, as Office does here, since editing a schedule applies it to the past too.

    client,campaign,share,schedule,first_day,last_day
    Acme,Search,60,,,
    Acme,Office,40,mon-fri 9-17,,2027-01-14
    Acme,Office,40,mon-fri 9-17; sat 10-14,2027-01-18,

**reports.csv** has what each campaign had spent since the client's first day, as of some time. Add lines as reports come, in any order of time. A later line for the same campaign and time is a revision. Times may have an offset.

    client,campaign,as_of,spent
    Acme,Search,2027-01-06 18:00,340.10
    Acme,Office,2027-01-06T17:00Z,190.00
    Acme,Search,2027-01-06 18:00,352.75

The program writes **locks.json** whenever a lock, a ceiling or a floor changes, and **limits.csv** at `s`. That has a `limit` for each `client`, `campaign` and `date`, which applies from `counts_from`. So the limit for the day when you save is for the rest of that day. If your ad platform counts from midnight, add what that day had already spent.

A save also copies the rows that it replaces to **replaced_limits.csv**, if they had begun to count. They're dropped once they're from before the client's first day and their campaign has reported since. Keep that file with limits.csv, since removing either forgets what its limits allowed.

## How the figures are worked out
NOTES.md has the finer points of these rules.

### Shares and goals
The unlocked campaigns always share what the locks leave. Each is brought as near as it can be to its share, so one that's behind catches up.

A campaign whose scheduled time in the budget is over shows "ended", and what it didn't spend goes to the others' goals. One that will run again keeps its whole share, despite a break or an early last day, since the files can't tell a cut from a short run that was planned. If you've cut it short, lower its share or lock it.

### Estimates
What a campaign has spent since its newest report is estimated by its rhythm, at the *level* of this budget's last week of reports. A break doesn't use up that week. Until this budget has a day of reports, the campaign's share fills in. Reports from before the first day only teach which hours cost more than others, and their size counts for nothing.

Until a report covers it, the time that saved limits covered is estimated at no less than they allowed. That money is *held*, so that it isn't offered again. A campaign that isn't using its limits gets it back with its next report.

### Reports that look wrong
A figure such as the 0.00 in 200.00, 0.00, 400.00 is *out of line*, and the reports page marks it. It teaches nothing, and the warnings about fallen totals and saved limits skip it, even if it came as a revision.

A total that falls counts as a credit, so that money is proposed again. A credit can't be told from a stray newest report, so the screen says which campaign's total has fallen, and how far. Check it before you save, and revise the report if it's wrong.

### Warnings about saved limits
Saved limits don't change by themselves, so save again after you set a ceiling or a floor, or change a step. The list of clients says "too high" if a client's saved limits would now pass its budget, or are above a ceiling. Its own screen says which. An estimate that passes a campaign's limits by less than the client's step doesn't count toward that.

### Forecasts
A campaign's forecast is what it will have spent by the last day if it goes on as it has lately, within its proposed limits. Forecasts never assume faster spending than lately, so giving a campaign more than it has been spending doesn't raise its forecast, even if its old limits were all that held it back.

The client's forecast is under its balance. If that's more than 5% short of the budget, the amount is shown there and in the list of clients. The chosen campaign's is beside the page titles, and the table has them all if it has room.

### Ceilings and floors
A ceiling (▲) is the most that a campaign is offered for a day, and a floor (▼) the least. These are its *bounds*. Today's are cut to what's left of its scheduled time. The table marks the campaigns that have them, and the limits page gives the amounts and marks the days that are at one.

No ceiling is ever passed, even for a lock. Locks are paid first, and then the unlocked campaigns' floors. Either kind is cut in proportion if there's too little. Otherwise each unlocked campaign is brought as near to its share as its bounds allow, and money that none has room for is shown as unplaced. A ceiling also lowers a goal that it puts out of reach.

### Round limits
Give a client a `step` in clients.csv, such as 1.00 or 5.00, to get limits that are quick to type. Each campaign's limits are worked out as usual, and their running total is then rounded to the nearest multiple of the step, so the rounding doesn't pile up. Its last day with scheduled time takes whatever remains, odd cents and all. So 304.00 over five days at a step of 5.00 is 60.00, 60.00, 60.00, 65.00 and 59.00. Locked campaigns are rounded too, and no total, goal or forecast changes.

Ceilings, floors and the campaign's total come before the step. A day is rounded the other way if they need it, and gets an amount that isn't a multiple if neither way will do, as when it's held at a ceiling of 62.00.

The rounded limits are what's shown and saved, and the limits page names the step.

## Known limits
- A real upward revision can be out of line, as when 300.00, 350.00 and 375.00 become 390.00, 350.00 and 375.00. It lowers the proposal, but the warning about saved limits skips it until another report bears it out.
- If a budget begins on a scheduled day that normally costs nothing, that day's 0.00 sets the level. Until a costlier day is reported, nothing is estimated beyond what saved limits allowed.
- All reports from before the first day are taken as one budget. So a November that was much larger than December, or a December that ran out early and was reported daily, makes some weekdays look costlier than they are.
- If a budget's only reports are 500.00 and then 0.00, the 500.00 is out of line. No fall is warned of, though the whole budget is proposed again.
- The total at midnight is guessed from the reports on each side of it. So noon reports that are exactly on rounded limits can give a small warning that the budget would be passed.
- If a last day is moved into the past, the later saved limits stay, and `s` can't remove them.
- Nothing warns when saved limits pass a new lock or an earlier last day, or when they and the held money pass a budget that's been cut.
- A late launch, two stray reports in a row or a raise in limits can be learned as a rhythm.
- At a few narrow widths, such as 55 columns, a long calendar cuts off Monday's amount.

## What's proved
The proofs begin with a client's budget, campaigns, reports, locks, bounds and saved limits, and end with the rows that go into limits.csv. Reading those from the files, and handing the right ones to the proposal, is only tested. The proofs don't rule out a crash. They take the time zone library's word for what the clocks show, and cover the years 1 to 9997.

The rules for limits hold both of the proposal and of the rows that a save works out, with or without a step.

- **Never over.** A client's limits add up to no more than its budget less the reported and estimated spending, to the cent. None is negative, and all are zero once the budget has been passed. Every listed campaign is counted, from its own reports, and never at less than its newest figure for the period. The estimate isn't negative.
- **Money that may be gone.** What a campaign's saved limits have allowed since its newest report isn't proposed again. That goes by its rhythm and by campaigns.csv as it is now, so removing or renaming the campaign, or editing its schedule, can free that money. A save keeps a record of each of this budget's limits that had begun to count.
- **Revisions.** A report replaces its campaign's figure for that time, and no other figure. What's reported is never a sum. It's the highest of these in the period: the newest report up to now, any older one that was raised after that one last arrived, and any that's dated in the future.
- **Sharing.** The limits and the unplaced money add up to exactly what's left. Nothing is unplaced while an unlocked campaign can still run and has no ceiling, or has room under it. A campaign gets nothing for a day on which it has no scheduled time left.
- **Paying locks.** If there's enough for all of the locks, a locked campaign that can still run is brought to exactly its total, or as near as its ceiling allows. One that has passed its total gets nothing. If there isn't enough, what the locks still need is cut in proportion, to within a cent, and the other campaigns get nothing.
- **Bounds.** No limit is above its ceiling, whatever is locked. If what the locks leave covers all of the floors, each unlocked campaign gets at least its floor on every day that it runs. Today's bounds are cut to the scheduled time that's left, by the rhythm, and rounded down.
- **Steps.** Rounding to a step changes no campaign's proposed total, and moves each of its running totals by less than a step. That limits come out as multiples of the client's step, and stay as they were if it has none, is only tested.
- **Saved rows.** Each campaign has one row for each of the period's days from today on, with its own limit for that date and the time from which that counts. The client has no other rows in limits.csv. The other clients' rows are kept, there and in replaced_limits.csv.
- **Hours off.** What's due counts only the time in which the campaign was scheduled to run, up to its newest report. A campaign that hasn't ended is behind exactly when it has spent under 95% of that, and has no pace without a report. So no night, weekend or break makes it behind by itself. It can still become behind while it's off, if its goal rises, its rhythm changes or its reported total falls.
- **Ended campaigns.** While a budget runs, a campaign has ended exactly if it had scheduled time in it and has none left. It then has no pace, and its goal is its reported plus estimated spending. Until the budget ends, only a campaign that can still run is behind.
- **Setting a lock.** The campaign is left locked at just that total, or with no lock if it's removed. No other lock and no bound changes. Looking up a client's locks gives only its own, for its current budget.
- **Setting a bound.** An entry that's accepted leaves that bound at just what was entered, and one that's refused changes nothing. A floor is never above its ceiling. No lock and no other campaign's bounds change. Looking up a client's bounds gives only its own, for its current budget. That an entry keeps the campaign's other bound, and is refused just when it would cross that one, is only tested.
- **Saving.** `s` saves nothing while a problem with a file is on record. A report of this period's spending by a listed client's unlisted campaign is refused. Only `s` saves limits. Nothing else writes a file, except saving a lock or a bound, and `--sample`.

## What's only tested
These jobs have tests, but no proof.

- **The files' text** is only tested. That includes reading schedules and times, gathering a campaign's flights, numbering the reports as they arrived and noticing a problem, such as a budget that's too long. Generated reports and locks are followed from text to text and compared with a plain model. Generated dates and breaks are compared with the clocks, across clock changes.
- **Saves** are tested to read the files again first. Saves that happen at once or are cut short are tested to leave the files whole, keep what others have saved, and neither forget a limit nor count one twice. Bounds that are set at once are tested to keep each other, and not to cross.
- **Held money** is tested to be no more than it should, and the same on each manager's screen. Generated saves, locks, restarts and late reports are compared with a model of an ad platform.
- **Reports that are out of line** are generated at any time and of many sizes. The tests check which ones are marked, that they teach nothing, and that the warning about saved limits skips them.
- **The rhythm and the estimate** are tested for how well they fit. The tests also check that nothing is estimated for time off, and that reports during it don't change the rhythm. Generated cases check that an earlier budget's size and a flight for other dates change no figure, and that a day of reports sets the level whatever the share, breaks and hours are.
- **Forecasts** are only tested, and so are the goals of the campaigns that haven't ended, with or without ceilings.
- **How the remainder is divided** among the unlocked campaigns and their days, within their bounds, is compared with a model that hands out a cent at a time. The tests also check how floors are cut, and that without bounds or a step the limits are those of the plain rule.
- **Rounding** is tested to use the client's own step, to follow the rule for running totals wherever that fits the bounds, and to change no goal or forecast. Generated limits, bounds and days off are compared with that rule as it's worded.
- **The screen, its keys and its warnings** are only tested. That includes the balance and the shortfalls that it shows, which totals have fallen, whether saved limits still fit the budget and the ceilings, with or without a step, and that it uses the current reports, locks and bounds.

`stet prove` checks the proofs, and `stet test --scripts` runs the tests.

## Speed
These timings are for 500 campaigns that are spread over many clients. With a million reports, the program starts in under a second and uses about 350 MB. The screen pauses for about as long whenever reports.csv changes, since it's read again in full. With 1,096 days of limits saved for each campaign, a save takes about a second. If all of the campaigns are one client's, starting and saving take several times as long.
