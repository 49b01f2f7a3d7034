# Notes

## Open questions
There are none.

## What must always hold
1. The limits proposed for a client never add up to more than what's left of its budget, to the cent, whatever is locked.
2. The limits and the unplaced money add up to exactly what's left, and nothing is unplaced while an unlocked campaign has room.
3. A locked campaign gets exactly what it was locked at, as long as its ceiling allows that and the budget can pay for it.
4. No proposed limit is ever above its ceiling, whatever is locked. An unlocked campaign gets at least its floor on every day that it runs, if what the locks leave covers all of the floors.
5. A step never changes a campaign's proposed total, its goal or its forecast. Without a step, no limit is rounded.
6. Proposed limits never include money that saved limits have let a campaign spend since its newest report, however often anyone saves.
7. Saving one client's limits or one lock never loses another's, even if two managers save at once.
8. A revised report replaces the earlier figure. It's never added to it, and a late report never hides a newer one.
9. A report that's out of line teaches nothing, and neither hides nor causes the warning that saved limits would pass the budget.
10. A campaign is never called behind for hours in which it wasn't scheduled to run, nor while a budget runs in which it has ended. It's given no money for a day on which it doesn't run.
11. The size of the reports from before the first day changes no estimate, forecast, pace or limit, beyond rounding. Once a campaign has a day of usable reports in this budget, those set its level, whatever its share, its breaks or its flights for other dates.

## Other rules
These are the ones that SPEC.md and README.md don't give.

### Reports
- A report as of the budget's very start belongs to the one before, and one after its end is ignored. One that's dated in the future is pointed out, and frees nothing that's held until its time comes.
- A report is out of line if the total before it in time is no more than the total after it, and its own is below the first or above the second. That compares current figures, and this budget's start counts as 0.00. Reports from before the budget are compared only with each other, as are those from after it, and neither kind has a known start. The intervals on both sides of such a report teach nothing, but outside the warnings it counts as reported like any other.
- An interval in which the total falls teaches nothing. While a budget runs, the warning of a fall gives how far the reported total is below the highest of that budget's reports that isn't out of line, and doesn't stop a save. Of more than five falls, it gives the count and the sum, and names four, which follow the chosen campaign.

### Estimates
- The rhythm comes from the last eight weeks of reports. With none, all scheduled hours are alike. The earlier budget and this one are first brought to the same size, by comparing like hours. If either spent nothing, it teaches no rhythm.
- The level's week leaves out the dates that none of the campaign's flights covers, and goes further back if it has less than a day of usable reports. A day of reports is all of one date's scheduled time, or parts of several dates' that add up to a whole. The *usual estimate* follows the rhythm at that level, and is rounded up. Locks and bounds don't change it.
- A flight changes no figure, nor the rhythm page, unless its dates meet the budget or the time between the campaign's first and last reports from before it. A campaign with no such flight has every hour off on that page.
- For the time since a campaign's newest report (or the budget's start) that saved limits covered, taken as a whole, the estimate is the larger of the usual one and what those limits allowed. Other time gets the usual estimate. A bound or a step doesn't change what's held.
- A limit covers its campaign's scheduled hours from `counts_from` to the end of its day, or until a later save replaced it. Part of that time counts in proportion to the rhythm, and each part is rounded up. A save's time is by the clock of whoever saved.
- Giving a campaign a last day keeps its money held, where taking it out of campaigns.csv doesn't. Once it has reported in this budget, taking it out stops all saving.

### Paces, goals and forecasts
- A campaign is ahead if it has spent over 105% of what was due at its newest report. What's due is rounded down, so 6 of 31 days at a goal of 2,800.00 is 541.93. A pace's percentage is left out from 1,000% on.
- An ended campaign's goal is its spending even if it's locked, and only the goal's color then shows the lock. Once the budget has ended, it's judged like any other. Any other campaign's goal is its lock, or else its share of the budget less the ended campaigns' goals and the other locks. A campaign that's never scheduled in the period has no share.
- Until the budget ends, a goal, even a locked one, is at most the campaign's reported and estimated spending plus what its ceiling still allows. The other unlocked campaigns' goals share the difference. A locked goal that's lowered keeps the lock's color, but not the word "lock". Floors change no goal. Paces go by these goals, so they move as a ceiling's room goes unused.
- A campaign's forecast is what's reported, plus the usual estimate, plus the lesser of its proposed total and its usual spending in the scheduled time left. A client's is the sum. A forecast that's short is warned of even before the budget begins, but not once it has ended.

### Locks, bounds and steps
- A lock holds the campaign's total for the whole period, so its daily limits still move when its own spending does. If its ceiling leaves it short, the screen says how far. A campaign that can't run again leaves its money to the others, even if it's locked.
- Either bound may be 0.00. An entry that would put the floor above the ceiling is refused, going by what's saved at that moment.
- A floor is part of a campaign's share, and is ignored while it's locked. If the locks leave too little for the floors, those take it all, cut in the same proportion for every campaign and day, and the screen says how much is missing.
- What a bound takes from one campaign's share, or adds to it, the other unlocked campaigns make up by their shares. Unplaced money doesn't stop a save, and isn't warned of once the budget has ended.
- A campaign's days follow its rhythm, except that a day which would pass a bound stays at it, and its other days share the difference by the rhythm. A step rounds them after that.
- With a step, the running totals begin with today, and a half rounds up. A limit isn't rounded to the nearest multiple if it would be negative, above its ceiling or below its floor, or would force a later day to be. If the other way won't do either, it gets the nearest amount that will, and later days are multiples again where they can be. A floor doesn't hold rounding back while its campaign is locked or the floors are cut.
- A lock or a bound is saved at once, and other managers' screens follow it. It applies only while the client has the first day that it was set for. It comes back with that day, unless another has replaced it meanwhile. A campaign's new lock replaces its old one, and a new bound replaces both of its old bounds.

### Saved limits
- Saving works the limits out again from the files as they are then. If two managers save one client, the later wins. A save drops any column that someone has added to limits.csv.
- The warning that saved limits would pass the budget goes by reports and the usual estimate, so held money never sets it off. It's worked out as if this budget's reports that are out of line had never come, so its estimate does learn from the time across them. But on the day of a save, it estimates no more for the time before the save than a save would, so saving again always clears it. If a campaign's usual estimate passes its saved limits by less than a step, it's taken to have spent just those, comparing from its newest report or the last save, whichever is later. An excess that reports show is warned of, however small.
- The screen also warns while a saved limit for one of the budget's days after today is above its ceiling, and if a campaign or a day has been added that has none.

### Files
- A line of reports.csv that can't be read is named, and the others are used, but no limits can be saved until it's mended. That includes an empty file, a last line with no line break, a date with no time, and a time that the clocks skip or repeat unless it has an offset.
- Reports for a client that isn't listed are ignored, and pointed out. But a blank client, or one that differs from a listed one only in case, padding or how an accent is encoded, is a line that can't be read.
- A mistake in any other file stops the program from starting. If it's already running, it keeps its last figures, says that they're out of date and saves nothing. A damaged file is never written over.
- A step that isn't allowed is such a mistake, and so is a budget of more than 1,096 days, counting both ends. The message for that names the client and the limit.
- Schedules are in whole hours. Hours such as 22-2 run into the next day, but a flight's dates cut them at midnight, so its first day includes 0-2.
- locks.json names bounds only while there are some. A release from before bounds or steps refuses a folder that has them, so it can't save limits that ignore them.
- A file can't be a link to somewhere outside the folder.
- Amounts have two decimal places and no currency, and are at most 1,000,000,000,000, so that sums can't overflow.
