# Notes

## Open questions
There are none.

## What must always hold
1. The limits proposed for a client never add up to more than what's left of its budget, to the cent, whatever is locked.
2. The limits and the unplaced money add up to exactly what's left, and nothing is unplaced while an unlocked campaign has room.
3. A locked campaign gets exactly what it was locked at, as long as its ceiling allows that and the budget can pay for it.
4. A revised report replaces the earlier figure. It's never added to it, and a late report never hides a newer one.
5. A campaign is never called behind for hours in which it wasn't scheduled to run, and it's given no money for a day on which it doesn't run.
6. Saving one client's limits or one lock never loses another's, even if two managers save at once.
7. Proposed limits never include money that saved limits have let a campaign spend since its newest report, however often anyone saves.
8. A report that's out of line teaches nothing.
9. While a budget runs, a campaign that has ended is never called behind.
10. No proposed limit is ever above its ceiling, whatever is locked.
11. An unlocked campaign gets at least its floor on every day that it runs, if what the locks leave covers all of the floors.
12. A step never changes a campaign's proposed total, its goal or its forecast. Without a step, no limit is rounded.
13. The size of the reports from before the first day changes no estimate, forecast, pace or limit, beyond rounding.
14. Once a campaign has a day of usable reports in this budget, this budget's reports set the level of its usual estimate, whatever its share, its breaks, its lines for other dates or the size of an earlier budget.
15. A report that's out of line neither hides nor causes the warning that saved limits would pass the budget.

## Other rules
- A budget runs for at most 1,096 days, counting both ends. A longer one is a mistake in clients.csv, and the message names the client and the limit.
- What's left of a budget is the budget, less what's reported, less the estimate of what's been spent since.
- A cumulative total starts with the client's first day. A feed of lifetime totals would make the budget look more spent than it is.
- If an older report is raised to more than the newest one says, the higher figure counts until the newest is sent again or a newer one comes, even if that undoes a credit. An older report that's only late, lowered or repeated doesn't count.
- A lock holds the campaign's total for the whole period. Its daily limits are what's left of that total, so they still move when its own spending does.
- Today gets a limit, for the rest of today. An ad platform that counts from midnight needs today's spending added to it.
- A campaign is behind or ahead if it's more than 5% from what was due at its newest report. So a late report doesn't change its pace, and one with no report has none.
- What's due is rounded down, so 6 of 31 days at a goal of 2,800.00 is 541.93.
- Until the budget ends, a campaign that was scheduled in it and has no scheduled time left in it shows "ended", and is nowhere counted as behind or ahead. Its goal is its reported plus estimated spending, even if it's locked, and only the goal's color then shows the lock. Once the budget has ended, it's judged like any other.
- Any other campaign's goal is its lock, or else its share of the budget less the ended campaigns' goals and the other locks. A campaign that's never scheduled in the period has no share.
- Until the budget ends, a goal, even a locked one, is at most the campaign's reported and estimated spending plus what its ceiling still allows. The other unlocked campaigns' goals share the difference. A locked goal that's lowered keeps the lock's color, but not the word "lock". Floors change no goal. Paces go by these goals, so they move as a ceiling's room goes unused.
- A campaign's forecast is what's reported, plus the usual estimate (without money that's only held for saved limits), plus the lesser of its proposed total and its usual spending in the scheduled time left. A client's is the sum. Until the budget ends, and even before it begins, one that's more than 5% short of the budget is warned of, with the amount, which the list of clients shows too.
- The rhythm comes from the last eight weeks of reports. With none, all scheduled hours are alike. Those from before the first day are taken as one budget, and it and this one are brought to the same size first, by comparing like hours. If either spent nothing, it teaches no rhythm.
- A campaign's line changes no figure, nor the rhythm page, unless its dates meet the budget or the time between the campaign's first and last reports from before it. A campaign with no such line has every hour off on that page.
- The usual estimate follows the rhythm at the level of the last week of this budget's reports, and is rounded up. Until it has a day of reports, the campaign's share of the budget fills in. Locks and bounds don't change it.
- That week leaves out the dates that none of the campaign's lines covers, and goes further back if it has less than a day of usable reports. A day of reports is all of one date's scheduled time, or parts of several dates' that add up to a whole.
- For the time since a campaign's newest report (or the budget's start) that saved limits covered, taken as a whole, the estimate is the larger of the usual one and what those limits allowed. Other time gets the usual estimate.
- A limit covers its campaign's scheduled hours, as campaigns.csv now gives them, from `counts_from` to the end of its day or until a later save replaced it. Part of that time counts in proportion to the rhythm, and each part is rounded up. A save's time is by the clock of whoever saved.
- Nothing is held for a campaign that's taken out of campaigns.csv, or renamed, before it reports, since its schedule is then unknown. Giving it a last day keeps the money held. Once it has reported in this budget, taking it out stops all saving.
- A total may fall, as after a credit. The newest figure counts, and that interval teaches nothing.
- While a budget runs, the screen warns of each campaign whose reported total is below one of that budget's reports that isn't out of line, with how far it's below the highest. It doesn't stop a save. Of more than five, it gives the count and the sum, and names four, which follow the chosen campaign.
- A report is out of line if the total before it in time is no more than the total after it, and its own is below the first or above the second. The intervals on both sides of it teach neither the rhythm nor the estimate, and the reports page marks it. It counts as reported like any other, except in the warnings.
- That compares current figures within one period. This budget's start counts as 0.00. The reports from before it are compared only with each other, as are those from after it, and neither has a known start.
- A report that's dated in the future, but within the period, counts as spent and is pointed out, but frees nothing that's held until its time comes. One as of the period's very start belongs to the period before, and one after its end is ignored.
- A lock asks for no more than its ceiling allows, and the screen says how far short that leaves it. If the locks ask for more than is left, they're all cut in the same proportion, and the other campaigns get nothing. A campaign that can't run again leaves its money to the others, even if it's locked.
- A bound, which is a daily ceiling or floor, applies to each day on which the campaign has scheduled time left. Today's is cut to the part of today's scheduled time that's left, by the rhythm, and rounded down. Either may be 0.00. An entry that would put the floor above the ceiling is refused, going by what's saved at that moment.
- Floors are paid from what the locks leave, and a locked campaign's is ignored. If that's too little, they take it all, cut in the same proportion for every campaign and day, and the screen says how much is missing.
- Otherwise each unlocked campaign's total for the period is brought as near to its share as its bounds allow, and the others make up the difference by their shares. A floor is part of that total. Money that no unlocked campaign has room for is "unplaced", as it is when none can run, and doesn't stop a save.
- A campaign's days follow its rhythm, except that a day which would pass a bound stays at it, and its other days share the difference by the rhythm. A step rounds them after that.
- With a step, each running total of a campaign's limits, from today on, is rounded to the nearest multiple, with a half going up. A day's limit is its rounded total less the one before, and the last day with scheduled time takes what remains. That goes for locked campaigns too.
- Ceilings, floors and the budget come before the step. So a limit isn't rounded that way if it would be negative, above its ceiling or below its floor, or would force a later day to be. It's then rounded the other way, or if that won't do either, gets the nearest amount that will. Later days are multiples again where they can be, and the running total stays less than a step from the unrounded one. A floor doesn't hold rounding back while its campaign is locked or the floors are cut.
- A step that isn't blank or an amount above 0.00 is a mistake in clients.csv.
- A lock or a bound lasts until it's removed or the client's first day changes. It's saved at once, and other managers' screens follow it.
- Saving works the limits out again from the files as they are then, and replaces all of that client's rows. If two managers save one client, the later wins.
- Saved limits don't change by themselves. The screen warns once later reports or estimates show that they'd pass the budget, and if a campaign or a day has been added that has none. That first warning goes by the usual estimate, so money that's held for saved limits never sets it off.
- That warning is worked out as if this budget's reports that are out of line had never come, so its estimate does learn from the time across them. But on the day of a save, it estimates no more for the time before the save than a save would, so saving again always clears it.
- For that warning only, a campaign is taken to have spent what its saved limits allowed if its usual estimate passes that by less than a step. They're compared from its newest report or the last save, whichever is later. An excess that reports show is warned of, however small.
- A bound or a step changes neither the saved limits nor the money that's held for them. The screen warns while a saved limit for one of the budget's days after today is above its ceiling.
- A line of reports.csv that can't be read is named, and the others are used, but no limits can be saved until it's mended. That includes an empty file, a last line with no line break, a date with no time, a time that the clocks skip or repeat unless it has an offset, and this period's spending by a campaign that isn't listed.
- Reports for a client that isn't listed are ignored, and pointed out. But a blank client, or one that differs from a listed one only in case, padding or how an accent is encoded, is a line that can't be read.
- A mistake in any other file stops the program from starting. If it's already running, it keeps its last figures, says that they're out of date and saves nothing. A damaged file is never written over.
- Schedules are in whole hours. Hours such as 22-2 run into the next day, but a line's dates cut them at midnight, so its first day includes 0-2.
- Saving drops any column that someone has added to limits.csv.
- A file can't be a link to somewhere outside the folder.
- Amounts have two decimal places and no currency, and are at most 1,000,000,000,000, so that sums can't overflow.
