# Reviews

## 7 January 2027, of 822bb08
Two bugs, neither in the step. Unless it says otherwise, each case has client A, with 3,100.00 from 1 to 31 January 2027 in UTC and no step, and one campaign, S, that runs at all hours. Times are 00:00 unless given.

### Bugs
**1. An earlier budget's reports set how much this one is thought to have spent.** It's 4 January, no limits are saved, and these are the only reports, from a December budget that ran out early:

    A,S,2026-12-20 00:00,3100
    A,S,2026-12-27 00:00,3100

- Right answer: 300.00 is estimated and 2,800.00 proposed, as with no reports. README.md says that "reports from before the first day only teach the rhythm", and these make no hour costlier than another.
- What it did: it estimated 0.00, and `s` saved all 3,100.00 for the 28 days left. It forecast 0.00, and the list of clients no longer counted S under "No report".
- It goes the other way too. Report 1,000.00 more at each midnight from 2 December to 1 January (31,000.00), and then 100.00 and 200.00 as of 2 and 3 January. At 22:52 on 7 January it estimated 3,878.83, showed "978.83 over" and proposed 0.00 for every day. Without December's lines it estimated 495.31, and proposed 100.00 a day.
- NOTES.md's "level of the last week of reports" doesn't say which budget's. If that's meant to include an earlier one, README.md is wrong, and the owner should decide on these two results.

**2. A report that's marked "out of line" hides the warning that saved limits would pass the budget, or sets it off falsely.** S reports 100.00 and 200.00 as of 2 and 3 January. Save on 3 January, which gives 100.00 a day. Then add these lines, and look at 06:00 on 4 January:

    A,S,2027-01-03 00:00,260
    A,S,2027-01-03 18:00,335
    A,S,2027-01-04 00:00,0
    A,S,2027-01-04 06:00,385

- Right answer: a warning of about 60.00, since the revised 260.00 and the 2,900.00 of saved limits make 3,160.00. NOTES.md says that the screen warns once later reports show this, and that a report that's out of line teaches nothing. Without the 0.00 line, it warns of 60.10.
- What it did: it marked the 0.00 "out of line", gave no warning, and listed the client as "saved".
- For the false warning, add only 3000 as of 4 January and 325 as of 06:00. S is exactly on plan and the 3,000.00 is marked, but it said "The saved limits would now pass the budget by 2,700.00", and listed the client as "too high".

### For the owner to decide
These follow README.md and NOTES.md, but could hurt a user. Each was seen.

- **Should a newest report that falls be warned of?** After 100.00 to 500.00 as of 2 to 6 January, a stray 0.00 as of 7 January counts as a credit. `s` saves the whole 3,100.00 again, with no word of the fall.
- **Should the warning count held money once a budget is cut?** With a budget of 2,830.00, S reports 10.00, 20.00 and 30.00, and 100.00 a day is saved on 4 January. Cut the budget to 2,600.00. On 7 January the screen has 2,270.00 left, and 2,500.00 of saved limits are still to come, but nothing warns of that.
- **Should taking out a campaign with saved limits be refused or warned of?** Save S and T at 50.00 a day each on 1 January. On 4 January, S reports 150.00, and T is taken out before it has reported. The 150.00 that T was allowed is offered again, and 2,949.99 is saved. Editing a schedule frees held money too: with S alone, a change to `mon-fri` lowers its estimate from 300.00 to 147.63.
- **Should two stray reports in a row be out of line?** With 100.00, 200.00, 0.00, 0.00, 500.00 and 600.00 as of 2 to 7 January, neither is marked. Mondays get 0.71, and Tuesdays 320.62.
- **Should pace and the warning allow for the step?** Save the ticket's case 2, whose limits total exactly the budget. On 12 January, with no report, they "would now pass the budget by 0.80". And 93.00 for January at a step of 5.00 begins 5.00, 0.00, so a campaign that spends just that is "ahead 66%" and then "behind 16%". Its days of 0.00 are also learned as cheap weekdays.
- **May a campaign become behind while it's off?** With 4,200.00, O on `mon-fri 9-17` has reported 600.00 and T 800.00 as of Saturday 9 January, which is T's last day. O is "on pace" on Saturday and "behind 36%" on Sunday, since T's ending raised its goal.
- **Should correcting a first day keep the bounds?** Moving it from 1 to 2 January drops a ceiling of 10.00 without a word, and the proposal goes from 310.00 to 3,100.00.
- **Should an invisible character in a client's name stop a save, as other near misses do?** A report whose line begins with a byte order mark, as an appended export's can, is left out. The screen says only that "A" isn't listed, and `s` saves.

### What else was tried, with no bug found
The built program was run in a terminal, and cases that need a set time in a `Session`.

- 250 random clients, each with and without a step, with locks, bounds, days off and clock changes, saved by two running programs at once. All 644 campaigns kept their totals and ceilings, no save was lost, and the limits were the ticket's wherever those fit. The rest come under the open questions in NOTES.md.
- Odd steps, times and names, extra cells, repeated columns, CR LF, reports.csv twice over, and empty or cut files. A limits.csv that's cut between rows, or has its rows twice, is taken as it stands, so too little or too much is held.
- Links, and replacing the folder while it's open. A limits.csv or locks.json that's a link within the folder can be read, but saving says "access is denied". A rewrite of reports.csv that keeps both its size and its time isn't seen until `s`.
- 500 random actions on the sample, at sizes from 1 by 1 to 200 by 60, and keys pressed in dialogs.
- A million reports and 1,096 days of saved limits for 500 campaigns. Among 250 clients, starting took 0.2 s and saving 1.3 s. With all in one client they took 2.3 s and 9.2 s, where README.md says about a second.

## 8 January 2027, of b5ba402
Four more bugs. The code hasn't changed since the review above, so its two still stand. The cases have the same client, campaign and times as there, unless they say otherwise.

### Bugs
**1. A campaign's line for dates outside the budget changes its estimate, its forecast and what's saved.** S spends 200.00 each weekday, and has reported at every midnight up to 14 January (1,800.00). It's 18 January, and no limits are saved. campaigns.csv has:

    A,S,1,mon-fri 9-11,2027-01-01,2027-01-31
    A,S,1,,2027-02-01,

- Right answer: 400.00 is estimated for Thursday and Friday, and 900.00 is proposed, as it is without the second line. NOTES.md has the estimate at "the level of the last week of reports", and February's hours have nothing to do with January's spending.
- What it did: it estimated 338.89, and `s` saved 961.11 with no warning. That takes the client 61.11 over its budget.
- At 10.00 a weekday (90.00 reported), the second line raises the estimate from 20.00 to 180.56, and the forecast from 210.00 to 1,173.34. README.md says that "forecasts never assume faster spending than lately".
- A line that ended last June does the same, even after five weeks of reports. Adding a line is how README.md says to change a schedule.
- The rhythm page also shows S running in all 168 hours, with no hour off.

**2. The first report after a break makes it forget how fast the campaign spends.** S spends 200.00 a day, and has reported at every midnight up to 11 January (2,000.00). It's 20 January, no limits are saved, and campaigns.csv has:

    A,S,1,,,2027-01-10
    A,S,1,,2027-01-18,

It rightly estimates 400.00 and proposes 700.00. Now add a report that's at just the same rate:

    A,S,2027-01-18 01:00,2008.33

- Right answer: about 391.67 is estimated, and still 700.00 proposed. Every report says 200.00 a day. NOTES.md lets the share fill in only "until there's a day of reports", and there are ten.
- What it did: it estimated 258.73 and proposed 832.94, which is 132.94 more than is left.
- At 10.00 a day (100.00, and then 100.42), that report raises the estimate from 20.00 to 243.16, and the forecast from 240.00 to 1,833.66. No report has shown faster spending, so README.md rules that out, however "the last week of reports" is read.

**3. When a budget is ended early, it says "Save again" and then refuses to.** S has reported 700.00 as of 8 January. Save at 00:24 that day. The client then cancels, so change its line to `A,700,2027-01-01,2027-01-07,UTC,`.

- Right answer: `s` takes out the limits that it warns of, or else the warning says what will. limits.csv still allows 2,398.29 from 8 to 31 January, for a budget that's all spent.
- What it did: it said "The saved limits would now pass the budget by 2,398.29. Save again.", and `s` said "Not saved. There are no days left." The 24 rows stayed.
- If only the last day is changed, nothing warns of those rows, and the list of clients says "saved".

**4. At some widths, the limits page cuts off each Monday's amount.** Give A 45,059.25 from 1 February 2027 to 31 January 2028, and press `3` in a terminal of 55 by 24.

- Right answer: 123.45 for every day, since managers type these in by hand. It's whole at 56 columns.
- What it did: every Monday read `123.…`. So do limits of 1,234.56 at 69 columns, and 123,456.78 at 83. Each calendar was long enough to scroll.

### For the owner to decide
These follow README.md and NOTES.md, but could hurt a user. Each was seen. The last three are on 8 January, just after midnight.

- **Should it warn when the saved limits no longer fit a lock or the last day?** Save S and T with 350.00 spent each, and then lock S at 400.00. Its saved limits still take it to 1,550.00, with no warning. Or save S alone, and move the last day to 15 January. Two thirds of the saved money is then for days after the budget, again with no warning. The list of clients says "saved" for both, and also when saved limits are above a ceiling.
- **Should a campaign that spends just its limits set off "would now pass the budget"?** With 4,090.00, S reports 15.00, 25.00 and 35.00 at noon on 2 to 4 January. Saving on 5 January gives 150.00 a day. Its noon report of 115.00 is exactly on that plan, but it warns of 17.97 and says to save again. The limits that it then proposes run from 34.08 on Sundays to 490.43 on Tuesdays, since the raise is learned as a rhythm.
- **Should a late launch be learned as cheap weekdays?** S reports 0.00 as of 2 to 4 January, and then 100.00 more each day. Fridays to Sundays get 0.87 and the other days 224.13. If the platform keeps to those, no report can correct them.
- **Should a campaign that's locked at 0.00 be estimated at its share?** T never reports, since it was never launched. It's still estimated at 350.87, which S isn't offered.
- **Should a lock count in the goals once its campaign is moved out of the budget?** Lock T at 1,550.00 before it begins, and then put off its first day to February. S is proposed all that's left, but its goal stays 1,550.00, so it's "on pace" at half the rate that the budget needs.

### What else was tried, with no bug found
The built program was run in a terminal, and cases that need a set time in a `Session`.

- 150 random clients in eight time zones, with budgets, shares, steps and bounds from the least to the most, breaks, overnight hours, and reports with parts of a second or from the years 27 and 9999. Each had every page and zoom drawn. Nothing crashed, and none of the 108 that had days left to save passed its budget or was warned of straight after.
- 30 runs of saves that were stopped by SIGKILL, SIGTERM or SIGHUP. Each time the folder opened again, with as many rows in limits.csv and no stray file. New files follow the umask, and a save keeps limits.csv's permissions.
- Near misses for times, amounts and time zones, such as `06:00 PM`, a date with only an offset, `1e3` and `UTC+1`. Each was refused or read rightly, though `1.000` is taken as 1.00.
- Paging through a year of limits, and a month of saved limits with no report.
- Many clients, with ten campaigns and a month of saved limits each. The list of clients took 0.5 s for 500 of them, and 4.8 s for 2,000.
