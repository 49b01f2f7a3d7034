# Reviews

## 7 January 2027, of 822bb08
Two bugs, neither in the step. Unless it says otherwise, each case has client A, with 3,100.00 from 1 to 31 January 2027 in UTC and no step, and one campaign, S, that runs at all hours. Times are 00:00 unless given.

### Bugs
**1. An earlier budget's reports set how much this one is thought to have spent.** It's 4 January, no limits are saved, and these are the only reports, from a December budget that ran out early:

    A,S,2026-12-20 00:00,3100
    A,S,2026-12-27 00:00,3100

- Right answer: 300.00 is estimated and 2,800.00 proposed, as with no reports. README.md says that "reports from before the first day only teach the rhythm", and these make no hour costlier than another.
- What it did: it estimated 0.00, and `s` saved all 3,100.00 for the 28 days left. It forecast 0.00, and the list of clients no longer counted S under "No report".
- It goes the other way too. Report 1,000.00 more at each midnight from 2 December to 1 January (31,000.00), and then 100.00 and 200.00 as of 2 and 3 January. At 22:52 on 7 January it estimated 3,878.83, showed "978.83 over" and proposed 0.00 for every day. Without December's lines it estimated 495.31, and proposed 100.00 a day.
- NOTES.md's "level of the last week of reports" doesn't say which budget's. If that's meant to include an earlier one, README.md is wrong, and the owner should decide on these two results.

**2. A report that's marked "out of line" hides the warning that saved limits would pass the budget, or sets it off falsely.** S reports 100.00 and 200.00 as of 2 and 3 January. Save on 3 January, which gives 100.00 a day. Then add these lines, and look at 06:00 on 4 January:

    A,S,2027-01-03 00:00,260
    A,S,2027-01-03 18:00,335
    A,S,2027-01-04 00:00,0
    A,S,2027-01-04 06:00,385

- Right answer: a warning of about 60.00, since the revised 260.00 and the 2,900.00 of saved limits make 3,160.00. NOTES.md says that the screen warns once later reports show this, and that a report that's out of line teaches nothing. Without the 0.00 line, it warns of 60.10.
- What it did: it marked the 0.00 "out of line", gave no warning, and listed the client as "saved".
- For the false warning, add only 3000 as of 4 January and 325 as of 06:00. S is exactly on plan and the 3,000.00 is marked, but it said "The saved limits would now pass the budget by 2,700.00", and listed the client as "too high".

### For the owner to decide
These follow README.md and NOTES.md, but could hurt a user. Each was seen.

- **Should a newest report that falls be warned of?** After 100.00 to 500.00 as of 2 to 6 January, a stray 0.00 as of 7 January counts as a credit. `s` saves the whole 3,100.00 again, with no word of the fall.
- **Should the warning count held money once a budget is cut?** With a budget of 2,830.00, S reports 10.00, 20.00 and 30.00, and 100.00 a day is saved on 4 January. Cut the budget to 2,600.00. On 7 January the screen has 2,270.00 left, and 2,500.00 of saved limits are still to come, but nothing warns of that.
- **Should taking out a campaign with saved limits be refused or warned of?** Save S and T at 50.00 a day each on 1 January. On 4 January, S reports 150.00, and T is taken out before it has reported. The 150.00 that T was allowed is offered again, and 2,949.99 is saved. Editing a schedule frees held money too: with S alone, a change to `mon-fri` lowers its estimate from 300.00 to 147.63.
- **Should two stray reports in a row be out of line?** With 100.00, 200.00, 0.00, 0.00, 500.00 and 600.00 as of 2 to 7 January, neither is marked. Mondays get 0.71, and Tuesdays 320.62.
- **Should pace and the warning allow for the step?** Save the ticket's case 2, whose limits total exactly the budget. On 12 January, with no report, they "would now pass the budget by 0.80". And 93.00 for January at a step of 5.00 begins 5.00, 0.00, so a campaign that spends just that is "ahead 66%" and then "behind 16%". Its days of 0.00 are also learned as cheap weekdays.
- **May a campaign become behind while it's off?** With 4,200.00, O on `mon-fri 9-17` has reported 600.00 and T 800.00 as of Saturday 9 January, which is T's last day. O is "on pace" on Saturday and "behind 36%" on Sunday, since T's ending raised its goal.
- **Should correcting a first day keep the bounds?** Moving it from 1 to 2 January drops a ceiling of 10.00 without a word, and the proposal goes from 310.00 to 3,100.00.
- **Should an invisible character in a client's name stop a save, as other near misses do?** A report whose line begins with a byte order mark, as an appended export's can, is left out. The screen says only that "A" isn't listed, and `s` saves.

### What else was tried, with no bug found
The built program was run in a terminal, and cases that need a set time in a `Session`.

- 250 random clients, each with and without a step, with locks, bounds, days off and clock changes, saved by two running programs at once. All 644 campaigns kept their totals and ceilings, no save was lost, and the limits were the ticket's wherever those fit. The rest come under the open questions in NOTES.md.
- Odd steps, times and names, extra cells, repeated columns, CR LF, reports.csv twice over, and empty or cut files. A limits.csv that's cut between rows, or has its rows twice, is taken as it stands, so too little or too much is held.
- Links, and replacing the folder while it's open. A limits.csv or locks.json that's a link within the folder can be read, but saving says "access is denied". A rewrite of reports.csv that keeps both its size and its time isn't seen until `s`.
- 500 random actions on the sample, at sizes from 1 by 1 to 200 by 60, and keys pressed in dialogs.
- A million reports and 1,096 days of saved limits for 500 campaigns. Among 250 clients, starting took 0.2 s and saving 1.3 s. With all in one client they took 2.3 s and 9.2 s, where README.md says about a second.
