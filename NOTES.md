# Notes

## Open questions
SPEC.md is silent on these. Each has the answer that the program uses today.

- **What does a lock hold?** The campaign's total for the whole budget period. Its daily limits are what's left of that total, so they still move when its own spending does.
- **What is "remaining" while reports are late?** The budget, less what's reported, less the estimate of what's been spent since. That's the safer of the two readings.
- **Does today get a limit?** Yes, for the rest of today. An ad platform that counts from midnight needs today's spending added to it.
- **When does a cumulative total start?** At the start of the client's first day. A feed of lifetime totals would make the budget look more spent than it is.

## What must always hold
1. The limits proposed for a client never add up to more than what's left of its budget, to the cent, whatever is locked.
2. No money is stranded: while an unlocked campaign can still run, the limits add up to all that's left.
3. A locked campaign gets exactly what it was locked at, as long as the budget can pay for it.
4. A revised report replaces the earlier figure. It's never added to it, and a late report never hides a newer one.
5. A campaign is never called behind for hours in which it wasn't scheduled to run, and it's given no money for a day on which it doesn't run.
6. Saving one client's limits or one lock never loses another's, even if two managers save at once.
