# Notes

## Open questions
- "Regions with more recent errors" can mean more errors or newer ones. Both count here: each error
  warms its region, and the warmth fades with every round.
- The spec doesn't say what a sample is, or what a full log does. Here a sample is a line of bytes,
  and a full log refuses new samples instead of dropping old ones.

## Rules that must always hold
1. One flipped bit per code word is always corrected, including in the journal.
2. A reset during a repair never makes the page worse.
3. An append that was acknowledged survives any reset. One that wasn't is stored whole or not at all.
4. I never get a wrong sample. If one is gone, I'm told which, and I still get the others.
5. A write that a reset interrupted isn't blamed on radiation, nor radiation on a reset.
6. Regions with more recent errors are patrolled sooner.
7. Every page is visited within a fixed number of rounds, however bad the other regions are.
