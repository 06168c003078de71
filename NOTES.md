# Notes

## Open questions about the spec
- Does losing rollback make a plan unsafe? Decided: no. Every plan that removes a column gives up
  rollback at some step, so that is reported, and doesn't change the exit code.
- What is a rollback? Decided: undoing every step so far, last first, back to the versions that
  the plan started from. The data stays as the newer versions left it.

## Rules that must always hold
1. A plan is called safe only if every query of every version that may be live works at every step.
2. No query reads a stale copy without being reported.
3. A backfilled column counts as complete only while all live writers keep it filled. Once one
   hasn't, only another backfill makes it complete.
4. A column can't be made required before it's complete.
5. A step is said to permit rollback only if every query works at every stage of the way back, and
   the starting versions get their data back.
6. A plan that would do no harm isn't reported.
