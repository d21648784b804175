# Notes

## Open questions about the spec
- What should the weights be? The spec gives no outside source, such as employment counts, so they
  are each occupation and region's number of ads in the calendar year before.
- What revises a recent month? Taken to be late and corrected ads in a later month's file, or a
  file that's replaced.
- Is an id that's posted again in a later month the same ad? Taken to be a new one. So a correction
  that moves an ad to another month has to withdraw it from the first.
- What's the minimum count? The spec gives none, so it's chosen for each series, and is 30 by default.

## Rules that must always hold
1. A month marked final keeps its published value forever.
2. Changing the weights alone never makes the index jump.
3. Every ad is counted in exactly one group or listed as excluded.
4. A group below the minimum count never stands alone.
5. If nobody's pay has changed, the index doesn't move, whichever jobs are advertised.
6. A published value never changes without the report saying by how much, and why.
7. A command that's refused or interrupted never leaves the series half changed.
