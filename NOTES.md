# Notes

## Open questions about the spec
None.

## Rules that must always hold
An index here is the headline, or an occupation's or region's. The steps are those of README.md's method.

1. A month marked final keeps its published value in every index, or its lack of one, forever. So on any
   base, a line that's printed as `final` never changes.
2. Changing the weights alone never makes an index jump. A difference in pay is made up at the weights
   then in force, January's too, which is pay moving the index.
3. Every ad is counted in exactly one group or listed as excluded.
4. A group below the minimum count never stands alone, in any index.
5. If nobody's pay has changed, the index doesn't move, whichever jobs are advertised. A change is
   measured from the cell's remembered figure. A cell that was left out while other pay moved is supposed
   to have moved with it, so the month that next counts it may take in the difference, once for each time
   that it's left out. So may a cell that has the minimum count again, by rule 9.
6. A published value never changes without a record of how much, and why, whose causes add up to the
   change. That's in the report for the headline, and in `revisions` for any other index.
7. A command that's refused or interrupted never leaves the series half changed.
8. A series keeps the rules that it was started with for life, even if it has no months yet. So a later
   release gives it the same values, from the files that it accepts.
9. In an edition with firm figures (step 7), between two months in which a remembered cell has the minimum
   count, the growths applied to it multiply to the whole change in its pay, to within rounding.
10. In the newest edition, one cell's making up never moves the figures of a cell that's left out (step 8).
11. In the newest edition, an ad never counts if either end of its range is outside the limits.
12. An occupation's or region's index depends on its own ads alone. No other pay ever moves it.
13. Another base only changes how values are shown, and nothing that's saved. Every index that has a value
    for that month reads exactly 100.0000 there. The growth between two months stays the same, to within
    rounding, and a rise never becomes a fall, or a fall a rise.

## Other rules that a user would notice
### Reading a file
- A row with a bad value is excluded, but a file with a torn row, or a missing or repeated column, is
  refused whole. Even a month with no ads needs a header.
- A refusal gives all that's doubtful about a file's dates and columns. Only if nothing is does it say
  that there are no usable ads.
- A replacement's columns are compared with the latest month's file too, even if that's the file being
  replaced, or an earlier month is. Only a new file for the latest month changes the columns on record,
  with or without `--allow-empty`.
- Occupations and regions are compared without regard to case, and are printed in lower case. A space
  that README.md doesn't list, such as an em space, counts as part of a name. Ids are compared exactly.

### Late ads, corrections and replaced files
- Only these revise a month.
- A row that's dated after its file's month is excluded, and has to come again in its own month's file.
  It's listed under its file's month, as is one with a bad date or one that's too late.
- An id that's posted again in a later month is a new ad. So a correction that moves an ad to another
  month has to withdraw it from the first.
- A correction with a bad value withdraws the ad, just as one with no salary does.
- Replacing a file takes back the late ads and corrections that came in it, except from final months.
  If the new file repeats a row that a final month took from the old one, only that month lists it.
- Any other row for a final month is listed as too late, even if it repeats one of that month's ads
  exactly, so that a correction which can't be made isn't lost in silence.

### Working out a month
- The base month's ads are listed as excluded, since they have nothing to be compared with.
- A month in which no group reaches the minimum count carries the index forward, and its report says so.
- A month is refused if it would take any index out of range, or a remembered or firm figure above a
  billion dollars or below a cent. The index, or a pool, has to grow over tenfold to take one that high.
  If the headline is in range, the refusal names the occupation or region.

### What's printed
- A report's mix is the change in the plain average of all usable ads, less the change in the index.
  So growth that's counted late, after a thin month, is also shown as an opposite mix.
- A report shows the ten groups that contribute most, and a revision the three that moved most. Each
  group's points are rounded by themselves, so they may not add up in the last place.
- `groups` doesn't list left-out cells, even in a month when they count in the link. Their ads are
  still listed as excluded.
- A value on another base has no range to leave. It's printed in full however large it is, and as 0.0000
  if it rounds to that. Two values that differ may round to the same one.
- In printed CSV, a cell that a spreadsheet would run as a formula gets a ' in front, and a control
  character becomes U+FFFD, as it does in a report.

### Final months' documents
- A final month's report, groups and ads are plain files. One that has changed since is refused until
  it's put back, and the other commands go on working.
- Nothing in final/ is ever written over. `finalize` is refused if it finds other documents there for
  a month, as it does if series.bin was rolled back, or a `finalize` was interrupted, and the month has
  changed since.

### Older series
src/older_series.stet lists the kinds.
- In a series saved before checksums, the late ads of the months that were final then are listed again if
  the file that they came in is replaced.
- In one saved before firm figures, an id with a non-breaking space around it keeps that until a file has
  another row for the ad. The revision then counts one ad as withdrawn and one as added. Rows that were
  excluded, or counted twice, for such a space stay so until their file is replaced.
- In one saved before the breakdown by occupation and region, a provisional month may already take one of
  those indexes out of range. That's refused late, naming the index: by `series --by`, by a `finalize` that
  takes in that month, and by any `add` that doesn't mend it. The `add` that mends it lists the missing
  values as created. The other commands go on working.
