# Notes

## Open questions about the spec
None.

## Rules that must always hold
1. A month marked final keeps its published value forever. So on any base, a line that's printed as
   `final` never changes. While the base is provisional, so is every line.
2. Changing the weights alone never makes the index jump. A difference in pay is made up at the weights
   then in force, January's too, which is pay moving the index.
3. Every ad is counted in exactly one group or listed as excluded.
4. A group below the minimum count never stands alone.
5. If nobody's pay has changed, the index doesn't move, whichever jobs are advertised. A change is
   measured from the cell's remembered figure. A cell that was absent or too thin while other pay moved
   is supposed to have moved with it, so the month that next counts it may take in the difference, once
   for each time that it's left out. So may a cell that has the minimum count again, by rule 8.
6. A published value never changes without the report saying by how much, and why.
7. A command that's refused or interrupted never leaves the series half changed.
8. Between two months in which a remembered cell has the minimum count, the growths applied to it
   multiply to the whole change in its pay, to within rounding. A series that was started before there
   were firm figures keeps its own rule instead.
9. An occupation's or region's index depends on its own ads alone. No other pay ever moves it.
10. Each of those keeps the headline's rules: a final month's value, or its lack of one, stands forever,
    weights alone never move it, and no group is below the minimum count.
11. None of their values changes without a line in `revisions`, whose causes add up to the change.
12. On another base month, every index that has a value for that month reads exactly 100.0000 there.
13. The choice of base never changes the growth between two months, beyond rounding, and never turns a
    rise into a fall or a fall into a rise.
14. Asking for a base changes nothing that's saved.
15. In a new series, one cell's making up never moves the figures of a cell that's left out.
16. A new series never counts an ad with either end of its range outside the limits.
17. A series that's already been started gives the same values as it did, from the files that it accepts.
    That includes one that has no months yet.

## Other rules that a user would notice
- Months are added in order, with no gaps. None becomes final until someone marks it.
- Only late ads, corrections and replaced files revise a month.
- An id that's posted again in a later month is a new ad. So a correction that moves an ad to another
  month has to withdraw it from the first.
- An absent cell grows like the rest, so the index can move in a month when no pay does. With a nurse
  and a driller at 100,000, then only the nurse at 110,000, then the driller back at 100,000 beside her,
  it goes 100, 110, 105.
- Left-out cells only count in the link in a month when some cell makes up, so a rise that's made up and
  then falls back needn't leave the index where it began. Say 29 vets stay at 100,000, beside 500 nurses at
  100,000, one at 110,000, 500 at 110,000 and 500 at 100,000. It goes 100, 100.33, 109.47, 99.52.
- In a series that has firm figures but goes without README.md's step 8, a left-out cell follows the whole
  index, including another cell's making up. If those nurses stay at 110,000, with 500 ads and one by
  turns, it goes 100, 100.33, 110, 100.66, 110, 100.97. Some cycles of counts make it run away.
- `groups` doesn't list left-out cells, even in a month when they count in the link. Their ads are
  still listed as excluded.
- A month in which no group reaches the minimum count carries the index forward, and its report says so.
- A month is refused if it would take the index out of range, or a remembered or firm figure above a
  billion dollars or below a cent. The index, or a pool, has to grow over tenfold to take one that high.
  The same goes for an occupation's or region's index, which the refusal names if the headline is in range.
- In a series that was saved before there were indexes by occupation and region, a provisional month may
  already take one of them out of range. That's refused late, naming the index: by `series --by`, by a
  `finalize` that takes in that month, and by any `add` that doesn't mend it. The `add` that mends it
  lists the missing values as created. The other commands go on working.
- A value on another base has no range to leave. It's printed in full however large it is, and as 0.0000
  if it rounds to that. Two values that differ may round to the same one.
- Reports and `revisions` give changes in the usual values, and never on another base.
- An occupation's or region's value that comes out the same has no line in `revisions`, even if its ads
  changed. A report counts the lines from the `add` of its own month, and from any file that was replaced
  before the next month came.
- The base month's ads are listed as excluded, since they have nothing to be compared with.
- A row with a bad value is excluded, but a file with a torn row, or a missing or repeated column, is
  refused whole. Even a month with no ads needs a header.
- A replacement's columns are compared with the latest month's file too, even if that's the file being
  replaced, or an earlier month is. Only a new file for the latest month changes the columns on record,
  with or without `--allow-empty`.
- A refusal gives all that's doubtful about a file's dates and columns. Only if nothing is does it say
  that there are no usable ads.
- A row that's dated after its file's month is excluded, and has to come again in its own month's file.
  It's listed under its file's month, as is one with a bad date or one that's too late.
- Replacing a file takes back the late ads and corrections that came in it, except from final months.
  If the new file repeats a row that a final month took from the old one, only that month lists it.
- Listings are by row. Any other row for a final month is listed as too late, even if that month has
  an ad with its id, so that a correction which can't be made isn't lost in silence. So a later
  file's exact repeat of a final month's ad is counted in one month and listed as too late in another.
- A correction with a bad value withdraws the ad, just as one with no salary does.
- Occupations and regions are compared without regard to case, and are printed in lower case. Other kinds
  of space inside one, such as an em space, still count. Ids are compared exactly, apart from the spaces,
  tabs and non-breaking spaces around them.
- An id that an earlier release saved with a non-breaking space keeps it until a file has another row for
  that ad. The revision then counts one ad as withdrawn and one as added. Rows that were excluded, or
  counted twice, for such a space stay so until their file is replaced.
- A report's mix is the change in the plain average of all usable ads, less the change in the index.
  So growth that's counted late, after a thin month, is also shown as an opposite mix.
- A report shows the ten groups that contribute most, and a revision the three that moved most. Each
  group's points are rounded by themselves, so they may not add up in the last place.
- A final month's report, groups and ads are kept as plain files in the series' final/ folder. One
  that has changed since is refused until it's put back, and the other commands go on working. Months
  that the first release marked final have no checksums, so only their report's value is checked.
  Their late ads are listed again if the file that they came in is replaced.
- An older series.bin is believed, so it makes months provisional again.
- Nothing in final/ is ever written over. `finalize` is refused if it finds other documents there for
  a month, as it does if series.bin was rolled back, or a `finalize` was interrupted, and the month has
  changed since.
- In printed CSV, a cell that a spreadsheet would run as a formula gets a ' in front, and a control
  character becomes U+FFFD, as it does in a report.
