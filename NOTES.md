# Notes

## Open questions about the spec
- Should a pooled cell be remembered at its own mean? Taken to be, so that steady pay holds the index
  still. The price is that growth which a pool diluted is lost for good. Say 500 nurses and 29 vets
  advertise at 100,000, and nurses go to 110,000 in a month when they have one ad. The index goes to
  100.33 and stays there, and if nurses then go back to 100,000, it falls to 91.21. The other way is to
  move a pooled cell's figure with its pool, and make up the difference when it next stands alone.
- What should the weights be? The spec gives no outside source, such as employment counts, so they
  are each occupation and region's number of ads in the calendar year before.
- What revises a recent month? Taken to be late and corrected ads in a later month's file, or a
  file that's replaced.
- Is an id that's posted again in a later month the same ad? Taken to be a new one. So a correction
  that moves an ad to another month has to withdraw it from the first.
- Should a cell with no ads be supposed to grow like the rest? Taken to, so that absences don't hold
  the index down. The price is that the index can move in a month when no pay does. With a nurse and a
  driller at 100,000, then only the nurse at 110,000, then the driller back at 100,000 beside her, it
  goes 100, 110, 105. The difference is made up at the weights then in force, so if it's January and
  drillers had nine tenths of the year's ads, 105 is about 101. The other way is to hold an absent
  cell's pay still, which gives 100, 105, 105, but makes the index lag while cells are absent.
- Should mix be measured for itself? It's taken to be what's left of the change in the plain average.
  So growth that's counted late, after a month that was too thin, is also shown as an opposite mix.
- Should a later file's exact repeat of a final month's ad be listed? Taken to be, as too late, so that
  ad is counted in one month and excluded in another. To drop it, final months would have to keep their ads.
- Should the documents of the first release's final months be given checksums now? Taken not to, since
  that would vouch for any edit so far. So their groups and ads are printed unchecked. Their late ads
  are also listed again if the file that they came in is replaced.
- What's the minimum count? The spec gives none, so it's chosen for each series, and is 30 by default.

## Rules that must always hold
1. A month marked final keeps its published value forever.
2. Changing the weights alone never makes the index jump.
3. Every ad is counted in exactly one group or listed as excluded.
4. A group below the minimum count never stands alone.
5. If nobody's pay has changed, the index doesn't move, whichever jobs are advertised. A change is
   measured from the cell's remembered figure. A cell that was absent or too thin while the index moved
   is supposed to have moved with it, so the month that next counts it may make up the difference, once.
6. A published value never changes without the report saying by how much, and why.
7. A command that's refused or interrupted never leaves the series half changed.

## Other rules that a user would notice
- Months are added in order, with no gaps. None becomes final until someone marks it.
- A month in which no group reaches the minimum count carries the index forward, and its report says so.
- A month is refused if it would take the index out of range, or a remembered figure above a billion
  dollars or below a cent. The index has to grow over tenfold to take a figure that high.
- The base month's ads are listed as excluded, since they have nothing to be compared with.
- A row with a bad value is excluded, but a file with a torn row, or a missing or repeated column, is
  refused whole. Even a month with no ads needs a header.
- A row that's dated after its file's month is excluded, and has to come again in its own month's file.
  It's listed under its file's month, as is one with a bad date or one that's too late.
- Replacing a file takes back the late ads and corrections that came in it, except from final months.
  If the new file repeats a row that a final month took from the old one, only that month lists it.
- Listings are by row. Any other row for a final month is listed as too late, even if that month has
  an ad with its id, so that a correction which can't be made isn't lost in silence.
- A correction with a bad value withdraws the ad, just as one with no salary does.
- Occupations and regions are compared without regard to case, and are printed in lower case. Ids are
  compared exactly, apart from the spaces and tabs around them.
- A report's mix is the change in the plain average of all usable ads, less the change in the index.
- A report shows the ten groups that contribute most, and a revision the three that moved most. Each
  group's points are rounded by themselves, so they may not add up in the last place.
- A final month's report, groups and ads are kept as plain files in the series' final/ folder. One
  that has changed since is refused until it's put back, and the other commands go on working. Months
  that the first release marked final have no checksums, so only their report's value is checked.
- Nothing in final/ is ever written over. `finalize` is refused if it finds other documents there for
  a month, as it does if series.bin was rolled back, or a `finalize` was interrupted, and the month has
  changed since.
- In printed CSV, a cell that a spreadsheet would run as a formula gets a ' in front, and a control
  character becomes U+FFFD, as it does in a report.
