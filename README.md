# payindex

Extends a monthly index of advertised salaries link by link, and separates growth in pay from changes
in which jobs are advertised. Build it with `stet release -o out/payindex`, and put out/ on your PATH.

    payindex init pay --min-count 3              # the folder pay/ holds the series
    payindex add pay 2026-11 example/2026-11.csv # the first month is the base, 100
    payindex add pay 2026-12 example/2026-12.csv
    payindex add pay 2027-01 example/2027-01.csv
    payindex finalize pay 2026-12                # December and all before it can never change
    payindex series pay                          # the published values, as CSV
    payindex series pay --by occupation          # an index for each occupation, or --by region
    payindex series pay --base 2026-12           # the same tables, with December as 100
    payindex revisions pay --by occupation       # every change to those values, with its causes
    payindex report pay                          # the latest report again, or name a month
    payindex groups pay 2027-01                  # each group's members, weights and pay, as CSV
    payindex ads pay 2027-01                     # each ad's group, or why it was excluded, as CSV

January has three times as many ads for drillers, and one late ad for December. Part of its report:

    Advertised pay index for 2027-01: 100.7892 (provisional, 2026-11 = 100)

    Change since 2026-12
      Pay for the same jobs    +0.37%
      Mix of jobs advertised  +23.95%
      Plain average of ads    +24.32%  $95,372 to $118,570

    Revision of 2026-12 by the file for 2027-01: 100.1748 to 100.4153
      Its ads: 1 added, 0 corrected, 0 withdrawn  +0.2405

`init` fixes `--min-count` (30), `--min-pay` (20000) and `--max-pay` (1000000) for the life of the
series. `add` takes `--dry-run` to see the report without saving, `--replace` to swap a provisional
month's file, and `--allow-empty` to accept a file that looks like the wrong one. That's a file with:
- no usable ads for the month given
- more rows dated after that month than in it, or over ten times as many dated before it, usable or not
- a `salary_max` or `period` column that the latest saved month's file didn't have, or without one that it
  had. If an earlier release saved that month, its columns aren't on record, and any are accepted.

A file that's cut short between rows goes unnoticed, so check the report's total of ads.

The exit code is 1 for a refusal or a failure, 2 for a wrong command line, and 3 if the work was done
but its output was lost, or 141 if that was because a pipe closed.

## The file of ads
It's CSV in UTF-8, with a header. Other columns are ignored, and so are spaces, tabs and non-breaking
spaces around a value or a column's name.

| Column | Holds |
|-|-|
| `id` | The ad's id. A later row with the same id and month corrects the ad, or withdraws it if it has no salary |
| `posted` | A date, as 2027-01-31. An ad posted in an earlier month revises that month, unless it's final |
| `occupation`, `region` | Any names or codes. Zero-width spaces (U+200B) are dropped, and then a run of spaces, tabs and non-breaking spaces counts as one space, or as none at either end |
| `salary` | A plain number, with any number of decimal places, and no $ or commas |
| `salary_max` (optional) | The top of a range, which counts as its midpoint. It's excluded unless both ends, as yearly pay to the cent, are within the series' limits |
| `period` (optional) | `year` (the default), `month`, `fortnight`, `week`, `day` (260 a year) or `hour` (1,976) |

## The method
1. A *cell* is one occupation in one region. Its mean pay is compared with its *remembered figure*.
   Its *matched ads* are this month's or those behind the figure, whichever are fewer.
2. A cell with the minimum count of matched ads is a group by itself. The others are pooled by
   occupation, then by region, and then all together. What's still too thin is excluded.
3. A group's growth is what its matched ads pay now over what they paid at the remembered figures, so
   the mix inside a pool doesn't count as growth either.
4. The month's link is the groups' mean growth, weighted by each cell's weight × remembered pay. The
   new index is the last published value times the link, to four places.
5. A measured cell's figure becomes this month's mean. An absent or excluded cell's figure moves with
   the index, unless the cell now has more ads than its figure had, which then replace it.
6. Each January, a cell's weight becomes its number of ads in the year before, and a cell that had none
   is forgotten. A new cell's first ads only set its figure, and its weight until January.
7. A month in which a cell has the minimum count also gives it a *firm figure*: that month's count and
   mean pay. In a month with fewer ads, or none, that pay moves by the growth of the cell's group, or
   with the index if it's in no group. When the cell next has the minimum count, it stands alone and is
   compared with its firm figure, which `groups` shows as its remembered ads and pay. That makes up any
   change that a pool diluted. A firm figure is forgotten when its cell is.
8. A cell *makes up* when it's compared with a firm figure whose pay differs from its remembered figure's.
   In a month when any does, the remembered cells that are in no group grow like the groups that aren't
   making up, taken together, or not at all if there are none. Their figures move by that growth in place
   of the index's (steps 5 and 7). They also count in the link at that growth, by weight × remembered pay
   before it moves, and their grown total is rounded to the cent. A report scales up those groups' points
   alike, to include theirs.

No file says what a left-out cell's pay did, so contrived counts of ads can still make an index drift
while pay stands still.

A cell that has never had the minimum count has no firm figure, so a change in its pay that a pool
dilutes is lost for good, and pay that rises and falls back needn't bring the index back. That's the
price of steady pay holding a pool still, whatever its mix.

Such a cell also loses its change in pay when it's excluded and its ads replace its figure (step 5), even
if everyone's pay rose alike. So the index of an occupation or region that has barely the minimum count
tends to understate growth. REVIEWS.md has examples.

## Older series
A series keeps the rules that it was started with for life, just as it keeps its minimum count, so that
none of its values moves unexplained. To use the newer ones, start a new series.
- One that was started before step 8 goes without it, so steady pay can, rarely, make its indexes run away.
  It also holds just a range's midpoint to the limits, so an ad for 1 to 999,999 counts. And it keeps
  zero-width spaces and the spacing inside a name, so names that look alike can have separate indexes.
- One that was started before there were firm figures goes without step 7 too, and never makes up.

## Occupations and regions
An occupation's index starts at 100 in the first month in which it has the minimum count of usable ads,
over all regions. Those include ads that the headline excludes as too few or as having no figure. From
then on it's what the headline would be if those were the only ads, with its own pools, figures and
weights. A region's index is the same, over all occupations. `finalize` fixes them with the headline. In
a series that was saved before there were any, they start no earlier than its oldest provisional month.

`series --by` has a line for each index and month. Its `ads` are those counted in the index's groups, so
0 marks a start or a value that's carried forward.

`revisions --by` has a line for each time that an `add` changed, created or removed a value in a month
that had already been added. `file` is the month given to that `add`. The causes are split as in a
report, taking an index that hasn't started as 100 with no figures. A value that was created or removed
has none. A report ends with the counts of the lines that were made while its month was the latest.

    occupation,month,file,was,now,from_month_before,from_figures,from_ads
    nurse,2026-12,2027-01,110.0000,106.6667,0.0000,0.0000,-3.3333
    vet,2026-12,2027-01,,100.0000,,,

## Another base month
`series --base MONTH` prints each value times 100, divided by the value for MONTH. It goes by the usual
four-place values, and rounds to four places, with an exact half going to the even digit. For the series
above, `payindex series pay --base 2026-12` prints:

    month,index,status
    2026-11,99.5864,final
    2026-12,100.0000,final
    2027-01,100.3724,provisional

With `--by`, each index is divided by its own value for MONTH, and one that starts later has `index`
empty. A MONTH that isn't in the series is refused. While MONTH is provisional, so is every line's
`status`, since a revision of MONTH would move them all. For values that will stand, choose a final month.

## How far it's checked
The rules below are proved for every input, except where they say that a part is only tested. All but the
last two are about the headline. They show that the method is followed, so its limits, given above, still
apply. These gaps are common to them:
- Reading a file of ads, refusing one that looks wrong, accepting a good file or command, and all that's
  printed are only tested.
- So is handing on the right figures and weights to the next month, once every month has been marked final.
- A month is final if series.bin says so, and an older copy of that file makes months provisional again.
  That `finalize` then refuses to give one a new value is only tested.

The rules:
- **Final months.** No command alters or drops a final month's value, its documents or their checksums.
  `finalize` changes no value, and marks no month final after the one it's given. `init` can't overwrite
  a series, and a saved series reads back as it was.
- **The chain.** Each value that's saved is the one before times that month's link, to four places. The
  link comes from the month's own rows, the remembered figures, and the minimum count that `init` saved.
  The cells' means, the link's arithmetic, and the new figures and weights are as in the method above, to
  within their rounding. That step 8 is given that month's weights, and the pay before it moves, is only
  tested.
- **Weights and mix.** If each cell's pay equals the figure that it's compared with, the index stays
  exactly where it was, whatever the weights, their renewal and the mix of ads. It can't rise unless
  some cell's pay is above that figure, or fall unless some cell's is below.
- **Steady pay.** A cell that's counted, or has the minimum count of ads, is remembered at that month's
  pay. While only such cells advertise, at that pay, the index stands still for any number of months,
  unless one makes up a difference from its firm figure (step 7). This doesn't cover a cell that was
  absent or excluded while other pay moved. Its figure moved too (step 5), so it can move the index when
  it comes back, even at its old pay, and each time that this happens. NOTES.md has examples.
- **Firm figures.** Each month sets, moves and forgets them as step 7 says, to the cent. A cell that has
  one, and the minimum count, is compared with it in a group of its own, and then has nothing left to
  make up. That such a cell's whole change in pay is counted over a run of thin months is only tested.
- **Making up.** In a new series, a left-out cell's figures move by the growth of the groups that aren't
  making up, unless its own ads replace them. So if no other pay changes, they stay exactly as they were,
  however much is made up. The groups' points are only tested. Nothing shows that an index can't drift.
- **Limits on pay.** A row is only read as an ad if its pay is within the series' limits. In a new series,
  neither end of its range is over half a cent outside them. Reading the numbers, and which way an exact
  half goes, are only tested.
- **Older series.** No command changes which rules a series has, and `add` reads a file by those. Without
  step 8, the link is the groups' alone, and left-out cells follow it. That a series which an earlier
  release saved is read as an older one, and gives the values that it did, is only tested.
- **Groups.** Every group has at least the series' minimum count of ads, both this month and behind its
  figures. A cell that has that many on both sides stands by itself, and a pool only has the cells that
  it names. No cell is in two groups. Cells are only excluded as too few if their matched ads fall short
  even all together. The order in which pools are tried is only tested.
- **Ads.** Each row of a file is listed once. It goes to the month that it was posted in, if that's
  provisional and no later than the file's month, and otherwise it's excluded in the file's month. Each
  row is counted in one group, which has its cell, or is excluded for a reason that's true of it.
  `--replace` only skips a row that the series has on record as listed by a final month. Keeping that
  record, and that a later file has the last word on an ad, are only tested.
- **Revisions.** Every change to a published value is recorded as a revision, with the old value and
  the new. Its three causes add up to it, and each is the step made by changing one more thing: the
  month before, then the figures, then the month's ads. Its counts of ads and the groups that it names
  are only tested.
- **Occupations and regions.** No command alters or drops one of their final values or a line of their
  revisions, and a value only becomes final with its month. Each index is worked out from its own cells
  and figures alone, and starts once they have the minimum count. Weights alone can't move it, and none
  of its groups is below the minimum count.

  The code that marks their values final keeps them as they were. The code that records their revisions
  gives a line to each value that's changed, created or removed, with the old value and the new, and a
  change's causes add up to it. But it's only tested that `finalize` and `add` run that code, and that
  each command gives these indexes the right months and settings. So are the share of each cause and the
  order of the lines.
- **Another base.** Each usual value is divided by its own index's value for the base month, and rounded
  as above. It only has no result if there's no such value. The base's value gives exactly 100. Two values
  of one index keep their ratio to within that rounding, and never swap order, though they may come out
  equal. A value is only called final if its month and the base are, and for the headline, no command
  then changes it. `series` writes no file. That an index has just one value for each month, and that
  an occupation's or region's final lines stand on another base, are only tested.

Checked on every run that reads them: series.bin and a final month's documents have to match their
checksums. That catches damage and edits, but not someone who also works out new checksums. For a month
that the first release marked final, only the value at the top of its report is checked.

Also only tested: that each month is added once and in order, and that crashes and simultaneous runs leave
the series whole. The headline, each occupation's and region's index, their values on other bases, the
counts of ads and each revision's causes are compared with a slow model, on generated histories.

Provisional months keep their ads, and are all worked out again by each `add`, so mark old ones final.
Three open months of 300,000 ads take a few seconds and about 570 MB, and twelve take about 12 s and 2 GB.
