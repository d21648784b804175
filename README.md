# payindex

payindex is a command that keeps a monthly index of the salaries advertised on an Australian job board.
It's for the analysts who publish that index.

A plain average of salaries jumps whenever mining companies post more ads, even if nobody's pay has risen.
So payindex compares pay within each occupation and region, and chains that growth onto the months that
are already published. Each month you give it the month's ads, and it reports the new index and explains
any revisions. Read [the limits of the method](#the-limits-of-the-method) before you publish its figures.

## The monthly job
Build the program with `stet release -o out/payindex`, and put out/ on your PATH. Then you can run this
example from the top of the project. Each command is shown with what it prints, and a line of `...` marks
where the rest is cut.

**Start a series, once.** It lives in a folder, which is pay/ here. The example's files are tiny, so it
lets a group stand on 3 ads, where the default is 30.

    $ payindex init pay --min-count 3
    Started a series. The first month that you add is its base.

**Add each month's ads,** in order and with no gaps.

    $ payindex add pay 2026-11 example/2026-11.csv
    Advertised pay index for 2026-11: 100.0000 (provisional, 2026-11 = 100)
    ...
    $ payindex add pay 2026-12 example/2026-12.csv
    Advertised pay index for 2026-12: 100.1748 (provisional, 2026-11 = 100)
    ...

**Read the report.** January has three times as many ads for drillers, so the plain average leaps while
pay hardly moves. Its file also has one late ad for December, which revises that month.

    $ payindex add pay 2027-01 example/2027-01.csv
    Advertised pay index for 2027-01: 100.7892 (provisional, 2026-11 = 100)

    Change since 2026-12
      Pay for the same jobs    +0.37%
      Mix of jobs advertised  +23.95%
      Plain average of ads    +24.32%  $95,372 to $118,570

    Largest contributions
      Group                   Ads     Pay   Points
      chef in pooled regions    3  +0.92%  +0.1682
      nurse in nsw              3  +0.46%  +0.1226
      barista in vic            3  +0.56%  +0.0831
      driller in wa             9  +0.00%  +0.0000

    The weights were renewed from the ads of 2026. That alone doesn't move the index.

    Ads
      Counted in 4 groups (1 pooled)                      18
      Excluded: no salary                                  1
      Excluded: no remembered figure to compare with yet   1
      Total                                               20

    Revision of 2026-12 by the file for 2027-01: 100.1748 to 100.4153
      Its ads: 1 added, 0 corrected, 0 withdrawn  +0.2405
        of which nurse in nsw                     +0.2404
      Total                                       +0.2405

    Other values revised: 1 by occupation, 1 by region. See the revisions command.

**Mark a month final** when you want no more revisions to it. Until then it's provisional. This also makes
every earlier month final, and it can't be undone.

    $ payindex finalize pay 2026-12
    Every month up to 2026-12 is final.

Don't leave many months provisional, since they keep their ads, and each `add` works them all out again.
Three such months of 300,000 ads take a few seconds and about 600 MB, and twelve take about 12 s and 2 GB.

**Print the series,** as CSV.

    $ payindex series pay
    month,index,status
    2026-11,100.0000,final
    2026-12,100.4153,final
    2027-01,100.7892,provisional

## Other commands and options
| Command | What it prints |
|-|-|
| `report pay [MONTH]` | A month's report again. This and the next two take the latest month if you name none |
| `groups pay [MONTH]` | Each group's members, weights and pay, as CSV |
| `ads pay [MONTH]` | Each ad's group, or why it was excluded, as CSV |
| `series pay --by occupation` | An index for each occupation, or with `--by region` for each region |
| `revisions pay --by occupation` | Every change to those indexes, with its causes |
| `series pay --base MONTH` | The series with that month as 100. It can be used with `--by` |

`init` fixes three settings for the life of the series. `--min-count` (30) is the fewest ads that a group
may have. An ad is excluded if its yearly pay is below `--min-pay` (20000) or above `--max-pay` (1000000).

`add` takes `--dry-run` to show the report without saving, and `--replace` to swap a provisional month's
file for another. Unless you give it `--allow-empty`, it refuses a file that looks like the wrong one,
which is a file that has:
- no usable ads for the month given
- more rows dated after that month than in it, or over ten times as many dated before it, usable or not
- gained or lost a `salary_max` or `period` column, compared with the latest saved month's file

A file that's cut short between rows goes unnoticed, so check the report's total of ads.

The exit code is 1 for a refusal or a failure, 2 for a wrong command line, and 3 if the work was done
but its output was lost, or 141 if that was because a pipe closed.

## The file of ads
Each month's file is CSV in UTF-8, with a header. Other columns are ignored, and so are spaces, tabs and
non-breaking spaces around a value or a column's name.

| Column | Holds |
|-|-|
| `id` | The ad's id. A later row with the same id and month corrects the ad, or withdraws it if it has no salary |
| `posted` | A date, as 2027-01-31. An ad posted in an earlier month revises that month, unless it's final |
| `occupation`, `region` | Any names or codes. Zero-width spaces (U+200B) are dropped, and then a run of spaces, tabs and non-breaking spaces counts as one space, or as none at either end |
| `salary` | A plain number, with any number of decimal places, and no $ or commas |
| `salary_max` (optional) | The top of a range, which counts as its midpoint. It's excluded unless both ends, as yearly pay to the cent, are within the series' limits |
| `period` (optional) | `year` (the default), `month`, `fortnight`, `week`, `day` (260 a year) or `hour` (1,976) |

## The method
1. A *cell* is one occupation in one region. Its mean pay is compared with its *remembered figure*.
   Its *matched ads* are this month's or those behind the figure, whichever are fewer.
2. A cell with the minimum count of matched ads is a group by itself. The others are pooled by
   occupation, then by region, and then all together. What's still too thin is excluded.
3. A group's growth is what its matched ads pay now over what they paid at the remembered figures, so
   the mix inside a pool doesn't count as growth either.
4. The month's link is the groups' mean growth, weighted by each cell's weight × remembered pay. The
   new index is the last published value times the link, to four places.
5. A measured cell's figure becomes this month's mean. An absent or excluded cell's figure moves with
   the index, unless the cell now has more ads than its figure had, which then replace it.
6. Each January, a cell's weight becomes its number of ads in the year before, and a cell that had none
   is forgotten. A new cell's first ads only set its figure, and its weight until January.
7. A month in which a cell has the minimum count also gives it a *firm figure*: that month's count and
   mean pay. In a month with fewer ads, or none, that pay moves by the growth of the cell's group, or
   with the index if it's in no group. When the cell next has the minimum count, it stands alone and is
   compared with its firm figure, which `groups` shows as its remembered ads and pay. That makes up any
   change that a pool diluted. A firm figure is forgotten when its cell is.
8. A cell *makes up* when it's compared with a firm figure whose pay differs from its remembered figure's.
   In a month when any does, the remembered cells that are in no group grow like the groups that aren't
   making up, taken together, or not at all if there are none. Their figures move by that growth in place
   of the index's (steps 5 and 7). They also count in the link at that growth, by weight × remembered pay
   before it moves, and their grown total is rounded to the cent. A report scales up those groups' points
   alike, to include theirs.

## The limits of the method
The examples here have the default minimum count of 30, and pay starts at 100,000.

**Thin indexes wander.** One simulation, which was run just once, had three years of 20,000 ads a month,
with pay spread by 25% inside a cell. The fewer ads an occupation had, the further it ended from the truth:

| Counted ads a month | How far off it typically ended |
|-|-|
| 200 to 1,000 | 3% |
| 50 to 200 | 6% |
| 15 to 50 | 13%, and 43% at worst |

**A pool can lose a change in pay for good.** A cell that has never had the minimum count has no firm
figure, so what a pool dilutes is never made up, and pay that rises and falls back needn't bring the index
back. That's the price of steady pay holding a pool still, whatever its mix.

**An index with barely the minimum count tends to understate growth.** A cell with no firm figure also
loses its change in pay when it's excluded and its ads replace its figure (step 5), even if everyone's pay
rose alike. Say vets have 20 ads in WA and 10 in NSW. Then all pay 110,000, with 10 ads in WA and 20 in
NSW, and from then on 20 in each. The index goes 100, 100, 104.76, and stays there.

**The index can move in a month when no pay does.** A cell that's absent or excluded is supposed to grow
like the rest (step 5). So it can move the index when it comes back, even at its old pay, and each time
that this happens. With as many nurses as drillers, then only the nurses at 110,000, and then the drillers
back at 100,000 beside them, it goes 100, 110, 105. No file says what a left-out cell's pay did, so
contrived counts of ads can make an index drift while pay stands still.

**A rise that's made up and then falls back needn't leave the index where it began,** since left-out cells
only count in the link in a month when some cell makes up (step 8). Say 29 vets stay at 100,000, beside
500 nurses, then one at 110,000, 500 at 110,000 and 500 at 100,000. It goes 100, 100.33, 109.47, 99.52.

**A series on an earlier edition of the rules has more limits.** Without step 8, a left-out cell follows
the whole index, including another cell's making up, so steady pay can swing an index and, rarely, make it
run away. Without step 7, any cell can lose what a pool dilutes. In both earlier editions, an ad for 1 to
999,999 counts, and names that look alike can have separate indexes. See [Older series](#older-series).

## Occupations and regions
An occupation's index starts at 100 in the first month in which it has the minimum count of usable ads,
over all regions. Those include ads that the headline excludes as too few or as having no figure. From
then on it's what the headline would be if those were the only ads, with its own pools, figures and
weights. A region's index is the same, over all occupations. `finalize` fixes them with the headline.

`series --by` has a line for each index and month. Its `ads` are those counted in the index's groups, so
0 marks a start or a value that's carried forward.

`revisions --by` has a line for each time that an `add` changed, created or removed a value in a month
that had already been added. `file` is the month given to that `add`. The causes are split as in a
report, taking an index that hasn't started as 100 with no figures. A value that was created or removed
has none. A report ends with the counts of the lines that were made while its month was the latest.

    $ payindex revisions pay --by occupation
    occupation,month,file,was,now,from_month_before,from_figures,from_ads
    nurse,2026-12,2027-01,100.3704,101.3889,0.0000,0.0000,1.0185

## Another base month
`series --base MONTH` prints each value times 100, divided by the value for MONTH. It goes by the usual
four-place values, and rounds to four places, with an exact half going to the even digit. No other command
takes a base.

    $ payindex series pay --base 2026-12
    month,index,status
    2026-11,99.5864,final
    2026-12,100.0000,final
    2027-01,100.3724,provisional

With `--by`, each index is divided by its own value for MONTH, and one that starts later has `index`
empty. A MONTH that isn't in the series is refused. While MONTH is provisional, so is every line's
`status`, since a revision of MONTH would move them all. For values that will stand, choose a final month.

## Older series
A series that an earlier release saved still opens, though that release can't open it once this one has
saved it. A series keeps the edition of the rules that it was started with for life, so that none of its
values moves unexplained. To use the newest edition, start a new series.

| Edition | Firm figures (step 7) | Left-out cells | The limits on pay apply to | Spacing inside a name |
|-|-|-|-|-|
| Original | No | Follow the index | A range's midpoint | Is kept, with zero-width spaces |
| Firm figures | Yes | Follow the index | A range's midpoint | Is kept, with zero-width spaces |
| Confined making up (newest) | Yes | Go by step 8 | Both ends of a range | Is evened out |

Some releases also kept less on record:
- If a month was marked final before there were checksums, only the value at the top of its report is
  checked.
- In a series that was saved before there were indexes by occupation and region, those start no earlier than
  the month that was then its oldest provisional one.
- If the latest month was added by a release from before the newest edition, its file's columns aren't on
  record, and any are accepted.

## What's proved, and what's only tested
### Proved for every input
The proofs show that the method is followed, so its limits still apply. They're about the headline, except
where they name other indexes.

- **Final months.** No command alters or drops a final month's value, documents or checksums. `finalize`
  changes no value, and marks no month final after the one it's given.
- **Saving.** `init` can't overwrite a series, `series` writes no file, and a series that this release
  saves reads back as it was.
- **Rules for life.** No command changes a series' settings or edition, and `add` reads a file by them.
- **The chain.** Each saved value is the one before times a link that comes from the month's own rows and
  the remembered figures. The means, the link's arithmetic, and the new figures, firm figures and weights
  follow the method, to within their rounding.
- **Weights and mix.** Whatever the weights and the mix of ads, the index can't rise unless some cell's pay
  is above the figure that it's compared with, or fall unless some cell's is below.
- **Steady pay.** A cell that's counted, or has the minimum count, is remembered at that month's pay. While
  only such cells advertise, at that pay, and none has a difference to make up, the index stands still.
- **Making up.** A cell with a firm figure and the minimum count is compared with it alone, and then has
  nothing left to make up. In the newest edition, making up alone never moves a left-out cell's figures.
- **Limits on pay.** A row is only read as an ad if its pay is within the limits. In the newest edition,
  neither end of its range is over half a cent outside them.
- **Groups.** Every group has the minimum count, both this month and behind its figures. A cell that has
  that many on both sides stands alone, and none is in two groups. Cells are only excluded as too few if
  they fall short even all together.
- **Ads.** Each row is listed once, in the month that it was posted in or else in its file's month. It's
  counted in one group, which has its cell, or is excluded for a reason that's true of it. `--replace` only
  skips a row that's on record as listed by a final month.
- **Revisions.** Every change to a published value is recorded with the old value and the new. Its three
  causes add up to it, and come from changing the month before, then the figures, then the ads.
- **Occupations and regions.** No command alters or drops their final values or their revisions, and a
  value only becomes final with its month. The code for these indexes works each out from its own cells
  alone, starts it at the minimum count, and keeps the rules on weights and groups. It marks values final
  unchanged, and gives each revision a line whose causes add up.
- **Another base.** Each value is divided by its own index's value for the base month, and rounded as
  described. The base gives exactly 100, and two values keep their ratio to within rounding and never swap
  order. A value is only called final if its month and the base are, and a final headline value then stands.

### Only tested
- **Input and output:** reading a file of ads and its numbers, refusing one that looks wrong, accepting a
  good file or command, and all that's printed.
- **Running safely:** that each month is added once and in order, and that crashes and simultaneous runs
  leave the series whole.
- **Older series:** that one opens with its own edition, and gives the values that it did.
- **Parts of the method:** the order in which pools are tried, that step 8 is given the right weights and
  pay, and that a cell's whole change in pay is counted over a run of thin months.
- **Final months:** that the right figures and weights are handed on once every month is final, and the
  record of the late rows that final months list.
- **Corrections and reports:** that a later file has the last word on an ad, a revision's counts of ads and
  the groups that it names, and each group's points.
- **Occupations and regions:** that the commands run the proved code, and give it the right months and
  settings. So are each cause's share of a revision, and the order of the lines.
- **Another base:** that an index has one value for each month, and that an occupation's or region's final
  lines stand.

The tests also compare every index, its values on other bases, the counts of ads and each revision's causes
with a slow model, on generated histories. Nothing shows that an index can't drift.

### Checked on each run
A series is kept in series.bin, and its final months' documents in final/. Each has to match its checksum
whenever it's read, apart from documents that are older than checksums. That catches damage and edits, but
not someone who also works out new checksums. Nor does it catch an older copy of series.bin, which makes
months provisional again. `finalize` then refuses to give one of them a new value, which is only tested.
