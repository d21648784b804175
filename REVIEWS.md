# Reviews

## 2027-01-09, a second review
One bug found, by running the method for years on end with numbers of ads that rise and fall in a cycle.

### Bug: after one pay rise, the index can run away without limit while all pay stands still
**Input.** `init` with the defaults, then a file a month from 2020-01. That month has 30 ads at 100,000 in
each of four cells. From 2020-02 on, nurses in WA always pay 110,000, the others always pay 100,000, and
the numbers of ads repeat every three months:

| Month | nurse, WA | nurse, NSW | vet, WA | chef, WA |
|-|-|-|-|-|
| February, May, August, November | 25 | 5 | 10 | 20 |
| March, June, September, December | 30 | 0 | 30 | 20 |
| April, July, October, January | 0 | 30 | 0 | 25 |

**The right answer** stays between 100 and 110. One job's pay rose 10%, once, and no pay ever fell. After
that only the mix of ads changes, which is just what SPEC.md says the index separates from pay.

**The program** gave these values for each January, with no warning, whether or not months were finalized:

| 2020 | 2021 | 2022 | 2023 | 2024 | 2025 | 2026 | 2027 |
|-|-|-|-|-|-|-|-|
| 100 | 88.4922 | 68.9540 | 40.7801 | 14.4101 | 2.4330 | 0.2221 | refused |

The report for 2024-01 says that pay for "nurse in nsw" fell 75.55%, and `groups` remembers it at
409,048.56, though every one of its ads has paid 100,000. The refusal says "pay changes too much in these
ads". A rise of just 1% gives 61.8850 by 2025-01. A series that was started before there were firm figures
stays at 104.1667 on the same files.

**One small occupation can stop the headline this way.** Start as above, but with vets in WA, NSW, Qld and
Vic, and give WA's the rise. Their ads then repeat every four months: 25, 25, 50, 0; then 10, 25, 0, 40;
then 25, 50, 0, 5; then 10, 15, 5, 40. Beside them, 1,000 nurses in SA pay 100,000 every month. The
headline stays between 100 and 100.28. The vets' index is 80.0938 in 2024-01, 129.1428 in 2024-07 and
0.0113 in 2026-01, and then the whole of 2026-02 is refused, naming them.

**Why it's a bug.** Each month follows README.md's steps, and rule 5 in NOTES.md lets a left-out cell make
up a difference each time, so the cure may need a change of rule. But the swing that NOTES.md gives as
accepted stays between 100 and 110. No owner would accept one that grows for ever.

**How likely it is.** It's rare, and these inputs were found by a search. It was only seen where a few
cells hover around the minimum count, as in a small occupation or region. In a separate model that agreed
with the program, 10 of 10,000 drawn four-month cycles, of 0 to 40 ads in four cells, strayed over 5 points
outside 100 to 110 in five years, and 3 strayed over 30. Of 10,000 histories of one occupation with only
chance variation in its numbers of ads, none strayed at all.

### For the owner to decide
1. **A small occupation's index wanders further each year.** Sixty occupations each had about 80 ads a
   month over eight regions, with salaries spread by 25% around a level that never moved. One was over 10
   points from 100 after a year, and 16 were after five, from 79.8753 to 120.1481. The headline was 100.4459.
2. **A renamed optional column is published as a change in pay.** Thirty ads offer 90,000 to 110,000 in two
   months. If the second file's header says `Salary Max`, the index falls to 90, and nothing remarks on it.
3. **The limits on pay only apply to a range's midpoint.** Among 29 ads at 100,000, one for 1 to 999,999
   takes the index to 113.3333, and one for 50,000 to 1,900,000 takes it to 129.1667.
4. **Names that look alike can be separate indexes.** `Registered Nurse` with a non-breaking space inside
   it, or a zero-width space after it, is another occupation, and `series --by` seems to list it twice.
5. **A dry run's report doesn't say that nothing was saved.** It reads just like the real one.

### What else was tried, on the built program, with no bug found
- Options before the folder, odd folder names, ads from a pipe, closed and full outputs, a write that fails
  during `finalize`, `init` over an old final/, and the ends of the calendar. A series.bin or final/ that's
  a link out of the folder is safely refused, though with advice meant for a programmer.
- Twenty years of 20,000 ads a month with late ads (0.3 s an `add`), 48 such months left open (3.5 s and
  under 1 GB), and a 572 MB file whose descriptions run over many lines (1.1 s, with the right last line).

README.md's account of what's proved wasn't checked again.

## 2027-01-09, after `series --base`
No bug found: the program did what SPEC.md, README.md and NOTES.md say in everything tried. The method
itself can give a misleading value, and the first case below is one that neither page warned of.

### What was tried, on the built program
- 800 drawn histories of up to 34 commands, with late ads, corrections, withdrawals, `--replace` and
  `finalize`, against a separate model written from README.md. The headline, both `--by` tables, `--base`
  and the lines of `revisions` all matched, and every revision's causes added up.
- Odd files: byte-order marks, other line endings and encodings, stray quotes, a row inside a quoted cell,
  the same rows twice, odd salaries, dates and names, and the program's own output piped back in.
- A series reached through a link, inside another, cut short, or rolled back, and older releases' series.
- 120 kills during `add` and `finalize`, and 30 races of four commands. The series was always whole.
- Three open months of 300,000 ads. With 100,000 occupations or 15,000 regions, the slowest command took
  under 7 s and 1.4 GB.

### For the owner to decide
Each follows the rules as written, but could hurt a user. The worst is first. Unless it says otherwise,
the minimum count is 30 and pay starts at 100,000.

1. **A rise in everyone's pay can be lost for good in a month that's carried forward** (step 5). Vets have
   20 ads in WA and 10 in NSW. Then every ad pays 110,000: first 10 in WA and 20 in NSW, and from then on
   20 in each. All pay rose 10%, but the index goes 100, 100, 104.7619 and stays there. With 15 and 15,
   then only 20 in WA, then only 20 in NSW, then 20 in each, it stays at 100 for good. Make those two lone
   20s into 15s and it reaches 110, so the answer depends on how many ads there were. No report says that
   growth was dropped. This isn't the dilution by a pool that README.md gave as the limit.

   It biases the indexes of small occupations. In a simulation with eight regions, every ad's pay rose 0.3%
   a month, so four years should give 115.46, as the headline did. Sixty occupations with about 30 ads a
   month averaged 111.62, and the best reached 113.48. With 35 ads they averaged 113.18, and with 60, 115.46.
2. **One ad can carry a big cell's whole weight** (steps 2 to 4). In one region, 500 nurses, 29 vets and
   100 drillers advertise. Next month there's just one nurse ad, at 900,000. The index goes to 122.4271,
   or to 102.8034 if that ad is at 200,000. It comes back with the nurses, but the month may be final by then.
3. **A file that's incomplete, or is last month's, can be published.** A month that should give 105 gave
   100 when its file was cut at the end of a row, half way down, and nothing remarks on the fall in ads.
   Last month's file with one stray row for this month was accepted without `--allow-empty`, and the index
   was carried forward.
4. **A new cell counts for little until January** (step 6), since its weight is one month's ads and the
   others' are a year's. Nurses have had 100 ads a month for a year. Drillers arrive with 100 a month, and
   then their pay rises 10%. The index gains 0.77, where equal weights would give 5.
5. **One placeholder salary can block a month,** with `--min-pay 1 --min-count 1`. Chefs have an ad at 1 in
   WA and one at 60,000 in NSW, and next month just one in WA, at 60,000. The whole month is refused,
   because the chefs' index is out of range.
6. **On a provisional base, final months are printed as `provisional`.** That's NOTES.md's open question.
   The ticket asks for "the same lines", but the values do move, so this seems the safer reading.

These were seen too. The owner has already accepted them, and NOTES.md or README.md gives each.
- With no firm figure, what a pool dilutes is lost. Beside 29 vets, nurses have 29 ads, one at 110,000, 29
  at 110,000, and 29 back at 100,000. The index ends at 95.5555. In an older series, any cell can lose so.
- Steady pay can swing the index, as in NOTES.md's 100, 100.33, 110, 100.66, 110, 100.97.
- An absent cell's supposed growth is taken back at January's new weights. NOTES.md's 100, 110, 105 ended at
  109.9020 when the last month was January, and nurses had had 3,000 ads in December to the usual 30.
- Growth that's counted late shows as a mix of -10.00%, though only one job was ever advertised.
- With an older series.bin put back, a month that was final at 110 was replaced and printed as 105, with
  no warning until `finalize`. A first release's final listing of ads is printed even if it's been forged.
