# Reviews

## 2027-01-09, after `series --base`
No bug found: the program did what SPEC.md, README.md and NOTES.md say in everything tried. The method
itself can give a misleading value, and the first case below is one that neither page warned of.

### What was tried, on the built program
- 800 drawn histories of up to 34 commands, with late ads, corrections, withdrawals, `--replace` and
  `finalize`, against a separate model written from README.md. The headline, both `--by` tables, `--base`
  and the lines of `revisions` all matched, and every revision's causes added up.
- Odd files: byte-order marks, other line endings and encodings, stray quotes, a row inside a quoted cell,
  the same rows twice, odd salaries, dates and names, and the program's own output piped back in.
- A series reached through a link, inside another, cut short, or rolled back, and older releases' series.
- 120 kills during `add` and `finalize`, and 30 races of four commands. The series was always whole.
- Three open months of 300,000 ads. With 100,000 occupations or 15,000 regions, the slowest command took
  under 7 s and 1.4 GB.

### For the owner to decide
Each follows the rules as written, but could hurt a user. The worst is first. Unless it says otherwise,
the minimum count is 30 and pay starts at 100,000.

1. **A rise in everyone's pay can be lost for good in a month that's carried forward** (step 5). Vets have
   20 ads in WA and 10 in NSW. Then every ad pays 110,000: first 10 in WA and 20 in NSW, and from then on
   20 in each. All pay rose 10%, but the index goes 100, 100, 104.7619 and stays there. With 15 and 15,
   then only 20 in WA, then only 20 in NSW, then 20 in each, it stays at 100 for good. Make those two lone
   20s into 15s and it reaches 110, so the answer depends on how many ads there were. No report says that
   growth was dropped. This isn't the dilution by a pool that README.md gave as the limit.

   It biases the indexes of small occupations. In a simulation with eight regions, every ad's pay rose 0.3%
   a month, so four years should give 115.46, as the headline did. Sixty occupations with about 30 ads a
   month averaged 111.62, and the best reached 113.48. With 35 ads they averaged 113.18, and with 60, 115.46.
2. **One ad can carry a big cell's whole weight** (steps 2 to 4). In one region, 500 nurses, 29 vets and
   100 drillers advertise. Next month there's just one nurse ad, at 900,000. The index goes to 122.4271,
   or to 102.8034 if that ad is at 200,000. It comes back with the nurses, but the month may be final by then.
3. **A file that's incomplete, or is last month's, can be published.** A month that should give 105 gave
   100 when its file was cut at the end of a row, half way down, and nothing remarks on the fall in ads.
   Last month's file with one stray row for this month was accepted without `--allow-empty`, and the index
   was carried forward.
4. **A new cell counts for little until January** (step 6), since its weight is one month's ads and the
   others' are a year's. Nurses have had 100 ads a month for a year. Drillers arrive with 100 a month, and
   then their pay rises 10%. The index gains 0.77, where equal weights would give 5.
5. **One placeholder salary can block a month,** with `--min-pay 1 --min-count 1`. Chefs have an ad at 1 in
   WA and one at 60,000 in NSW, and next month just one in WA, at 60,000. The whole month is refused,
   because the chefs' index is out of range.
6. **On a provisional base, final months are printed as `provisional`.** That's NOTES.md's open question.
   The ticket asks for "the same lines", but the values do move, so this seems the safer reading.

These were seen too. The owner has already accepted them, and NOTES.md or README.md gives each.
- With no firm figure, what a pool dilutes is lost. Beside 29 vets, nurses have 29 ads, one at 110,000, 29
  at 110,000, and 29 back at 100,000. The index ends at 95.5555. In an older series, any cell can lose so.
- Steady pay can swing the index, as in NOTES.md's 100, 100.33, 110, 100.66, 110, 100.97.
- An absent cell's supposed growth is taken back at January's new weights. NOTES.md's 100, 110, 105 ended at
  109.9020 when the last month was January, and nurses had had 3,000 ads in December to the usual 30.
- Growth that's counted late shows as a mix of -10.00%, though only one job was ever advertised.
- With an older series.bin put back, a month that was final at 110 was replaced and printed as 105, with
  no warning until `finalize`. A first release's final listing of ads is printed even if it's been forged.
