#!/bin/sh
# Runs a national board's volume through the built program: 300,000 ads a month in 50,000 cells.
# Every job's pay rises by 1% a month, while the ads crowd into the best paid jobs.
set -eu

ads=${ADS:-300000}

write_ads() {
  awk -v month="$1" -v growth="$2" -v cells="$3" -v ads="$ads" 'BEGIN {
    print "id,posted,occupation,region,salary"
    for (id = 0; id < ads; id++) {
      occupation = int(id % cells / 50)
      pay = (200000 - 100 * occupation) * growth
      printf "%d,%s-15,job %d,region %d,%.2f\n", id, month, occupation, id % 50, pay
    }
  }' > "$1.csv"
}

write_ads 2026-11 1 50000
write_ads 2026-12 1.01 20000
write_ads 2027-01 1.0201 5000

# January's file also repeats a tenth of December's ads, late.
late=$((ads / 10))
sed -n "2,$((late + 1))p" 2026-12.csv >> 2027-01.csv

"$PROGRAM" init pay > /dev/null
for month in 2026-11 2026-12 2027-01; do
  "$PROGRAM" add pay "$month" "$month.csv" > /dev/null
done
"$PROGRAM" finalize pay 2026-12 > /dev/null
"$PROGRAM" add pay 2027-01 2027-01.csv --replace > /dev/null

"$PROGRAM" series pay > series.csv
diff - series.csv <<END
month,index,status
2026-11,100.0000,final
2026-12,101.0000,final
2027-01,102.0100,provisional
END

# Each of the 1,000 occupations and 50 regions has grown by 1% in every month that it had ads.
"$PROGRAM" series pay --by occupation > series.csv
[ "$(wc -l < series.csv)" -eq 3001 ]
[ "$(grep -c ',2026-12,101.0000,final,' series.csv)" -eq 400 ]
[ "$(grep -c ',2027-01,102.0100,provisional,' series.csv)" -eq 100 ]
"$PROGRAM" series pay --by region > series.csv
[ "$(grep -c ',2027-01,102.0100,provisional,' series.csv)" -eq 50 ]

# On December's base, every one of them reads 100 in December.
"$PROGRAM" series pay --by occupation --base 2026-12 > series.csv
[ "$(wc -l < series.csv)" -eq 3001 ]
[ "$(grep -c ',2026-11,99.0099,final,' series.csv)" -eq 400 ]
[ "$(grep -c ',2026-12,100.0000,final,' series.csv)" -eq 1000 ]
[ "$(grep -c ',2027-01,101.0000,provisional,' series.csv)" -eq 100 ]

"$PROGRAM" ads pay 2026-12 > listed.csv
[ "$(wc -l < listed.csv)" -eq $((ads + late + 1)) ]
"$PROGRAM" ads pay 2027-01 > listed.csv
[ "$(wc -l < listed.csv)" -eq $((ads + 1)) ]

# Of 10,000 cells, 8,000 are thin in April, when half of those rise by 10%. In May that half makes
# up, the other half is absent, and the 2,000 that were never thin rise by 2%.
awk 'function write(month, count, pay) {
  for (at = 0; at < count; at++) {
    printf "%d-%d,%s-15,job %d,region %d,%d\n", cell, at, month, cell / 50, cell % 50, pay > (month ".csv")
  }
}
BEGIN {
  for (month = 3; month <= 5; month++) print "id,posted,occupation,region,salary" > ("2026-0" month ".csv")
  for (cell = 0; cell < 10000; cell++) {
    write("2026-03", 30, 100000)
    if (cell % 5 == 0) { write("2026-04", 30, 100000); write("2026-05", 50, 102000) }
    else if (cell % 5 <= 2) { write("2026-04", 15, 110000); write("2026-05", 50, 110000) }
    else write("2026-04", 15, 100000)
  }
}'

"$PROGRAM" init thin > /dev/null
for month in 2026-03 2026-04 2026-05; do
  "$PROGRAM" add thin "$month" "$month.csv" > /dev/null
done

# May's link is (102 + 2 × 110 + 2 × 102) ÷ (100 + 2 × 105 + 2 × 100).
"$PROGRAM" series thin > series.csv
diff - series.csv <<END
month,index,status
2026-03,100.0000,provisional
2026-04,104.0000,provisional
2026-05,107.2627,provisional
END
