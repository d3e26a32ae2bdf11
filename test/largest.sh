#!/bin/sh
# Runs the whole calendar, and the largest readings, through each format.
set -eu

printf 'date,reading,kind\n0000-01-01,0,actual\n9999-12-31,999999999999,actual\n' > ends.csv
"$PROGRAM" ends.csv --format days > days.csv
[ "$(awk -F, 'NR > 1 { sum += $2 } END { printf "%d %.0f", NR - 1, sum }' days.csv)" \
  = "3652424 999999999999" ]

# A reading in every month, with a catch-up bill and a full meter replaced in every year.
awk 'BEGIN {
  print "date,reading,kind,new_meter"
  for (year = 0; year <= 9999; year++) {
    for (month = 1; month <= 11; month++) {
      kind = month == 6 ? "estimated" : "actual"
      printf "%04d-%02d-%02d,%d0000000000,%s,\n", year, month, 1 + month, month * 8, kind
    }
    printf "%04d-12-13,999999999999,actual,0\n", year
  }
}' > monthly.csv
"$PROGRAM" monthly.csv --format months > months.csv
[ "$(wc -l < months.csv)" -eq 120001 ]
"$PROGRAM" monthly.csv -o chart.svg
[ "$(grep -c '>Catch-up bill of ' chart.svg)" -eq 10000 ]
[ "$(tail -n 1 chart.svg)" = "</svg>" ]

# The same with the heaviest seasons, which the exact arithmetic has to have room for.
heaviest=99999,99999,99999,99999,99999,99999,99999,99999,99999,99999,99999,99998
"$PROGRAM" ends.csv --format days --seasons $heaviest > days.csv
[ "$(awk -F, 'NR > 1 { sum += $2 } END { printf "%d %.0f", NR - 1, sum }' days.csv)" \
  = "3652424 999999999999" ]

# A nearly empty last quarter bends all the other years, so they aren't shared out by weight alone.
printf '9999-10-01,999999999998,actual\n' | cat ends.csv - > bent.csv
"$PROGRAM" bent.csv --format months --seasons $heaviest > months.csv
[ "$(awk -F, 'NR > 1 { sum += $2 } END { printf "%.0f", sum }' months.csv)" = 999999999999 ]

"$PROGRAM" monthly.csv -o chart.svg --seasons 170,150,130,80,40,13,13,14,30,80,120,160
[ "$(grep -c '>Catch-up bill of ' chart.svg)" -eq 10000 ]
[ "$(tail -n 1 chart.svg)" = "</svg>" ]

# Every January goes unread, and is so heavy that it's filled in from thousands of years.
awk 'BEGIN {
  print "date,reading,kind,new_meter"
  for (year = 0; year <= 9999; year++) {
    printf "%04d-01-01,110,actual,\n%04d-02-01,0,estimated,0\n", year, year
    for (month = 3; month <= 12; month++) printf "%04d-%02d-01,%d,actual,\n", year, month, (month - 2) * 10
  }
}' > unread.csv
"$PROGRAM" unread.csv --format months --seasons 99999,1,1,1,1,1,1,1,1,1,1,1 > months.csv
[ "$(grep -c -- '-01,999[0-9][0-9][0-9],.*,31,31$' months.csv)" -eq 10000 ]

# A dial of nine digits goes round a thousand times, up to the largest reading. An estimate
# overshoots the top each time but the last, when it would pass 12 digits.
rolling() {
  awk -v turn="$1" 'BEGIN {
    print "date,reading,kind"
    split("0 250 500 750 1001 900 925 950 975 990", millions)
    for (year = 0; year <= 9999; year++) {
      at = year % 10 + 1
      if (year == 9994) continue
      value = int(year / 10) * 1e9 + millions[at] * 1e6
      printf "%04d-01-01,%.0f,%s\n", year, value % turn, at == 5 ? "estimated" : "actual"
    }
    printf "9999-12-31,%.0f,actual\n", 999999999999 % turn
  }'
}

rolling 1e9 > shown.csv
rolling 1e12 > longer.csv
for format in months days; do
  "$PROGRAM" longer.csv --format $format > expected.csv
  "$PROGRAM" shown.csv --format $format --digits 9 | cmp expected.csv -
done

"$PROGRAM" shown.csv -o chart.svg --digits 9
grep -q '>31 Dec 9999: 999999999 (actual)<' chart.svg

# Between two actual readings, every other estimate is a step back that looks like a rise. So there
# are 59,999 turns too many.
awk 'BEGIN {
  print "date,reading,kind"
  for (at = 0; at <= 119998; at++) {
    kind = at == 0 || at == 119998 ? "actual" : "estimated"
    printf "%04d-%02d-01,%d,%s\n", at / 12, at % 12 + 1, at % 2 ? 7000 : 1000, kind
  }
}' > wild.csv
"$PROGRAM" wild.csv --format months --digits 4 > months.csv
[ "$(grep -c ',0,-4000,1,' months.csv) $(grep -c ',0,4000,1,' months.csv)" = "59999 59999" ]
