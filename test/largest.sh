#!/bin/sh
# Runs the whole calendar, and the largest readings, through each format.
set -eu

printf 'date,reading,kind\n0000-01-01,0,actual\n9999-12-31,999999999999,actual\n' > ends.csv
"$PROGRAM" ends.csv --format days > days.csv
[ "$(awk -F, 'NR > 1 { sum += $2 } END { printf "%d %.0f", NR - 1, sum }' days.csv)" \
  = "3652424 999999999999" ]

# A reading in every month, with a catch-up bill and a full meter replaced in every year.
awk 'BEGIN {
  print "date,reading,kind,new_meter"
  for (year = 0; year <= 9999; year++) {
    for (month = 1; month <= 11; month++) {
      kind = month == 6 ? "estimated" : "actual"
      printf "%04d-%02d-%02d,%d0000000000,%s,\n", year, month, 1 + month, month * 8, kind
    }
    printf "%04d-12-13,999999999999,actual,0\n", year
  }
}' > monthly.csv
"$PROGRAM" monthly.csv --format months > months.csv
[ "$(wc -l < months.csv)" -eq 120001 ]
"$PROGRAM" monthly.csv -o chart.svg
[ "$(grep -c '>Catch-up bill of ' chart.svg)" -eq 10000 ]
[ "$(tail -n 1 chart.svg)" = "</svg>" ]
