#!/bin/sh
# Runs the built program, $PROGRAM, with the real C function and on large inputs.
set -eu

expect() {
  [ "$1" = "$2" ] || { echo "expected '$2', but got '$1'"; exit 1; }
}

printf 'airport,offset\nLHR,+00:00\n' > airports.csv
january='M1DOE/JANE            EABC123 LHRJFKXY 0123 005Y012A0034 100'

# Every year has one span that's uncertain and one that's certain. 2100 has no leap day.
echo "$january" | "$PROGRAM" sweep - --airports airports.csv --from 1950-01-01 --to 2149-12-31 > out
expect "$(grep -c ,uncertain, out)" 200
expect "$(grep -c ,current, out)" 200
expect "$(grep ^1,LHR-JFK,2100-10 out)" 1,LHR-JFK,2100-10-03,2100-12-31,2100-01-05,current,2101-01-05,

yes "$january" | head -n 200000 > passes.txt
"$PROGRAM" resolve passes.txt --airports airports.csv --scanned 2026-12-20 > out
expect "$(grep -c ,LHR-JFK,yes,current,2027-01-05, out)" 200000

code=0
echo M1DOE | "$PROGRAM" resolve - --airports airports.csv > out 2> err || code=$?
expect "$code $(cat err)" '1 passdate: line 1: the barcode is cut short'

# A second barcode is found at the end of a very long line that's full of false starts.
code=0
{ printf '%s^' "$january"; yes M9 | head -n 5000000 | tr -d '\n'; echo "$january"; } > long.txt
"$PROGRAM" resolve long.txt --airports airports.csv > out 2> err || code=$?
expect "$code $(cat err)" '1 passdate: line 1: the line holds more than one barcode'

# A wallet of 200,000 passes, whose flights are on each day from 001 to 080 in turn.
awk 'BEGIN { for (n = 0; n < 200000; n++)
  printf "2026-12-20,M1DOE/%06d          EABC123 LHRJFKXY 0123 %03dY012A0034 100\n", n, n % 80 + 1
}' > saved.txt
timeout 20 "$PROGRAM" wallet saved.txt --airports airports.csv --today 2027-01-05 > out
expect "$(grep -c ,LHR-JFK, out)" 200000
expect "$(sed -n 2p out)" 5,LHR-JFK,yes,current,2027-01-05,,LHR-JFK,2027-01-05
expect "$(tail -n 1 out)" 199921,LHR-JFK,no,expired,2027-01-01,,,

timeout 20 "$PROGRAM" wallet saved.txt --airports airports.csv --today 2027-03-01 --keep 30 > out
expect "$(grep -c ,current, out) $(grep -c ,expired, out)" '127500 72500'

# One pass that's saved 200,000 times, in every year, has a reading in each.
awk -v pass="$january" 'BEGIN { for (n = 0; n < 200000; n++)
  printf "%04d-01-%02d,%s\n", n * 7919 % 10000, n / 10000 + 1, pass
}' > saved.txt
timeout 20 "$PROGRAM" wallet saved.txt --airports airports.csv --today 2027-01-06 > out
expect "$(sed 1d out | cut -d , -f 1)" "$(seq -s ' ' 200000)"
expect "$(sed 1d out | cut -d , -f 5)" "$(seq -s ' or ' -f %04g-01-05 0 9999)"
expect "$(sed 1d out | cut -d , -f 2-4,6-)" LHR-JFK,yes,uncertain,,LHR-JFK,2028-01-05

# Each of 200,000 passes has nine flights that are all due, and a name that's padded by characters.
awk 'BEGIN {
  for (n = 0; n < 9; n++) flights = flights "ABC123 LHRJFKXY 0123 005Y012A0034 100"
  for (n = 0; n < 200000; n++) printf "2026-12-20,M9MÜLLER/%06d       E%s\n", n, flights
}' > saved.txt
timeout 20 "$PROGRAM" wallet saved.txt --airports airports.csv --today 2027-01-05 > out
expect "$(grep -cE ',,(LHR-JFK ){8}LHR-JFK,(2027-01-05 ){8}2027-01-05$' out)" 200000
