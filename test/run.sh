#!/bin/sh
# Runs the built program, $PROGRAM, on the largest trial: 10,000 lots at 0.01% each, all different,
# scaled to the largest volume. Then it asks for the same blend from tanks that are all short.
set -eu

scratch=$(mktemp -d)
trap 'rm -rf "$scratch"' EXIT
cd "$scratch"

awk 'BEGIN {
  print "lot,liters,varietal,vintage,region"
  for (i = 1; i <= 10000; i++) print "T" i ",9223372036854775807,Grape " i "," i ",Region " i
}' > lots.csv
printf 'jurisdiction,varietal,vintage,region\nLenient,0.01,0.01,0.01\n' > jurisdictions.csv
trial=$(awk 'BEGIN { for (i = 1; i <= 10000; i++) print "T" i "=0.01" }')

"$PROGRAM" --lots lots.csv --jurisdictions jurisdictions.csv \
  --liters 9223372036854775807 --remainder T7 $trial > out

expect_lines() {
  found=$(grep -c -- "$2" out) || true
  [ "$found" = "$1" ] || { echo "expected $1 lines with '$2', but found $found"; exit 1; }
}

expect_lines 9999 '^T.* 922,337,203,685,477 L'
expect_lines 1 '^T7 .* 922,337,203,691,284 L.*remainder of 5,807 L$'

# Rounding down leaves every lot but T7 a liter short of its 0.01%.
expect_lines 3 '^pass .* 0\.01%  *0\.01% .* +5,806 L$'
expect_lines 29997 '^FAIL .* 0%  *0\.01% .* -1 L$'

sed 's/,9223372036854775807,/,1,/' lots.csv > short.csv
status=0
"$PROGRAM" --lots short.csv --jurisdictions jurisdictions.csv \
  --liters 9223372036854775807 --remainder T7 $trial > draws 2> out || status=$?
[ "$status" = 1 ] && [ ! -s draws ] || { echo "expected exit code 1 and no draws"; exit 1; }

expect_lines 9999 '^blend: lot T[0-9]* has 1 L, but the blend needs 922,337,203,685,477 L$'
expect_lines 1 '^blend: lot T7 has 1 L, but the blend needs 922,337,203,691,284 L$'
