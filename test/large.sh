#!/bin/sh
# Runs large inputs through the built program, $PROGRAM. Work that grew with the square of their
# size, or with an exponent, would take hours.
set -eu

expect_verdict() {
  verdict=$1
  shift
  code=0
  "$PROGRAM" check answer output --absolute 1e-6 "$@" > out || code=$?
  case "$verdict $code $(cat out)" in
    "accepted 0 accepted" | "rejected 1 rejected: "*) ;;
    *) echo "expected $verdict, but got $code: $(cat out)"; exit 1 ;;
  esac
}

# A million decimals, each exactly at the tolerance.
awk 'BEGIN { for (i = 0; i < 1000000; i++) print i ".5" }' > answer
sed 's/$/00001/' answer > output
expect_verdict accepted
"$PROGRAM" borderline answer samples --absolute 1e-6 > out
cmp output samples/at-upper-limit.out

# An integer of a million digits.
digits=$(head -c 1000000 /dev/zero | tr '\0' 7)
echo "${digits}1" > answer
echo "+${digits}1.0" > output
expect_verdict accepted
echo "${digits}2" > output
expect_verdict rejected

# An exponent of a million digits.
echo 0.0 > answer
echo "1e-$digits" > output
expect_verdict accepted
echo "1e$digits" > output
expect_verdict rejected

# Lines in any order: a grid, equal lines, and lines that are each close to 2,000 others.
awk 'BEGIN { for (i = 0; i < 100000; i++) print i % 316 ".5", int(i / 316) ".5" }' > answer
sed 's/$/00001/' answer | sort -r > output
expect_verdict accepted --any-order
sed 's/$/00002/' answer > output
expect_verdict rejected --any-order

awk 'BEGIN { for (i = 0; i < 100000; i++) print "0.5" }' > answer
sed 's/$/00001/' answer > output
expect_verdict accepted --any-order

awk 'BEGIN { for (i = 0; i < 50000; i++) print (i * 7919 % 50000) "e-9" }' > answer
awk 'BEGIN { for (i = 0; i < 50000; i++) print (i + 1000) "e-9" }' > output
expect_verdict accepted --any-order

# A million numbers that are each spelled like another kind, in order and then in any order.
kinds='--head integer --columns text,real,integer'
awk 'BEGIN { print 333333; for (i = 0; i < 333333; i++) print "0" i, i, i ".0" }' > answer
awk 'BEGIN { print 333333; for (i = 0; i < 333333; i++) print "0" i, i ".000001", i }' > output
expect_verdict accepted $kinds

head -n 50001 answer > fewer && mv fewer answer
{ echo 333333; sed -n 2,50001p output | sort -r; } > fewer && mv fewer output
expect_verdict accepted $kinds --any-order
expect_verdict rejected --head integer --columns text,integer --any-order

# Whether a number is whole is found without writing it out.
echo "1e$digits $digits.000 0e-$digits" > answer
cp answer output
expect_verdict accepted --columns integer

# A million words in another case, in order and then in any order.
awk 'BEGIN { for (i = 0; i < 500000; i++) print "Town" i, "YES" }' > answer
tr A-Za-z a-zA-Z < answer > output
expect_verdict accepted --ignore-case

head -n 100000 answer > fewer && mv fewer answer
tr A-Za-z a-zA-Z < answer | sort -r > output
expect_verdict accepted --ignore-case --any-order
expect_verdict rejected --any-order

# One word in 100,000 cases, which all match each other.
awk 'BEGIN {
  for (i = 0; i < 100000; i++) {
    for (bit = 1; bit < 100000; bit *= 2) printf "%s", int(i / bit) % 2 ? "A" : "a"
    print ""
  }
  print "b"
}' > answer
sort -r answer > output
expect_verdict accepted --ignore-case --any-order

# A word of a million letters isn't paid for again with each of those lines.
echo "$digits" | tr 7 A > answer
expect_verdict rejected --ignore-case --any-order
