#!/bin/sh
# Converts a long serial whose refunds are as hard as they get to add up, with the built program,
# $PROGRAM. Each of 1,500 old episodes loses 500 words, and their lengths are different primes.
set -e
. "$(dirname "$0")/serial.sh"

awk 'BEGIN {
  for (words = 2000; found < 1500; words++) {
    for (d = 2; d * d <= words && words % d; d++) {}
    if (d * d > words) { print words; found++ }
  }
}' > lengths
awk 'BEGIN { printf "{\"passages\": [" } {
  e = NR - 1
  printf "%s{\"id\": \"cut %d\", \"words\": 500, \"from\": \"%d\", \"fate\": \"withdrawn\"},\n",
    e ? "," : "", e, e
  printf "{\"id\": \"%d\", \"words\": %d, \"from\": \"%d\", \"fate\": {\"moved_to\": \"%d\"}}\n",
    e, $1 - 500, e, int(e * 4 / 5)
} END {
  printf "], \"episodes\": ["
  for (e = 0; e < 1200; e++) printf "%s{\"id\": \"%d\", \"price\": 10}\n", e ? "," : "", e
  print "]}"
}' lengths > map.json
echo '{"effective_at": "2027-02-01T00:00:00Z"}' > policy.json

long_purchases | "$PROGRAM" map.json policy.json > statements

# Each reader's count of refunds, and their total in each kind. No total is close enough to a whole
# coin for awk's floats to round it wrongly.
awk '{
  share += 500 / $1
  for (twice = 0; twice < 2; twice++) print NR, int(8 * share), int(4 * share)
}' lengths > expected
awk -F '"paid":' '{
  paid = promotional = 0
  for (i = 2; i <= NF; i++) {
    split($i, coins, /[,:}]/)
    paid += coins[1]
    promotional += coins[3]
  }
  print NF - 1, paid, promotional
}' statements > actual
diff expected actual
