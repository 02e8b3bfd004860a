#!/bin/sh
# Charges 200,000 rentals of an episode that has as many passages, with the built program, $PROGRAM.
# Going through the passages for each rental would take too long.
set -e

awk 'BEGIN {
  printf "{\"passages\": ["
  for (p = 0; p < 200000; p++) {
    printf "%s{\"id\": \"%d\", \"words\": 1, \"from\": \"1\", \"fate\": {\"moved_to\": \"A\"}}\n",
      p ? "," : "", p
  }
  print "], \"episodes\": [{\"id\": \"A\", \"price\": 6, \"rental_price\": 3}]}"
}' > map.json
echo '{"effective_at": "2027-02-01T00:00:00Z"}' > policy.json

# Each rental ends a microsecond after the one before. Ann's old rental covers the first 150,000.
awk 'BEGIN {
  rental = "\"reader\":\"ann\",\"tenure\":{\"rented_until\":\"2027-02-10T00:00:00.%06dZ\"},"
  rental = rental "\"spent\":{\"paid\":3,\"promotional\":0}}\n"
  printf "{\"id\":\"p\",\"episode\":\"1\"," rental, 150000 > "purchases.jsonl"
  for (s = 1; s <= 200000; s++) printf "{\"id\":\"%d\",\"new_episode\":\"A\"," rental, s, s
}' > sales.jsonl

"$PROGRAM" map.json policy.json purchases.jsonl --sales sales.jsonl > statements
printf '%s\n' '150000 "due":0' '50000 "due":3' > expected
grep -o '"due":[0-9]*' statements | uniq -c | sed 's/^ *//' | diff expected -
